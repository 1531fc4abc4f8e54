#!/bin/sh
# Tries the built program, $PROGRAM, in an empty folder.
set -e

"$PROGRAM" "Mame Coumba Bang" "long heavy rollers at dawn" first > said
grep -q "a heavy swell, long and slow, smooth, under a low sun" said
[ "$(echo $(ls first))" = \
  "1-boat.svg 2-waves.svg 3-floor.svg 4-beach.svg 5-sky.svg lesson.svg preview.svg" ]

# A spoiled sheet can be printed again.
"$PROGRAM" "Mame Coumba Bang" "long heavy rollers at dawn" again > said
diff -r first again

# A variation changes the boat, and none of the other sheets.
"$PROGRAM" "Mame Coumba Bang" "long heavy rollers at dawn" again --variation 1 > said
if cmp -s first/1-boat.svg again/1-boat.svg; then echo "the boat is the same"; exit 1; fi
for sheet in 2-waves 3-floor 4-beach 5-sky; do cmp "first/$sheet.svg" "again/$sheet.svg"; done

# The folder is still the third operand when an option comes first.
"$PROGRAM" --crew 10 "Mame Coumba Bang" "long heavy rollers at dawn" family > said
grep -qx "Crew: 10 haulers." said

code=0
"$PROGRAM" " " calm nameless 2> complaint || code=$?
[ "$code" = 2 ]
[ ! -e nameless ]

# Awkward words and very long ones still give well-formed files.
"$PROGRAM" '<b>&"الحمد لله"' "" odd > said
long=$(yes "very rough" | head -n 2000 | tr '\n' ' ')
"$PROGRAM" "$long" "$long" long > said 2> complaint
grep -q "too small to read" complaint
python3 -c '
import sys, xml.etree.ElementTree as xml
for name in sys.argv[1:]: xml.parse(name)
' first/*.svg family/*.svg odd/*.svg long/1-boat.svg
