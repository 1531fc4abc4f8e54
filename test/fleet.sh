#!/bin/sh
# Tries the largest fleet on the built program, $PROGRAM, with awkward names and very long ones.
set -e

long=$(yes "very rough" | head -n 20000 | tr '\n' ' ')
cat > boats.txt << END
Ndar | huge long choppy waves
Mame Coumba Bang | 1 m at 6 s
Ndèye Aïda | moderate short waves | 4294967295
الحمد لله | calm sea
Nguyễn | heavy surf
<b>&"Teranga"
$long | $long
Serigne Babacar Sy et tous les enfants de Guet Ndar | petites vagues
Ñaaŋ 2027! | storm
$(yes "漢字" | head -n 200 | tr -d '\n') | glassy
Awa
Awa | long heavy rollers at night
END

"$PROGRAM" --fleet boats.txt first > said 2> complaint
[ "$(echo $(cut -d: -f2 complaint))" = "line 7 line 10" ]
grep -qx "The fleet comes home by moonlight." said
[ "$(ls first | wc -l)" -eq 51 ]
python3 -c '
import sys, xml.etree.ElementTree as xml
for name in sys.argv[1:]: xml.parse(name)
' first/*.svg

# A spoiled sheet can be printed again.
"$PROGRAM" --fleet boats.txt again > said 2> complaint
diff -rq first again

# A crew of five is the usual one, and the largest changes only the boats' sheets and the preview.
"$PROGRAM" --fleet boats.txt again --crew 5 > said 2> complaint
diff -rq first again
"$PROGRAM" --crew 10 --fleet boats.txt again > said 2> complaint
grep -qx "Crew: 10 haulers." said
diff -rq -x '*-1-boat.svg' -x preview.svg first again
[ "$(diff -rq first again | wc -l)" -eq 13 ]

# One boat too many leaves no folder behind.
echo Fatou >> boats.txt
code=0
"$PROGRAM" --fleet boats.txt crowded > said 2> complaint || code=$?
[ "$code" = 2 ]
[ ! -e crowded ]
[ ! -s said ]
