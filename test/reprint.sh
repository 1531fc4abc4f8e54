#!/bin/sh
# A spoiled sheet can be printed again (rule 9 in NOTES.md). Between them, the lines below have
# every kind of swell and every sky.
set -e

changed=0
while IFS='|' read -r variation sea name; do
  "$PROGRAM" "$name" "$sea" first --variation "$variation" > said
  "$PROGRAM" "$name" "$sea" again --variation "$variation" > said
  if ! diff -rq first again; then
    echo "a second run gave other sheets for $name on \"$sea\""
    changed=1
  fi
done << 'END'
0|calm sea, short and smooth, at noon|Ndar
1|calm sea, short and choppy, at dawn|Mame Coumba Bang
2|calm sea, steady and smooth, la nuit|Ndèye Aïda
3|calm sea, steady and choppy, in haze|الحمد لله
0|calm sea, long and smooth, in rain|Serigne Babacar Sy et tous les enfants de Guet Ndar
1|calm sea, long and choppy, at noon|Ñaaŋ 2027!
2|petites vagues, short and smooth, at dawn|The quick brown fox jumps over a lazy dog
3|petites vagues, short and choppy, la nuit|Ndar
0|petites vagues, steady and smooth, in haze|Mame Coumba Bang
1|petites vagues, steady and choppy, in rain|Ndèye Aïda
2|petites vagues, long and smooth, at noon|الحمد لله
3|petites vagues, long and choppy, at dawn|Serigne Babacar Sy et tous les enfants de Guet Ndar
0|swell 1,5 m, short and smooth, la nuit|Ñaaŋ 2027!
1|swell 1,5 m, short and choppy, in haze|The quick brown fox jumps over a lazy dog
2|swell 1,5 m, steady and smooth, in rain|Ndar
3|swell 1,5 m, steady and choppy, at noon|Mame Coumba Bang
0|swell 1,5 m, long and smooth, at dawn|Ndèye Aïda
1|swell 1,5 m, long and choppy, la nuit|الحمد لله
2|heavy surf, short and smooth, in haze|Serigne Babacar Sy et tous les enfants de Guet Ndar
3|heavy surf, short and choppy, in rain|Ñaaŋ 2027!
0|heavy surf, steady and smooth, at noon|The quick brown fox jumps over a lazy dog
1|heavy surf, steady and choppy, at dawn|Ndar
2|heavy surf, long and smooth, la nuit|Mame Coumba Bang
3|heavy surf, long and choppy, in haze|Ndèye Aïda
0|mer déchaînée, short and smooth, in rain|الحمد لله
1|mer déchaînée, short and choppy, at noon|Serigne Babacar Sy et tous les enfants de Guet Ndar
2|mer déchaînée, steady and smooth, at dawn|Ñaaŋ 2027!
3|mer déchaînée, steady and choppy, la nuit|The quick brown fox jumps over a lazy dog
0|mer déchaînée, long and smooth, in haze|Ndar
1|mer déchaînée, long and choppy, in rain|Mame Coumba Bang
END

exit "$changed"
