#!/bin/sh
# A spoiled sheet can be printed again by any later version (rule 9 in NOTES.md). Each line below
# has a digest of the five sheets that people already have, and the words that gave them. Between
# them they have every kind of swell and every sky. If this fails, mend the code and not the digest.
set -e

changed=0
while IFS='|' read -r expected variation sea name; do
  "$PROGRAM" "$name" "$sea" out --variation "$variation" > said
  digest=$(cat out/[1-5]-*.svg | sha256sum | cut -c 1-12)
  if [ "$digest" != "$expected" ]; then
    echo "the sheets have changed for $name on \"$sea\""
    changed=1
  fi
done << 'END'
e34633997533|0|calm sea, short and smooth, at noon|Ndar
e48cc333deb1|1|calm sea, short and choppy, at dawn|Mame Coumba Bang
afd6ae9f4e70|2|calm sea, steady and smooth, la nuit|Ndèye Aïda
09037093550c|3|calm sea, steady and choppy, in haze|الحمد لله
552a2276aeab|0|calm sea, long and smooth, in rain|Serigne Babacar Sy et tous les enfants de Guet Ndar
09f8ad9d3215|1|calm sea, long and choppy, at noon|Ñaaŋ 2027!
5b22a9337a81|2|petites vagues, short and smooth, at dawn|The quick brown fox jumps over a lazy dog
e237d45c1877|3|petites vagues, short and choppy, la nuit|Ndar
6d6891d10d8e|0|petites vagues, steady and smooth, in haze|Mame Coumba Bang
5545c271d775|1|petites vagues, steady and choppy, in rain|Ndèye Aïda
d8d216328318|2|petites vagues, long and smooth, at noon|الحمد لله
29a40afa59ee|3|petites vagues, long and choppy, at dawn|Serigne Babacar Sy et tous les enfants de Guet Ndar
796ae2825de9|0|swell 1,5 m, short and smooth, la nuit|Ñaaŋ 2027!
627359df1c7a|1|swell 1,5 m, short and choppy, in haze|The quick brown fox jumps over a lazy dog
1ab97dfbd91f|2|swell 1,5 m, steady and smooth, in rain|Ndar
59e4cc679e47|3|swell 1,5 m, steady and choppy, at noon|Mame Coumba Bang
5237192136a4|0|swell 1,5 m, long and smooth, at dawn|Ndèye Aïda
d5a222c03526|1|swell 1,5 m, long and choppy, la nuit|الحمد لله
75237fb74e86|2|heavy surf, short and smooth, in haze|Serigne Babacar Sy et tous les enfants de Guet Ndar
5405022367f1|3|heavy surf, short and choppy, in rain|Ñaaŋ 2027!
03deb2f85a95|0|heavy surf, steady and smooth, at noon|The quick brown fox jumps over a lazy dog
1cff2ac643fd|1|heavy surf, steady and choppy, at dawn|Ndar
f72efecd4465|2|heavy surf, long and smooth, la nuit|Mame Coumba Bang
568195a9a0dc|3|heavy surf, long and choppy, in haze|Ndèye Aïda
ceaaddf388c5|0|mer déchaînée, short and smooth, in rain|الحمد لله
41e6c52e7676|1|mer déchaînée, short and choppy, at noon|Serigne Babacar Sy et tous les enfants de Guet Ndar
e4d0871f9015|2|mer déchaînée, steady and smooth, at dawn|Ñaaŋ 2027!
ea68187030e0|3|mer déchaînée, steady and choppy, la nuit|The quick brown fox jumps over a lazy dog
876bff71f2f2|0|mer déchaînée, long and smooth, in haze|Ndar
a27c6f244ee7|1|mer déchaînée, long and choppy, in rain|Mame Coumba Bang
END

exit "$changed"
