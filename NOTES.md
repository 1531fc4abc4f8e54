# Notes

## Open questions
None.

## Rules that must always hold
1. My boat travels the whole slot without jamming, on every sea.
2. Its bow lifts, hangs, dips, glides through the lull and settles on the beach. Two seas that the program calls different in height, length or chop feel different in my hand, whatever their wording. On the slot's centre line:
   - They're at least 1 mm apart in height somewhere, which is taken as plain to the hand (settled by the owner).
   - A higher sea has a taller big wave, and a towering one stands at least 14 mm above the lull.
   - Among seas of one height, a longer one's big wave is broader at half its height.
   - A choppy sea has at least three ripples that a tab can follow, each at least 0.8 mm from trough to crest. A smooth sea has none.
3. Edges that meet match, within my shore and between any two shores, even if one was built from an earlier version.
4. The painting lines up across folds, and the name reads properly on both sides.
5. No cut leaves a piece too frail to use. The narrowest neck is 4 mm (settled by the owner), on card of about 200 g/m² (0.3 mm thick at most). The long band over the slot is held only at its ends, so it's at least 7 mm wide, and 10 mm as far as the beach.
6. I can't see the slot from the front, square on, from up to 30° above. It needn't be hidden from anywhere else (settled by the owner).
7. Every piece is whole on its sheet, at true size, and clear of the others.
8. Once I've named the sea and given its height, no other phrase changes that height, unless it names the sea too or gives a figure. A figure that belongs to the wind, the tide or the weather never does. This is about phrases as README.md and the rules below divide and rank them, since reading free words stays a guess (settled by the owner).
9. The same name, words, variation and crew give the same sheets each time that they're run.
10. In a fleet, whatever the seas and their order, looking from the front and from 20° above or more, no wave of a shore in front hides any of the band that a boat's name is painted on, anywhere in her haul. It needn't show while someone tips her by hand, so the slotted waves aren't cut lower (settled by the owner).
11. Every shore of a fleet keeps all of these rules, and its boat rides just as she would alone. Its pieces are those of a single run, except that a shore with another behind it has no sky and a lower far wave.
12. I get exactly as many haulers as I asked for, from 3 to 10, each with both hands on the rope.
13. The size of the crew changes nothing about the boat's painting or her ride, nor the lesson or sheets 2 to 5.
14. Calling waves of a measured height "high" or "tall", straight after the figure, never changes that height.
15. Following a fleet's lesson in order, I put the sky on the farthest shore and no other.
16. No stroke or shadow of one row of a name touches the other row, whatever accents or cedillas they have, and both rows stay inside the name's band.

## Other rules
These add to what SPEC.md and README.md say.

### Reading a description
- **Words.** Any space, mark or symbol parts two words, so "«mer calme»", "~3 m" and "3m/14s" are understood. Names count in the plural too, and so do French words for the waves' height or length. "Gros" and "petit" count as "grosse" and "petite" do, and "rouleaux" as "rollers". With no words that it knows, the sea is moderate, steady and smooth. It needs no more words (settled by the owner), so "océan déchaîné" is moderate.
- **Phrases.** The small words that end one are and, but, with, et, mais and avec, and the prepositions at, in, under, after, before, à, au, par, sous, après and avant. An ellipsis ends a sentence, and a line break, any of ( ) [ ] { } or a dash ends a phrase just as "and" does. A colon, the English "a" and a point or a comma inside a number end nothing.
- **Names.** The sea's are sea, swell, wave, surf, roller, water, ocean, groundswell, mer, houle, vague and rouleau. The weather's, which take in the wind and the tide, are wind, breeze, gust, tide, current, cloud, rain, chop, harmattan, visibility, vent, brise, marée, courant, nuage, pluie, clapot, alizé and visibilité. "High water", "low water", "pleine mer" and "basse mer" name the tide, and not the sea. Like "strong wind", "high tide", "vent fort" and "marée haute", they give no height at all.
- **Figures.** Metres followed directly by centimetres, as in "2 m 30 cm" or "2m30cm", are one figure, their sum, whoever it belongs to. With a hyphen or a dash between them, they're a range. A speed, such as "10 m/s", is no height. "High" or "tall" straight after a measured height gives none of its own (rule 14), though "high tide" and "high water" still name the tide there.
- **Denials.** A "no" or a "very" in an earlier phrase doesn't change the height in one that names the sea, so "no boats in heavy surf" is heavy. A denial carries on to a word that's joined to the denied one by "or" or "ou", as in "no wind or rain", "pas de vent ou de pluie" and "no big waves or rain", and no further. A figure stands as it's written unless "no", "not", "n't" or "pas" is straight before it, so "no more than 0.3 m" is calm and "à peu près 3 m" is heavy. "Peu" denies, so "mer peu agitée" is gentle, but "un peu" doesn't, so "un peu de clapot" is choppy.
- **No waves.** "No waves", "pas de vagues" and "no wind or waves" count as "calm sea" does, in the singular too. With an adjective of their own after them, as in "pas de vagues hautes", they deny only that. "No swell" gives no height.
- **The height that a phrase gives** is that of its later word, with two exceptions.
  - Once the sea has been named and given a height, a figure after the weather's name is ignored, as in "calm sea / tide 1.6 m". One that's straight before the sea's name, as in "light wind 3 m swell", is the sea's.
  - "Glassy" and "still" give way to any other height, so "big glassy waves" is heavy and smooth. Otherwise they mean calm. To keep rule 8, "tide 1.6 m glassy sea" is calm too, as it is with a figure for the cloud or the visibility.
- **What a phrase is about.** A figure, or a range such as "1-2 m", straight after the weather's name and "at" or "à" is the weather's even in a phrase that names the sea, as in "tide at 1.6 m long swell". A phrase that names nothing, and follows a preposition, is still about any weather before it. One that's about the weather is ignored once the sea has been named and given a height.
- **Ranks.** Of the phrases that give a height, the highest in rank sets it, and among equals the later. First is one that names the sea, and last is one that names only the weather. One that names nothing is a remark, and ranks between, unless it gives a figure, when it ranks with whatever the figure belongs to. The rest, which are remarks, rank between.
  - To keep rule 8, a height that's parted from the sea's name only by a line break, a bracket or a dash beats later phrases of its own rank, unless that's the first. So "Sea - calm" with "Wind - strong" on the next line is calm. The same goes for a figure after the sea's name and "at" or "à", as in "swell at 0.8 m tide 1.6 m".
  - A phrase that says what the sea is keeps its own rank against earlier ones. So "3 m, the sea at Ndar is calm" is heavy. "The sea at dawn is calm, but the sea at noon is rough" is calm, since "at noon is rough" names nothing.

### The ride and the crew
- The big wave comes last, just before the lull, with up to two lesser ones before it if there's room. A long, heavy or towering sea is one wave, and so is a steady moderate one. Even a calm sea has a wave of about 5 mm, so that there's always a ride.
- A choppy sea's three to five ripples lie before its first wave. Only the rear tab rides the first three, so they rock the stern as the haul begins.
- Haulers stand in one row, and the first is always as far from the boat. The rest are added or dropped at the landward end, where the crew piece and the sled grow or shrink by 11.6 mm for each, and the rope's slack falls behind the last. A crew of more than five may pass the end of the sand (settled by the owner), and the preview is wider by as much.
- To keep rule 7, the rope of a crew of 8 or more is spliced farther from the boat, so its towline is longer and the whole rope is as long as any other. A crew of 9 or 10 changes places with the deck on sheet 1.

### A boat's name
- A name is painted in capitals. One with a character outside the built-in alphabet, as an Arabic name has, is set in the viewer's own font.
- A name whose first letter is of a right-to-left script has both of its rows set in the viewer's own font, even one of digits or Latin letters. Any other name runs from left to right.
- A long name is narrowed, then split in two rows or shrunk. Under 1.5 mm high it's still painted, with a warning. Two rows are parted by as much as their accents and tails need, and shrunk to fit the band, though that never takes them under 1.5 mm. One of them that's in the viewer's font gets room for stacked accents or Arabic vowels, and anything that reaches farther is cut off.

### A fleet
- Shores join along their long sides (settled by the owner), so that sea meets sea, sand meets sand, and the boats come in abreast.
- A lowered far wave's crests grow with its own sea's height, whichever sea is behind it.
- A list may begin with a byte-order mark. One that isn't UTF-8 can't be read. A line with three bars has a fourth part, even if that's empty. `--variation` can't be given with `--fleet`.
- The names are printed as the list gives them, with a space for any tab. The warnings for long names come only if the whole list is good.
- A sheet's label reads as "Shore 2: TERANGA" does. A name that's too long for the sheet's width ends in "...". The sky's sheet has no label.
- The preview is seen from the same angle as a single shore's. As there, a boat's own hiding wave may lap at her name as she crosses a crest, and a boat in front may pass before it.

### The command
- A blank name, or one with control characters other than tabs and line breaks, which count as spaces, is refused with exit code 2. So is any `--crew` but a whole number from 3 to 10, before anything is saved or printed.
- Whenever `--crew` is given, even as 5, a line such as "Crew: 7 haulers." is printed straight before the list of files.
- A failure to save gives exit code 1, and prints only the error. Only a run that's stopped may leave a hidden file (settled by the owner).
