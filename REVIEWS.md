# Reviews

## 2027-01-07, of e926ae2

### What I tried
- About 200 written descriptions, and 200,000 random ones, none of which panicked. A description of 120 KB takes under a second.
- 240 fleets of twelve, with crews of 3 to 10, measured from the saved sheets: margins, overlaps, the number of haulers, neighbours' colours, the slot's steepness and its cover. All held. So did rule 10 for any two of those 2,880 shores, with the tabs on the slot's lower edge, though by only about 0.05 mm.
- 40 names in several scripts, looked at in Chromium, as were sample sheets, a lesson and a preview. A sheet prints on one page.
- Odd values of `--crew`. Lists that are cut short, repeated, linked, piped in, or the program's own output. Linked folders, two runs at once, closed pipes, and runs stopped while they save.

I found nothing wrong with `--crew`, the slot or the fit of the pieces.

### Bugs, worst first
In the first three, the slot is cut for the wrong sea. The printed line does name the sea that was cut.

1. **"High" or "tall" after a figure overrules the figure.** `tmp/main Ndar "waves 30 cm high" out` should be calm, as "waves 30 cm" is, since NOTES.md says that "a figure stands as it's written". It's **heavy**. So are "calm sea, waves 20 cm high" and "waves 1 ft tall" (both calm), "a 1 m high swell" (gentle) and "huge waves 5 m high" (towering). The later word does win within a phrase, but this is the usual way to give a height in English, and "high" is no second height.
2. **A "no" about something else reverses the sea.** "not a cloud over a calm sea" and "pas un nuage sur une mer calme" should be calm, and are **moderate**. "no boats on heavy surf" should be heavy, as "no boats in heavy surf" is, and is **gentle**. Only the cloud or the boats are denied. The sky goes wrong too: "calm sea, no clouds this evening" should be under a low sun, and is in sunshine.
3. **The tide's figure sets the waves after an abbreviation.** "calm sea, high tide at 6 p.m. (1.6 m)", "calm sea, tide approx. 1.6 m" and "mer calme, marée d'env. 1,6 m" should be calm, and are **moderate**. The tide is the last thing named, and no sentence has ended, so rule 8 holds. With "6 pm" or "approx", they're calm.
4. **In a name of two rows, the lower row's accents run into the upper row.** On the hull of `tmp/main "Mame Coumba Bang et Ndèye Aïda" calm out`, the accent of È joins the U above like a tail, and the dots of Ï crowd the foot of the A. Every letter should stand clear, since the name has to read properly (rule 4). "Serigne Babacar Sy Ndèye Aïda Sène" shows it too.
5. **An Arabic name's closing mark is painted at its start.** For "الحمد لله!", the "!" should be at the left end, where the name finishes (rule 4). In Chromium it's at the right, before the first letter.
6. **Ctrl-C while saving leaves a hidden file.** Interrupt a fleet of twelve once its first sheets appear. The folder should get no hidden files, as the owner settled. In 9 of 10 tries it held one, with a name like `.preview.svg.c5cab62ca8795797.saving~`. Running the same command again removes it.

### For the owner to decide
These follow the written rules, or fall in a gap that README.md or NOTES.md names, but could spoil a shore.

- **Should any mention of the sea or the water count as naming it?** "huge waves, light sea breeze" and "huge waves, sun low over the water" are gentle. "huge waves, water still warm" is calm.
- **Should any length count as a height?** "waves 1 m high, 20 m apart", "calm sea, boats 200 m offshore" and "calm sea, fog at 200 m" are all towering.
- **Should the wind or the tide win inside the sea's phrase?** "Sea: calm / Wind: strong" is heavy, "huge waves light chop" is gentle, and "calm sea on a 1.6 m tide" is moderate.
- **Should a comma end the tide's figures?** "heavy surf, tide: high 1.6 m, low 0.4 m" is calm.
- **Do these count as more words?** "houle de 3m50" and "houle de 0m30" are both moderate. "swell 1 1/2 m" and "the sea doesn't look rough" are heavy. "Rain: no" is in rain.
- **Is 30° enough for hiding the slot (rule 6)?** By the sheets' measurements, it starts to show from about 32° above, as it would to someone sitting over the shore at a table.
- **Should a run warn of an earlier, larger fleet's sheets?** They stay in the folder, numbered as if they were part of the new fleet.

## 2027-01-07, a second look, of 197e0fc
The code is as it was for the review above, so its bugs still stand, and aren't repeated here.

### What I tried
- About 190 more descriptions: whole sentences, forecasts on one line, and the length, the chop and the sky.
- 900,000 hulls, and the waves and crews of 300,000 seas, through the check for frail card. None would stop a run.
- The lesson, followed against the sheets for which way each flap folds and which side takes the glue. A preview at six moments of the haul, and one of twelve boats.
- The tests' balance of forces, with a friction of up to 0.7 in place of 0.5. The boat never wedges.
- 40 more names, with Œ, Pulaar letters, markup, emoji and invisible characters. Every SVG that I parsed was well formed.
- Options in any order, odd folder names, a link or a folder in a sheet's place, a limit on file size, a list of 100,000 boats (refused in 3 s), and a name of 1.3 MB (5 s).

I found nothing wrong with the pieces, the lesson, the preview or the saving.

### Bugs, worst first
Each was run as `tmp/main Ndar "…" out`. The slot is cut for the wrong sea, which the printed line does name.

1. **A remark about something else overrules the sea, if "at", "in" or "and" stands between its name and its height.** "The sea at Saint-Louis is calm, and the gulls fly high" should be calm, as it is without "at Saint-Louis". It's **heavy**. The sea has been named and given its height, and the gulls' phrase has neither its name nor a figure, so rule 8 holds. (The ranks in NOTES.md allow this answer, but rule 8 must always hold.) Likewise:
   - "The waves are long and huge, and the boats look small" should be towering, as it is with "huge and long". It's **gentle**.
   - "La mer à Guet Ndar est grosse, et les pirogues semblent petites" should be heavy, and is **gentle**.
   - "The sea in the bay is calm, with a big crowd on the beach" should be calm, and is **heavy**.
2. **The sea loses its height when "tide", "wind" or "rain" comes straight after it.** "waves huge tide 0.3 m" should be towering, and is **calm**. "Sea: calm Tide: 1.6 m" should be calm, and is **moderate**. NOTES.md says that the tide's figure is ignored once the sea has a height, "even within one phrase", and "calm sea tide 1.6 m" and "mer calme marée 1,6 m" are both calm. "Sea: rough Wind: 20 kt" and "sea rough rain later" should be heavy, and are **moderate**, as if they gave no height.
3. **An "s" that isn't seconds sets the waves' length.** "swell 1 m at 6 s, temperatures in the 30s" should be short and quick, and is **long and slow**. "swell 2 m at 14 s, wind force 4 S" and "houle de 2 m à 14 s, vent force 4 S-O" should be long and slow, as they are with "SW" and "SO". They're **short and quick**. Each gives just one period, and the other figure is a temperature or the wind's force.
4. **A "very" about something else changes the height.** "very few boats on heavy surf" and "très beau temps sur une grosse mer" should be heavy, and are **towering**. "very warm day on a gentle sea" should be gentle, as it is without "very", and is **calm**. This is like bug 2 of the review above, which also reaches the chop: "no boats in choppy water" is **smooth**.

### For the owner to decide
- **Should a word about the weather overrule the sea's own chop or length?** The later word wins, so "choppy sea, no wind" is smooth, "mer d'huile, vent nul" and "glassy sea, wind calm" are choppy, and "long rollers, steady breeze" is steady. "choppy sea, no storm in sight" is smooth, and gentle too.
- **Should the program understand its own "under a low sun"?** "calm sea under a low sun" is in sunshine, as is "mer calme au coucher du soleil". So are "rain at noon" and "pluie cet après-midi", since the time of day comes later than the rain.
- **Is a dash between the swell's figure and the tide's a range?** It's read as one, so "swell 3 m – 0.4 m low tide" is calm. With a comma, it's heavy.
- **Should the slot be hidden from where the hauler sits (rule 6)?** README.md's 30° holds only square on. By the sheets' measurements, from 50 cm away and in front of the middle of the beach, it starts to show at 25° above on a moderate or higher sea. At 30°, 3 to 5 cm of its length shows, up to 2 mm deep.
- **Should a fleet's line whose sea is a bare number be refused?** In "Teranga | 2", a slip for "Teranga | | 2", the 2 is taken for her sea. She gets a moderate one, and so do the boats after her that give none.
- **Should an invisible right-to-left mark be allowed in a name?** Arabic that's copied from elsewhere often has one. "الحمد لله" after U+200F is refused for "control characters", and the user can't see what to remove.
