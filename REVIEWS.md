# Reviews

## 2027-01-07, of e926ae2

### What I tried
- About 200 written descriptions, and 200,000 random ones, none of which panicked. A description of 120 KB takes under a second.
- 240 fleets of twelve, with crews of 3 to 10, measured from the saved sheets: margins, overlaps, the number of haulers, neighbours' colours, the slot's steepness and its cover. All held. So did rule 10 for any two of those 2,880 shores, with the tabs on the slot's lower edge, though by only about 0.05 mm.
- 40 names in several scripts, looked at in Chromium, as were sample sheets, a lesson and a preview. A sheet prints on one page.
- Odd values of `--crew`. Lists that are cut short, repeated, linked, piped in, or the program's own output. Linked folders, two runs at once, closed pipes, and runs stopped while they save.

I found nothing wrong with `--crew`, the slot or the fit of the pieces.

### Bugs, worst first
In the first three, the slot is cut for the wrong sea. The printed line does name the sea that was cut.

1. **"High" or "tall" after a figure overrules the figure.** `tmp/main Ndar "waves 30 cm high" out` should be calm, as "waves 30 cm" is, since NOTES.md says that "a figure stands as it's written". It's **heavy**. So are "calm sea, waves 20 cm high" and "waves 1 ft tall" (both calm), "a 1 m high swell" (gentle) and "huge waves 5 m high" (towering). The later word does win within a phrase, but this is the usual way to give a height in English, and "high" is no second height.
2. **A "no" about something else reverses the sea.** "not a cloud over a calm sea" and "pas un nuage sur une mer calme" should be calm, and are **moderate**. "no boats on heavy surf" should be heavy, as "no boats in heavy surf" is, and is **gentle**. Only the cloud or the boats are denied. The sky goes wrong too: "calm sea, no clouds this evening" should be under a low sun, and is in sunshine.
3. **The tide's figure sets the waves after an abbreviation.** "calm sea, high tide at 6 p.m. (1.6 m)", "calm sea, tide approx. 1.6 m" and "mer calme, marée d'env. 1,6 m" should be calm, and are **moderate**. The tide is the last thing named, and no sentence has ended, so rule 8 holds. With "6 pm" or "approx", they're calm.
4. **In a name of two rows, the lower row's accents run into the upper row.** On the hull of `tmp/main "Mame Coumba Bang et Ndèye Aïda" calm out`, the accent of È joins the U above like a tail, and the dots of Ï crowd the foot of the A. Every letter should stand clear, since the name has to read properly (rule 4). "Serigne Babacar Sy Ndèye Aïda Sène" shows it too.
5. **An Arabic name's closing mark is painted at its start.** For "الحمد لله!", the "!" should be at the left end, where the name finishes (rule 4). In Chromium it's at the right, before the first letter.
6. **Ctrl-C while saving leaves a hidden file.** Interrupt a fleet of twelve once its first sheets appear. The folder should get no hidden files, as the owner settled. In 9 of 10 tries it held one, with a name like `.preview.svg.c5cab62ca8795797.saving~`. Running the same command again removes it.

### For the owner to decide
These follow the written rules, or fall in a gap that README.md or NOTES.md names, but could spoil a shore.

- **Should any mention of the sea or the water count as naming it?** "huge waves, light sea breeze" and "huge waves, sun low over the water" are gentle. "huge waves, water still warm" is calm.
- **Should any length count as a height?** "waves 1 m high, 20 m apart", "calm sea, boats 200 m offshore" and "calm sea, fog at 200 m" are all towering.
- **Should the wind or the tide win inside the sea's phrase?** "Sea: calm / Wind: strong" is heavy, "huge waves light chop" is gentle, and "calm sea on a 1.6 m tide" is moderate.
- **Should a comma end the tide's figures?** "heavy surf, tide: high 1.6 m, low 0.4 m" is calm.
- **Do these count as more words?** "houle de 3m50" and "houle de 0m30" are both moderate. "swell 1 1/2 m" and "the sea doesn't look rough" are heavy. "Rain: no" is in rain.
- **Is 30° enough for hiding the slot (rule 6)?** By the sheets' measurements, it starts to show from about 32° above, as it would to someone sitting over the shore at a table.
- **Should a run warn of an earlier, larger fleet's sheets?** They stay in the folder, numbered as if they were part of the new fleet.
