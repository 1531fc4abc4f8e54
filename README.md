# Bringing the Pirogue Home

Give a boat a name and describe the day's sea, and get A4 sheets to cut, fold and glue into a paper shore at Saint-Louis, Senegal, 50 cm long and 6 cm deep. Draw the crew up the sand, and the painted pirogue follows, riding two tabs in a hidden slot that's cut to that day's swell. Shores join side by side into a fleet.

    stet build
    tmp/main "Mame Coumba Bang" "long heavy rollers at dawn" tmp/coumba
    tmp/main "Ndèye Aïda" "1 m at 6 s, choppy" tmp/aida --variation 2

Each run saves these in the folder that you name, replacing any that are there:

| File | What it is |
|-|-|
| `1-boat.svg` to `5-sky.svg` | The pieces. Print them at 100% on card of about 200 g/m², and check the 50 mm ruler. |
| `lesson.svg` | The assembly lesson, in nine chalked steps. You'll need scissors, a knife and glue. |
| `preview.svg` | The finished shore, scaled to fit the window. In a browser, the crew haul the boat home. |

The same words always give the same sheets. `--variation N` invents another hull and painting for the same sea.

## Describing the sea
Write freely, in English or French. The program prints what it understood.

| What changes | Some of the words |
|-|-|
| The big wave's height | calm, gentle, moderate, heavy, huge, `2.5 m`, `6 ft` |
| The waves' length | short, steady, long, rollers, `14 s` |
| Ripples in the slot | choppy, wind, smooth, glassy |
| The sky | dawn, sunset, night, haze, harmattan, rain, storm |

"Very", "no" and "not" work too. Every word, known or not, also nudges the shape of the swell.

Where several phrases give a height, the one that names the sea or gives a figure wins, one about the wind, the tide or the weather comes last even with a figure, and among equals the later wins. A phrase ends at a comma, a semicolon, the end of a sentence or a small word such as "and", "at" or "après", and no more is understood than that: "calm after the storm" is read as towering, and "calm sea after the storm" as calm.

## What's proved, and what isn't
**Proved** of every slot, with the middles of the tabs on its centre line:
- No stretch is steeper than 23°, and a swell that's within that limit is followed exactly.
- Anywhere along the haul, at any pitch that the slot allows, each tab has 0.5 mm above and below its middle plane for the card's thickness, and 1 mm at the slot's ends.
- Wherever the front tab is, there's a place for the rear one 40 mm away, and the stern never has to back up for the bow to go on.

**Proved** of the choice among phrases: once one has named the sea and given its height, only a later one that names the sea, or gives a figure that isn't for the wind, the tide or the weather, can change it. Finding the phrases, and what each is about, is only tested.

**Checked on every run:** no piece has a neck of card under 4 mm wide, or a spike.

**Only tested:**
- The rest of how a description is read, including the ranking of its phrases.
- The printed cut and keel agree with the proved slot.
- The rope doesn't wedge the tabs, in a balance of forces with a friction of 0.5. The boat clears the floor and both ends, and the crew stay on the sand.
- The bow lifts, hangs, dips, glides and settles, and different seas give different slots.
- All 38 glued edges meet their partners when the pieces are folded up in three dimensions.
- The painting agrees across the hull's folds and at its ends, and the tide lines run on from shore to shore.
- The slot is hidden from the front, from up to 30° above. The pieces fit their sheets.
- The preview holds the whole shore and the crew, and takes its size from the window.

Nobody has yet built one from real card.
