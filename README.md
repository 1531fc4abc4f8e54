# Bringing the Pirogue Home

This program makes a paper model of the beach at Saint-Louis, Senegal. You give a boat a name and describe the day's sea, and it saves A4 sheets to cut, fold and glue into a shore that's 50 cm long and 6 cm deep. When you draw the crew up the sand, the painted pirogue follows, riding two tabs in a hidden slot that's cut to that day's swell. Shores join side by side into a fleet.

## From a name to a built shore
**1. Make the sheets.** Build the program, and give it a name, a sea and a folder.

    stet build
    tmp/main "Mame Coumba Bang" "long heavy rollers at dawn" tmp/coumba

It prints how it read the sea, and then the files that it saved:

    She comes home on a heavy swell, long and slow, smooth, under a low sun.
      1-boat.svg
      2-waves.svg
      3-floor.svg
      4-beach.svg
      5-sky.svg
      lesson.svg
      preview.svg

**2. Check the first line.** Reading free words is a guess, so reword the sea if that isn't the one that you meant.

**3. Look at `preview.svg` in a browser.** It shows the finished shore, with the crew hauling the boat home. For another hull and painting on the same sea, run it again with `--variation 1`, then 2, and so on. Each run replaces the files that it names.

**4. Print the five numbered sheets** at 100% on card of about 200 g/m², and check that the ruler on each is 50 mm long. If you spoil one, the same name, words, variation and crew give the same sheets again.

**5. Follow `lesson.svg`,** which has nine chalked steps. You'll need scissors, a knife and glue.

## Describing the sea
Write freely, in English or French.

| What changes | Some of the words |
|-|-|
| The big wave's height | calm, glassy, gentle, moderate, heavy, huge, no waves, `2.5 m`, `80 cm high`, `2 m 30 cm`, `6 ft` |
| The waves' length | short, steady, long, rollers, `14 s` |
| Ripples in the slot | choppy, wind, smooth, glassy |
| The sky | dawn, sunset, night, haze, harmattan, rain, storm |

"Very", "no" and "not" work too. Two seas that the program calls different in height, length or chop have slots at least 1 mm apart somewhere, which is taken as plain to the hand. Two wordings of one kind needn't feel different: every word, known or not, nudges the shape of the swell, but often by too little to feel.

## A larger or smaller crew
`--crew N` puts from 3 to 10 haulers on the rope, in place of five. Only the boat's sheet and the preview change, and the lesson still shows five. Cut the towline and the rope from the same sheet, since a large crew's are spliced in another place. The tail of a crew of more than five passes the end of the sand as she lands, by nearly 6 cm for ten, so leave room there.

## A fleet
List from 2 to 12 boats in a UTF-8 text file, one to a line, with the front shore first. A line is `NAME`, `NAME | SEA` or `NAME | SEA | VARIATION`. Save these lines as `boats.txt`:

    Ndar | calm sea
    Teranga
    Ndèye Aïda | long heavy rollers at dawn | 2

Then run this. If you add `--crew N`, it applies to every boat.

    tmp/main --fleet boats.txt tmp/fleet

It prints these lines, and then the files:

    1. Ndar (variation 0) comes home on a calm swell, steady, smooth.
    2. Teranga (variation 4) comes home on a calm swell, steady, smooth.
    3. Ndèye Aïda (variation 2) comes home on a heavy swell, long and slow, smooth.
    The fleet comes home under a low sun.

| File | What it is |
|-|-|
| `01-1-boat.svg` to `01-4-beach.svg`, and so on | Each shore's pieces, with its place and its boat's name at the foot of the sheet. All but the farthest have a lower far wave, so that the name behind shows from 20° above. |
| `5-sky.svg` | The one sky. **Hang it on the farthest shore.** The lesson's step 7 names that shore, and is skipped for the others. |
| `lesson.svg` | The lesson, drawn with the front boat. |
| `preview.svg` | The whole fleet, each crew hauling in its own time. It takes about 2 MB for each boat. |

A boat with no sea has that of the boat before. One with no variation takes the lowest whose hull colour differs from that of the boat in front, and from that of the boat behind if that one's variation is given. The second part is always a sea, even if it's a bare number, so write `Teranga | | 2` for a variation alone.

## Rare cases and known limits
### If the sea is misread
A description is read a phrase at a time.
- **What ends a phrase:** a comma, a semicolon, the end of a sentence, a line break, a bracket, an en or em dash, a hyphen with a space on each side, or a small word such as "and", "at" or "après". The dash in a range, such as "1 – 2 m", doesn't. A line that's wrapped in the middle of "strong wind" may be misread.
- **Whose a figure is:** it belongs to what its phrase names. If that names nothing, it belongs to the last thing named since the last comma, semicolon or end of a sentence, or else to the sea. So both figures in "tide between 1 m and 2 m" are the tide's, but the second in "tide 1.6 m, rising to 2 m" is the sea's. Keep the sea and the tide in separate phrases.
- **Which height wins:** one whose phrase names the sea, or a figure for the sea. One for the wind, the tide or the weather comes last, and among equals the later usually wins. So "calm after the storm" is towering, and "calm sea after the storm" is calm.
- **Saying what the sea is:** after the sea's name and "is", "are", "est" or "sont", the first phrase with a height beats every later one that has no name or figure for the sea. So "The sea at Saint-Louis is calm, and the gulls fly high" is calm. Keep commas, full stops, the wind, the tide and the weather out from between the name and the height.

These kinds of wording are known to be misread:

| The limit | This | Is read as | So write |
|-|-|-|-|
| "No" or "very" reaches past words that aren't known | no boats on heavy surf | gentle | no boats, heavy surf |
| An abbreviation's full stop ends a sentence | calm sea, tide approx. 1.6 m | moderate | calm sea, tide about 1.6 m |
| A comma ends the tide's figures | heavy surf, tide: high 1.6 m, low 0.4 m | calm | heavy surf, high tide 1.6 m, low tide 0.4 m |
| The wind or the tide can take the word before it | waves huge tide 0.3 m | calm | waves huge, tide 0.3 m |
| It can also give the height of the sea's own phrase | huge waves light chop | gentle | huge waves, light chop |
| A dash between two figures makes a range | swell 3 m – 0.4 m low tide | calm | swell 3 m, 0.4 m low tide |
| Any mention of the sea or the water names it | huge waves, light sea breeze | gentle | huge waves, light breeze |
| Any length is a height | calm sea, boats 200 m offshore | towering | calm sea, boats far offshore |
| Any "s" after a number is seconds | swell at 6 s, temperatures in the 30s | long and slow | swell at 6 s, hot |
| The first height after "is" stands | the sea is not calm but huge | moderate | the sea is huge |
| For the length, the chop and the sky, the later word wins | choppy sea, no wind | smooth | no wind, choppy sea |
| Some ways to write a figure aren't known | houle de 3m50 | moderate | houle de 3,50 m |
| Nor are some ways to say "not" | the sea doesn't look rough | heavy | the sea isn't rough |
| Nor are some words for the sky | calm sea under a low sun | in sunshine | calm sea at sunset |

### Names
- An accent on a one-row name may reach just above the name's band.
- A name with an invisible direction mark is refused, as one with any other control character is. Arabic that's copied from elsewhere often has one, so type it afresh.

### Saving
- If a run fails or is stopped while it saves, old sheets may be left beside new ones, so run it again before printing. A stopped run may also leave a hidden file, which running it again removes.
- Other files in the folder are left alone, including any sheets of an earlier, larger fleet, and there's no warning of those.
- A bad list of boats saves nothing and exits with 2, naming its first bad line if it has one. A list that can't be read exits with 1.

## What's proved, and what's only tested
Nobody has yet built a shore from real card. The proofs are about the shapes that the program works out. Making pieces of those shapes, and writing the SVG, is only tested.

### The boat comes home without jamming
These are **proved** of every slot, with the middles of the tabs on its centre line:
- No stretch is steeper than 23°.
- All along the haul, each tab has 0.5 mm above and below it for the card's thickness, even if it's tilted as much as the steepest slot. It stays at least 1 mm from the slot's ends.
- Wherever the front tab is, there's a place for the rear one 40 mm away, and the stern never has to back up for the bow to go on.

It's also **proved**, to within a few micrometres, that the slot's two edges are 2.6 mm above and below its centre line, from 14 mm to 242 mm along its wave.

A real tab can sit higher or lower than the centre line, so that the boat never jams as the rope pulls her is **only tested**:
- The saved slot is the day's swell, the saved keel rides it all the way home, and the keeper takes both tabs.
- The rope doesn't wedge the tabs, in a balance of forces with a friction of 0.5 and the tabs on the centre line.
- The boat clears the floor and both ends however the tabs sit in the slot, and she clears the waves beside her.
- No cut end under the rope meets the edge of the sand, the sled slides under its rails, and the first five of the crew stay on the sand.

### Each kind of sea feels different
These are **proved** of the slot's centre line, for every sea as the program reads it:
- Two seas that it calls different in height, length or chop are at least 1 mm apart in height, somewhere that a tab rides.
- A higher sea's big wave is at least 1 mm taller than any wave of a lower sea, and a towering one stands at least 14 mm above the lull.
- No wave or ripple is flattened for being too steep, and the lull is level for 45 mm.

These are **only tested**:
- The bow lifts, hangs, dips, glides and settles.
- Among seas of one height, a longer one's big wave is broader at half its height.
- A choppy sea has at least three ripples, each of which lifts a 5 mm tab by 0.8 mm or more, and a smooth sea has none.

### The slot is cut for the sea that you described
These are **proved** of the choice among phrases that give a height:
- Once a phrase has named the sea and given its height, a later one can change it only by naming the sea too, or by giving a figure that isn't for the wind, the tide or the weather.
- The height is always one that a phrase gave. Once a phrase has said what the sea is, it never comes from a later one that has no name or figure for the sea.
- It comes from a phrase that names the wind, the tide or the weather, or from a figure for those, only if every phrase with a height is about those, or is such a later one.

That doesn't prove that you get the sea that you meant. Where a phrase ends, what it's about, what height it gives and whether it says what the sea is are **only tested**, and can be wrong, as the table above shows. So is the rest of the reading, including the waves' length, the chop, the sky, and keeping a height that's in the phrase after the sea's name, as in "Sea - calm".

### No piece is too frail, and the slot is hidden
It's **checked on every run** that no piece has a neck of card under 4 mm wide, or a point that's sharper than about 40°. If one did, the run would stop. It's proved that no piece is put on a sheet without passing that check, but the check itself is only tested.

It's **proved**, to within a few micrometres, that at each millimetre the slotted wave and the hiding wave stand at least 7.4 mm above the slot. For its first 200 mm, the slotted wave stands at least 12.4 mm above it. This relies on the small crests only adding height, which is checked on every run.

These are **only tested**:
- There's 7 mm of card all around the slot in every direction, and 10 mm as far as the beach. How much the band bends isn't worked out.
- The slot is hidden from the front, square on, from up to 30° above. It may show from higher up, or from one side, as from where the hauler sits.

### The pieces fit together, as the lesson says
All of this is **only tested**:
- The written sheets are read back and measured. Every cut and fold is within 0.01 mm of its true size and shape, the ruler is 50 mm, and the pieces keep clear of each other and the margins.
- All 38 glued edges meet their partners when the pieces are folded up in three dimensions, as do the 35 of a shore with no sky.
- The lesson names every seam in the right step, and each seam's letter is printed beside it on one piece or both. A, for the bow and the stern, is in the waste card beside each of the hull's four tips, 1 mm clear of all else.
- A crew has as many haulers as were asked for, in a fleet or a single run. They stand 11.6 mm apart, each with both hands on the rope, and every second one wears a robe. A crew's pieces fit on the sheet with the largest hull. Its size changes no piece but the crew, the rope and sled, and the towline, and nothing in the lesson or sheets 2 to 5.
- The preview holds the whole shore or fleet and the crews, even where they pass the end of the sand, and takes its size from the window.

### The painting lines up, and the name reads properly
All of this is **only tested**:
- The painting agrees across the hull's folds and at its ends, and the name is the right way round on both sides. On the written sheets, it also agrees across the sky's join, the rope's splice, both edges of each rail, and where the girdles cross the deck. The tide lines run on from shore to shore.
- No two accents on one letter are brushed over each other. A name that would need that, such as Nguyễn, is set in the viewer's own font.
- The two rows of a long name stand clear of each other and inside the name's band, shadows and accents included. A row in the viewer's font is clipped to its own height, since that font can't be measured.
- A name whose first letter is of a right-to-left script is marked to run that way, in each row and on every sheet. The viewer then puts its letters and marks in order.

### Shores make a fleet
These are **proved**:
- A list is only accepted with 2 to 12 boats.
- A given variation is kept, and two neighbours share a hull colour only if both of their variations are given.
- Each boat has the slot, hull shape, colours and patterns that she'd have alone with the same variation, whatever the size of the crew. Every shore is given the same size of crew.
- A lowered far wave is no higher than the sand, to within a micrometre. This relies on its crests adding at most 6 mm, which is checked on every run.

The rest, including how a list is read, is **only tested**:
- A boat with no variation gets the lowest that will do, and the hull colour that's compared is the one printed on her bottom. Her own name is painted on her.
- A fleet's shore has a single run's pieces, apart from its far wave and its sky, and the right shores get a lowered wave. Its sheets' labels keep within the margins, and clear of all else.
- From the front and 20° above, no wave of the shore in front hides the band of a boat's name, with her tabs on the slot's centre line. The same goes for a sample of the tallest seas with her tabs on its lower edge, and for the far wave however they sit.
- A fleet's lesson is a single run's, except that step 7 opens by naming the one shore that has a sky, and step 9 gives the shores' order.
- In the preview, neighbours are never in step, and no wave hides the name's band on the shore behind.

### A spoiled sheet can be printed again
It's **proved** that the command prints nothing on standard output until it has finished saving, so a closed pipe can't cost you a sheet.

These are **only tested**:
- Thirty descriptions, which cover every kind of swell and every sky, give byte for byte the same files when they're run again. `--crew 5` saves the same files as leaving it out.
- The shore's glued edges are where earlier versions put them, and four sample boats have the hulls and painting that they had.
- Two sample single runs save and print, byte for byte, what an earlier version did. So does a sample fleet, apart from its lesson.

## Working on the program
SPEC.md is the owner's brief, and NOTES.md has the rules that the program has to keep. `stet prove --thorough` proves the claims, and `stet test --thorough --scripts` runs every test.

`src/main.stet` is the command. `src/reader/reader.stet` turns a description into a `Sea`, and its opening comment names each stage. `src/swell.stet` cuts that sea's slot, `src/kit.stet` gathers a shore's pieces, and `src/sheet.stet` lays them out.

A module's tests are in the `.tests` file of the same name. The other `.tests` files either try several modules together or hold shared helpers, and each opens by saying what it's for.
