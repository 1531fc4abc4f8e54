# Notes

## Open questions
None.

## Rules that must always hold
1. My boat travels the whole slot without jamming.
2. Its bow lifts, hangs, dips, glides through the lull and settles on the beach, and a different sea gives a different ride.
3. Edges that meet match, within my shore and between any two shores.
4. The painting lines up across folds, and the name reads properly on both sides.
5. No cut leaves a piece too frail to use. The narrowest neck is 4 mm (settled by the owner), on card of about 200 g/m² (0.3 mm thick at most).
6. I can't see the slot from the front.
7. Every piece is whole on its sheet, at true size, and clear of the others.

## Other rules
- Shores join along their long sides (settled by the owner), so that sea meets sea, sand meets sand, and the boats come in abreast. Only the farthest shore keeps its sky.
- Where two words about the sea disagree, the later one wins. With no words that it knows, the sea is moderate, steady and smooth.
- The surf has room for one to three waves, and the big wave takes what it needs first. So a heavy or towering sea is one wave, even if it's called short.
- Even a calm sea has a wave of about 5 mm, so that there's always a ride.
- Names are painted in capitals. One with a character outside the built-in alphabet, as an Arabic name has, is set in the viewer's own font.
- A long name is narrowed, then split in two rows or shrunk. Under 1.5 mm high it's still painted, with a warning.
- A blank name, or one with control characters, is refused with exit code 2. A failure to save gives 1, and may leave some of the files saved.
