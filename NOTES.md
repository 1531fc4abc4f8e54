# Notes

## Open questions
- **Which way do shores join?** The spec says "side by side". Here they join along their long sides, so that sea meets sea, sand meets sand, and the boats come in abreast. Only the farthest shore keeps its sky.
- **How frail is too frail?** Taken as any neck of card under 4 mm wide, for card of about 200 g/m² (0.3 mm thick at most).

## Rules that must always hold
1. My boat travels the whole slot without jamming.
2. Its bow lifts, hangs, dips, glides through the lull and settles on the beach, and a different sea gives a different ride.
3. Edges that meet match, within my shore and between any two shores.
4. The painting lines up across folds, and the name reads properly on both sides.
5. No cut leaves a piece too frail to use.
6. I can't see the slot from the front.
7. Every piece is whole on its sheet, at true size, and clear of the others.
