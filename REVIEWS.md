# Reviews

## 2027-01-08, at a0be65f

One small bug, in how the hand is drawn. None in the rules, the notebook, the rivals, the scores or saving.

### Bug: neighboring cards' "top so far" print over each other

- **Input.** In the sample match's fourth deal, translate Flag, wager 2, play Moon, Jar and Moth, and go on to round 4. Use a phone on its side (844 × 390), a small phone (320 × 640) or a window of 1100 × 700.
- **Right answer.** Dart, Flag, Eye and Crown each have a "top so far" of their own that can be read, as they do at 1366 × 768. The player chooses a card by that word, and a sorted hand puts such cards side by side.
- **What it did.** Each runs 4 or 5 pixels into the next (8 at 740 × 360), so the row reads like "top so fatop so fatop so fatop so far". A tap still plays the right card.

### For the owner to decide

- **A slow second tap on a wager can play a card.** When the page has news of guesses, the hand sits lower, and it jumps up under the finger once the wager is made. In the sample match's first deal, guess 8 for Rake and 3 for Tree, translate Rake, and tap "Wager 1" twice, 0.6 seconds apart. That plays Wave, a 9, for good. At 320 pixels wide the middle of the button does it, and at 390 its lower edge. A second tap within about 0.45 seconds is ignored.
- **A save that can't be read loses the match without a word,** as the README says. One that was cut short in deal 4 opened as a new deal 1. Its text is kept under "match.unread", but the page offers no way back.
- **What the notebook misses now costs points.** At the end of 82 matches, it left open 4 of the 922 signs that the player's evidence settled, 3 of them in one match. Each is 2 points of the reading, unless the player guesses it.
- **The hand isn't in its true order,** which is the README's open question. The sample match opens with Wave, a 9, to the left of Jar, a 4.

### What was tried

All but the second were on the built page, in Chromium.

- 82 whole matches at random, by keys, mouse and touch, with guesses and reloads, against a separate referee and exact solver. Every verdict, total, guess, hand order, "wins" and "loses" was right. So were some 166,000 values that were ruled out, and 17,000 comparisons in entries.
- 90,000 hands from 3,000 matches. None lay in an order that the notebook knew to be wrong.
- 124 translations, wagers, cards and readings of rivals, made again with another key and with the other scholars' hands and clues changed. None differed.
- Double clicks and taps, a held Enter, the slide frame by frame, reduced motion, and windows from 320 to 1920 pixels wide.
- Two tabs, in turn and at once, which ended on the same match. Full storage, which gives a notice. Edited saves, which load as the README says, and fool only whoever edits them.
