# Reviews

## 2027-01-08, at a0be65f

One small bug, in how the hand is drawn. None in the rules, the notebook, the rivals, the scores or saving.

### Bug: neighboring cards' "top so far" print over each other

- **Input.** In the sample match's fourth deal, translate Flag, wager 2, play Moon, Jar and Moth, and go on to round 4. Use a phone on its side (844 × 390), a small phone (320 × 640) or a window of 1100 × 700.
- **Right answer.** Dart, Flag, Eye and Crown each have a "top so far" of their own that can be read, as they do at 1366 × 768. The player chooses a card by that word, and a sorted hand puts such cards side by side.
- **What it did.** Each runs 4 or 5 pixels into the next (8 at 740 × 360), so the row reads like "top so fatop so fatop so fatop so far". A tap still plays the right card.

### For the owner to decide

- **A slow second tap on a wager can play a card.** When the page has news of guesses, the hand sits lower, and it jumps up under the finger once the wager is made. In the sample match's first deal, guess 8 for Rake and 3 for Tree, translate Rake, and tap "Wager 1" twice, 0.6 seconds apart. That plays Wave, a 9, for good. At 320 pixels wide the middle of the button does it, and at 390 its lower edge. A second tap within about 0.45 seconds is ignored.
- **A save that can't be read loses the match without a word,** as the README says. One that was cut short in deal 4 opened as a new deal 1. Its text is kept under "match.unread", but the page offers no way back.
- **What the notebook misses now costs points.** At the end of 82 matches, it left open 4 of the 922 signs that the player's evidence settled, 3 of them in one match. Each is 2 points of the reading, unless the player guesses it.
- **The hand isn't in its true order,** which is the README's open question. The sample match opens with Wave, a 9, to the left of Jar, a 4.

### What was tried

All but the second were on the built page, in Chromium.

- 82 whole matches at random, by keys, mouse and touch, with guesses and reloads, against a separate referee and exact solver. Every verdict, total, guess, hand order, "wins" and "loses" was right. So were some 166,000 values that were ruled out, and 17,000 comparisons in entries.
- 90,000 hands from 3,000 matches. None lay in an order that the notebook knew to be wrong.
- 124 translations, wagers, cards and readings of rivals, made again with another key and with the other scholars' hands and clues changed. None differed.
- Double clicks and taps, a held Enter, the slide frame by frame, reduced motion, and windows from 320 to 1920 pixels wide.
- Two tabs, in turn and at once, which ended on the same match. Full storage, which gives a notice. Edited saves, which load as the README says, and fool only whoever edits them.

## 2027-01-08, a second look, at f16410d

This one looked at what the first left: the chart and its buttons, the dialogs, the ending, and the browser's own settings. One small bug, on a phone. None in the rules, the scores, saving, or anything that the page states. The code hasn't changed since the first review, so its bug is still open.

### Bug: on a phone, a tap on an entry goes through it to a hidden sign

- **Input.** Open the sample match at 390 × 844, before its first move. Scroll Tree to the middle of the screen and tap it, so that its entry and "Guess Tree" cover the foot of the screen. Now tap the entry just to the right of "The same, none known", about 210 across and 724 down.
- **Right answer.** Nothing changes, or the entry closes. It's solid paper, and no sign can be seen there.
- **What it did.** It chose Kite, which lay behind the entry. The entry became Kite's, and the buttons in the same place became "Guess Kite", so the next number goes to a sign that the player never chose. Jar, Reed and Crown lie behind it too.

### For the owner to decide

- **A bead can't be chosen.** The README and "How to play" say to click a sign "and choose one of its beads", and the legend shows a bead as a dot on the thread. Click Tree and then its dot at 7, and nothing is guessed. Typing 7 after that does nothing either, though "Guess Tree" is still open. On a phone, a tap on the dot at 5 closes the buttons. Only the numbered buttons under the chart take the guess.
- **In a dark high-contrast theme, the chart can hardly be read.** With forced colors, as Windows has, the paper turns black and the ink stays dark brown. The numerals 1 to 9 are barely there, and the older arrows and arches all but vanish. A light theme is fine.
- **The slow second tap reaches further than the first review found,** and needs no news of guesses. Each of these is two taps in one spot, 0.6 seconds apart. Those that were tried at 0.35 seconds or less did no harm.
  - At the first play of the sample match's second deal, "Keep playing" (390 × 844) or "Back to the table" (375 × 667) also plays the card behind it, for good. "Abandon it" spends the new match's first translation.
  - A sign near the foot of a phone's screen is covered by its own buttons. With guesses of 4 for Gate and 5 for Tree, tapping Tree twice there changes it to 4 and rubs out Gate's. The page mentions only Gate's.
- **On a phone on its side, an entry opens out of sight.** At 844 × 390, tapping Bow marks the chart, but its entry is some 200 pixels below the screen. At 1024 × 768 it's just below. An upright phone keeps it in view.
- **"Unsure" hides a certain result about 1 time in 55,** a gap that the README names. That's 32 of 1,761 such cards in 60 matches, with both rivals' cards face up. Even a known 1 is "unsure" against two Tide cards, which it can't beat.

### What was tried

All on the built page, in Chromium, with touch and forced colors emulated, and no real screen reader.

- 80 whole matches, half on a phone's chart, played to learn the most, to learn the least, to tie and to win, with wagers of none or all and up to 20 guesses a move. They deciphered 7 to 25 signs, and had 7 three-way ties. A separate checker read back 36,000 lines, 49,000 tags, 194 clashes, each finding and piece of news, the Rounds page, the last step's counts and all three readings on the stele. All were right. No ruled-out value came back, and the next match kept no line, tag or entry of the last.
- 715 "wins" and "loses" against an exact solver. None was wrong.
- Guessing and rubbing out by keyboard, and a tap on each of the 27 signs in two deals.
- Leaving each dialog by its buttons and by Escape. At 13 window sizes, a second tap can't land on "Seal my reading" or "Dig up another deck".
- Back and a frozen tab while another tab played on, storage that's blocked, storage cleared with two tabs open, and storage that filled and was then freed. Each went on with the right match, or a new one once cleared, and a failed save gave a notice.
- A 24-pixel default font, and a processor slowed six times, where the last deal's first moves took at most 0.3 seconds.
