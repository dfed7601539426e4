# Tricks in Three Scripts

A trick-taking game with a deck that nobody can read. Its 27 cards are the values 1 to 9 in three invented scripts, and the page announces only which card was highest. You play four deals against two rivals, while your notebook draws the order as it becomes known. At the end you stake a reading of the signs, and the whole inscription is revealed.

It's a web page of HTML and SVG, written in Stet. Stet's pages are experimental, and this one has been tried only in Chromium.

    stet run --watch    # serves it at http://127.0.0.1:8080 (needs Node 22.15 or later)
    stet test           # runs the tests, some of them in Chromium
    stet test --scripts # also runs the one in test/ (needs Python 3.10 or later)
    stet prove          # proves the claims

## Limits

- **The notebook doesn't search.** It says nothing false, but it misses about one comparison in 200, and now and then a sign that could be deciphered or a card that's sure to win or lose.
- **"Unsure" can appear under a card whose result could be worked out.**
- **A player who reads or edits the save isn't stopped.** The key is in the saved match, and only a server could hide it.
- **A save that can't be read gets no notice.** The page deals a new match.
- **In a short, wide window you may have to scroll to an entry,** since it opens below the chart.
- **The page can't know what a second tap meant.** One that comes a second or more after the first, or over 10 pixels from it, acts on whatever is there. One that's sooner and closer is dropped if its control is new there, even if you meant it. For the first half second, Stet's own guard against double taps allows a finger about 30 pixels.

## How to play

Each scholar arrives knowing one sign of each script. Then, in each deal:

1. **Translate** one card of your hand, in secret.
2. **Wager** on how many rounds you'll win. The deals have 4, 5, 6 and 7 rounds, and you hold two more cards than you'll play.
3. **Play** any card each round. The winner leads the next.
4. **Score** a point for each win, plus 10 for an exact wager or 3 for one that's off by one.

After the last deal, each scholar seals a **reading**. The most points wins the match, and equal totals share it.

A card that you've already deduced can still be translated, but it says that this would teach nothing.

Point at a sign, or tap it in the notebook, to see what's known to be above and below it. In a narrow window that entry lies over the foot of the chart, or just above the sign that you're pointing at if it would hide it. A tap or click on an entry changes nothing.

The match is kept in the browser from the moment it's dealt, so a reload doesn't lose it, and every tab shows the same one. If another tab has moved on unnoticed, a click only brings this one up to date. From your first move until the inscription, "New match" asks before it abandons anything. If another tab moves while it's asking, a yes does nothing.

### A second tap

For one second after a tap or click, another within 10 pixels of it does nothing if a different control has come under that spot. A dialog's backdrop is a control too. A press elsewhere, one on the same control or on a neighbor that was there already, and any key all count at once. A press that's dropped doesn't start the second again, and using a control elsewhere ends it early.

### High contrast

When the browser forces its colors, in a dark theme or a light one, the chart and the cards keep their own paper, clay and ink. The rest of the page follows the theme.

### Your hand

Your hand is always laid out from lowest on the left to highest on the right, as far as your notebook knows. A deciphered card lies at its value, and any other midway between the least and the most that it could be worth, as its sign does in the chart. So "1–8" lies between a 4 and a 5, and may really be higher or lower than either. Cards that come out level go Wedge, Tide, Star, and within a script in the deck's fixed order, which says nothing of their values. A guess never moves a card.

The hand never goes by the cards' true worth, since a card's place would then give away a value that you haven't deciphered: a "?" between a 3 and a 5 could only be a 3, a 4 or a 5. That would break "You can't peek either", below. The two orders are the same wherever your notebook knows the order.

Where a phone shows two rows, the order runs along the top one and then the bottom one. Tab and a screen reader follow it. A card that changes place slides there, unless you've asked your browser for less motion.

### Guesses

Until you seal your reading, you can pencil in one value for any sign that isn't deciphered, change it or rub it out. Click or tap the sign in the chart, and choose one of its beads, or one of the numbered buttons that open. You can then still type a value. A bead that lies under the sign itself is left to the buttons. With a keyboard, go to the sign and type the value, or Delete to rub it out. Or press Enter, Tab to a value, and Escape to go back.

- A script has each value once, so guessing it again there rubs out the earlier guess.
- A guess that a translation or a round rules out is rubbed out. So is one whose sign is deciphered at that value, and then you're told that you were right.
- Two guesses **clash** if they go against a comparison that the notebook states between their signs. Both are kept and marked, and the page gives the comparison.
- A guess is never knowledge. The notebook, the words under the cards and the rivals all ignore it.
- A guess is a move, for saving, tabs and "New match", even if it's then rubbed out.

In the chart, a deciphered sign is a solid tile, and an open one is round. A guessed one has a dashed square, and a tag such as "5?" on its thread. It still hangs midway along its beads. In a clash, the tag is red and says "5?!".

### The reading

A reading is a scholar's deciphered signs, clues included, and their guesses. Each right sign earns 2 points, each wrong one costs 1, and a blank earns nothing. You can seal yours with blanks or clashes.

Each rival seals one from its own notebook, and guesses where it reckons that its chance is better than one in three. Nothing of theirs shows until yours is sealed. Then the stele can show each scholar's reading: it gilds the signs that they deciphered, and marks their guesses beside the signs. A right one has a tick, and a wrong guess of 4 has a tag that says "not 4".

A match that was finished before there were readings keeps its totals and its winner, and has none. One that was unfinished goes on with no guesses, and ends with a reading.

### What the brief left open

- **Ties.** Cards that tie for highest are all announced, and each scores a win. The one that was played first leads next.
- **What rivals see.** The brief gives them only completed rounds, so they choose before any card of a round is shown. They do know their own hand and wager. You see the cards that are played before yours.

## The rules that it keeps

### Proved

The proofs cover the rules, and the functions that work out what to show. They don't cover the page itself. So it's only tested that a click makes the move you chose, that the page gives those functions the right facts, with no guess or secret added, and that it draws and words their answers correctly.

The match (game.stet, with cipher, evidence, deals, scoring, sealing and rival):

- **Each script maps one-to-one onto the same nine values, for the whole match.** No move changes that key, and every clue and every verdict is true of it. Each scholar starts with a clue in each script. A card is called highest just when no other in its round is worth more.
- **Hands and wagers are legal.** A hand has a card for each round that's left, and two more. No card is held twice, or held after it's been played in that deal. No wager is for more rounds than its deal has. That the shuffles are fair isn't proved.
- **No move rewrites a clue, a wager or a completed round.** Only translating, wagering and playing add one. Each scholar translates and plays only their own cards, and never translates one that they have a clue for. A move of yours records just the card or the wager that it's given.
- **A card that a rival shows is the one that it plays,** whatever you answer. Until you play, just the cards ahead of yours are shown.
- **Wins, points, totals, the lead and the match's winners** are as "How to play" says. A total includes the sealed reading's points, and a match that's over never changes.
- **Rivals can't peek.** Given the same hand, clues, wager and completed rounds, a rival makes the same translation, wager and play, whatever the key, the other hands, the other clues and your move or guesses may be. Its reading depends only on its clues and the completed rounds.
- **You can't peek either.** The inscription and the rivals' readings are given out only once yours is sealed. Until then, the key and the rivals' hands and clues reach the page only through your hand and clues, the verdicts, and the rivals' wagers and cards. Their remarks and moods add nothing, and nor does what becomes of your guesses. The proof covers the questions that a view may ask of the match, and package.stet stops a view from asking any other or reading the save. Neither would notice a leak through session.stet or forecast.stet, which may ask anything, or through a field of Game that was made public.
- **You always have a move, and each move ends without a panic.** That leaves out running out of memory or stack.

The notebook (notebook.stet, with bounds, readings, chart_layout, findings, forecast and wording):

- **It states only what follows from your clues and the completed rounds.** Each comparison that it makes is true under every key that fits that evidence, and it never rules out a value that such a key gives. That it finds most of what follows is only tested.
- **Labels and entries are true.** A card's label allows its real value, and the signs that an entry lists as higher, equal or lower really are. A sign that's called deciphered has the value that's given for it.
- **The chart is true.** A thread spans its sign's value, an arrow runs to a lower sign, and an arch joins equal ones. Every verdict is shown, by a line or by the threads alone. An old line stays only while the threads don't show it.
- **The word under a card is never wrong.** A card that's marked "wins" does win its round, and one that's marked "loses" doesn't. "Top so far" means that no face-up card is higher. "Unsure" promises nothing, and can appear under a card whose result could be worked out.

Your hand (hand_layout.stet):

- **Laying it out only changes the cards' places.** None is lost, added or repeated, and they're ordered by the middle of the range on each one's label. Cards that come out level go Wedge, Tide, Star.
- **No two cards lie in an order that their labels show to be wrong.** So deciphered cards are in their true order. Where two labels overlap, it's only tested that the cards keep to any order that the notebook knows.

Guesses and readings (pencil.stet, clashes.stet and sealing.stet, with game):

- **A guess is never knowledge.** Guessing or rubbing out changes nothing else in the match. The evidence that the notebook is given, the face-up cards and the cards that you may translate or play are the same whatever you've guessed.
- **Until sealing, any bead of a sign that isn't deciphered can be guessed, and nothing else can.** No value is guessed twice in a script. A new guess rubs out just the one that had its value there.
- **A translation or a round rubs out just the guesses that it rules out or confirms,** and records which and why.
- **Two guesses are found to clash just when they go against the notebook's comparison.** So two that could both be right never clash.
- **No reading gives a sign a value that its scholar's notebook has ruled out, or gives two signs of a script the same value.** It has all of that scholar's deciphered signs, and those are right. Yours also has your guesses, and nothing else.
- **A reading earns 2 for each right sign, and loses 1 for each wrong one.** The counts that are shown beside the points, and at the last step, are only tested.

### Checked as a saved match is loaded

A save gives a new match if its key isn't one-to-one, a clue or a verdict is false, a hand or a wager isn't legal, it has the wrong number of clues, wagers or rounds, its guesses or a reading have a value twice in a script, or it has readings before the end. The page doesn't say that it has done so. The proofs cover any save that passes. But the match isn't replayed, so an edited save can pass even if no play could have led to it, as when the leader is changed, two hands are swapped, or an earlier deal has the same card twice. Nor are its guesses and sealed readings checked against the notebooks. A guess that was edited to a ruled-out value shows until the next translation or round, and is left out of the reading.

### Only tested

- **That the notebook says enough,** since a silent one would pass the proofs. It keeps every clue and verdict, but it doesn't search, so it misses a little. Before each play of 80 matches, an exact search finds 61,428 comparisons for the cards in your hand, and the notebook misses 296. It also misses 71 of the 38,971 values that could be ruled out for them. The test fails if it misses more. (notebook.tests) The word under a card also weighs the face-up cards one at a time, so a 2 is "unsure" against two Wedge cards that aren't 2s, though they can't both be 1s.
- **All that the page draws.** The hand's order, labels, forecasts, beads, lines, entries, findings, guesses, clashes, gilding, readings and scores are each read back in two to twelve matches that are played at random (read_back.tests), and in one known match against answers that were worked out by hand.
- **That the page shows no secret.** After each move of three matches with guesses in them, its words are the same when the key and the rivals' hands and clues are drawn afresh. Six of its attributes, for classes, styles and shapes, are compared at three points of another. A leak in any other attribute would get past. (secrets.tests)
- **That a rival's guesses pay.** Over 100 matches that are played at random, they must gain each rival at least 2 points a match. They gain about 5. (game.tests)
- That saves from before guesses, readings and sorted hands still open. (old_saves.tests)
- That the card you choose is the one that's translated or played, wherever it lies, and that each card's slide starts where it lay. (hand.tests) A test's browser skips animations, so the motion itself, and that asking for less of it stops it, were only checked by hand.
- That the words under the cards are each within their own card's width, and clear of the rest, in 44 windows from 320 × 240 up. That's in one font, Liberation Serif. (hand.tests)
- That no mark on the stele covers a sign, in the sample match at three widths. (results.tests)
- Shuffling, how well the rivals play, and that drawing the page never panics.
- Saving and two tabs. The compiler checks that every save goes through one function, and tests check that it replaces only the match that was shown. (session.tests)
- That a repeated tap or click makes no move of its own. The controls of a deal, the guesses, the dialogs and the ending are each pressed twice at random, in four windows. (presses.tests)
- That no press goes through an entry to a sign behind it, and that an entry keeps clear of the sign that a mouse is on, at 390 × 844. (entry.tests)
- That a bead does what its button does, and that other signs' beads and ruled-out values guess nothing. (beads.tests)
- That the marks on the chart and the cards stand out about as well in forced colors as in the ordinary ones. A script measures their pixels in Chromium's dark and light themes, at 1366 × 768. (test/forced_colors.py)
- The keyboard, touch, double clicks and small screens.

Besides being in the save, the key and the deals come from one 32-bit seed, which a program could search for from your first hand and clues.

## The code

It's all in site/src. A view's styles are in the .css file of the same name.

| Part | Files |
|-|-|
| The rules | cipher, seats, evidence, deals, scoring, pencil, sealing, game |
| Reasoning | bounds, notebook, readings, forecast, findings, clashes, rival |
| State | session, study, presses |
| The table | app, card_table, company, prompt, hand, hand_layout, cards, help |
| The notebook | notebook_page, chart, chart_layout, entry, pencil_tray, round_log |
| The ending | last_step, stele, results |
| Words and shapes | signs, wording, remarks |

It uses Stet's look, icons, dialog, tabs and data_table. It leaves tooltips, toasts and menus, which would cover the chart or the cards that they describe; zoomable, since the chart turns sideways to fit a phone; sortable, which is for rows that a person drags into order, while the hand sorts itself; and shortcuts, since Tab and Enter play the whole game, and a number key only means something on the sign that has the focus.
