# Tricks in Three Scripts

This is a card game about working out what the cards are worth while you play them. The deck has 27 cards, which are the values 1 to 9 in each of three invented scripts: Wedge, Tide and Star. Each card shows a **sign** with a nickname, such as Rake, and neither hints at its value. Which sign has which value is the **cipher**. It's secret, and it stays the same for the whole match.

You are one of three **scholars**, and the page plays your two **rivals**, Okoro and Vance. A match is a series of **deals**, each with a fresh hand of cards. In each **round** of a deal everyone plays a card, and the page gives only the **verdict**, which says whose was highest. Your **notebook**, beside the table, draws what follows from the verdicts. You earn points by predicting your wins, and at the end by naming the signs' values.

## Start it

The game is a web page of HTML and SVG, written in the Stet language. With Stet and Node 22.15 or later, run this in the project's folder, and open http://127.0.0.1:8080.

    stet run --watch

## Play a first deal

Every new match is shuffled afresh, so this example uses a fixed one, the **sample match**. To load it in place of your own match, paste this line into the browser's console on the game's page (F12 opens it).

    localStorage.setItem("match", '{"seed":1,"cipher":{"values":[7,4,2,8,3,1,6,9,5,8,2,3,6,9,5,7,1,4,2,8,7,9,3,1,6,4,5]},"clues":{"you":[{"sign":7,"value":9},{"sign":15,"value":7},{"sign":26,"value":5}],"okoro":[{"sign":0,"value":7},{"sign":16,"value":1},{"sign":21,"value":9}],"vance":[{"sign":3,"value":8},{"sign":14,"value":5},{"sign":20,"value":7}]},"hands":{"you":[4,8,13,15,17,26],"okoro":[5,6,9,10,14,24],"vance":[0,2,12,19,20,25]},"wagers":[],"rounds":[],"deal":1,"leader":"okoro","phase":"translating"}'); location.reload()

1. You hold Rake, Tree, Wave, Jar, Dart and Reed. Each card's **label** gives the least and the most that it could be worth, and "?" means anything from 1 to 9. Rake's says "1–8". Click Rake to have it translated, and its label changes to its value, 3.
2. Click 2, to wager that you'll win two of the four rounds.
3. Play these cards by clicking them, and click "Next round" between them.

   | Play | The verdict |
   |-|-|
   | Rake | Bolt and Moon tie for highest! Okoro and Vance each win. |
   | Tree | Eye and Crown tie for highest! Okoro and Vance each win. |
   | Wave | Wave is highest. You win the round. |
   | Reed | Reed is highest. You win the round. |

4. Click "Score the deal". You won the two rounds that you wagered, so you have 12 points. Okoro has 5, and Vance has 12.

## The rules

A **clue** is the value of one sign, which a scholar knows in private. Each scholar starts with a clue in each script. A match has four deals, of 4, 5, 6 and 7 rounds, and each hand has two more cards than will be played. A deal has four steps.

1. **Translate** a card of your hand that you have no clue for, which gives you that clue. If you've already deduced its value, the card says that this would teach nothing, but you can still choose it.
2. **Wager** on how many rounds you'll win, from none to all of them.
3. **Play** any card in each round. The highest wins, and its owner **leads** the next round, by playing first. Cards that tie for highest are all announced and all win, and whoever played the first of them leads.
4. **Score** a point for each win, plus 10 for an exact wager or 3 for one that's off by one.

You see just the cards that are played before yours. A rival chooses before any card of the round is shown, and knows only its own hand, clues and wager, and the completed rounds.

### Your notebook

The notebook states only what follows from your clues and the completed rounds. A sign is **deciphered** once it has just one possible value, and until then it's **open**.

In the notebook's **chart**, each sign has a **thread**, with a **bead** at each value that isn't ruled out. The sign hangs midway between its lowest bead and its highest. It's a solid tile if it's deciphered, and round if it's open. An arrow runs from a winner to a sign that it beat, and an arch joins signs that tied. An old line stays only until the threads alone show the same thing.

Point at a sign, or tap it in the chart, to see its **entry**, which lists the signs that are known to be higher, equal and lower. In a narrow window the entry lies over the foot of the chart, or just above the sign that you're pointing at if it would hide it. A tap or click on an entry changes nothing.

### Your hand

On your turn, a word under each card says what the notebook can promise. A card that's marked "wins" will win the round, and one that's marked "loses" won't. "Top so far" means that no face-up card is higher, and "unsure" promises nothing.

Your hand runs from lowest on the left to highest on the right, as far as your notebook knows. Each card lies at the middle of its label's range, as its sign does in the chart. So "1–8" lies between a 4 and a 5, and may really be higher or lower than either. Cards that come out level go Wedge, Tide, Star, and within a script in the deck's fixed order, which says nothing of their values. The hand never goes by the cards' true worth, since a "?" between a 3 and a 5 would then give its value away.

Where a phone shows two rows, the order runs along the top one and then the bottom one. Tab and a screen reader follow it. A card that changes place slides there, unless you've asked your browser for less motion.

### Guesses

You can pencil in a **guess** for any open sign, change it or rub it out. Click or tap the sign in the chart, and then choose one of its beads, choose one of the numbered buttons that open, or type a value. A bead that lies under the sign itself is left to the buttons. With a keyboard, go to the sign and type the value, or press Delete to rub it out. Or press Enter, Tab to a value, and Escape to go back.

- A guess has to be one of the sign's beads. A script has each value once, so guessing it again there rubs out the earlier guess.
- A guess that a translation or a round rules out is rubbed out. So is one whose sign is deciphered at that value, and then you're told that you were right.
- Two guesses **clash** if they go against a comparison that the notebook states between their signs. Both are kept and marked, and the page gives the comparison.
- A guess is never knowledge. The notebook, the order of your hand, the words under the cards and the rivals all ignore it.
- In the chart, a guessed sign is a dashed square that hangs where it did, with a tag such as "5?" on its thread. In a clash, the tag is red and says "5?!".

### The ending

After the last deal, each scholar seals a **reading**, which is their deciphered signs, clues included, and their guesses. Each right sign earns 2 points, each wrong one costs 1, and a blank earns nothing. You can seal yours with blanks or clashes, and after that you can't guess. A rival guesses where it reckons that its chance is better than one in three. The most points wins the match, and equal totals share it.

Only once you've sealed does the page show the cipher, as an inscription on a stone, and the rivals' readings. For each reading, the stone gilds the deciphered signs and marks the guesses beside the signs. A right guess has a tick, and a wrong guess of 4 has a tag that says "not 4".

### Saving and starting again

The match is kept in the browser from the moment it's dealt, so a reload doesn't lose it, and every tab shows the same one. If another tab has moved on unnoticed, a click only brings this one up to date. From your first move until the inscription, "New match" asks before it abandons anything. If another tab moves while it's asking, a yes does nothing. For all of this, a guess counts as a move, even if it's then rubbed out.

A match that was finished before the game had readings keeps its totals and its winner, and has none. One that was unfinished goes on with no guesses, and ends with a reading.

### A second tap

For one second after a tap or click, another within 10 pixels of it does nothing if a different control has come under that spot. A dialog's backdrop is a control too. A press elsewhere, one on the same control or on a neighbor that was there already, and any key all count at once. A press that's dropped doesn't start the second again, and using a control elsewhere ends it early.

### High contrast

When the browser forces its colors, in a dark theme or a light one, the chart and the cards keep their own paper, clay and ink. The rest of the page follows the theme.

## Limits

- **The notebook doesn't search.** It misses about one comparison in 200, and now and then a sign that could be deciphered.
- **"Unsure" can appear under a card whose result could be worked out,** partly because the face-up cards are weighed one at a time. A 2 is "unsure" against two Wedge cards that aren't 2s, though they can't both be 1s.
- **In a short, wide window you may have to scroll to an entry,** since it opens below the chart.
- **In a narrow window an entry can flicker under a mouse,** if the page is scrolled to its very end and the browser scrolls as the entry opens.
- **The page can't know what a second tap meant,** so it may drop one that you meant, or act on a late or distant one that you didn't. For the first half second, Stet's own guard also drops a finger's second tap up to about 30 pixels away.
- **A player who cheats isn't stopped.** The cipher is in the saved match, and only a server could hide it. The cipher and the deals also come from one 32-bit seed, which a program could search for from your first hand and clues.
- **A bad save gives a new match, with no notice.** A save is bad if it can't be read, its cipher isn't one-to-one, a clue or a verdict is false, a hand or a wager isn't legal, it has the wrong number of clues, wagers or rounds, its guesses or a reading have a value twice in a script, or it has readings before the end.
- **An edited save can pass that check** though no play could have led to it, as when the leader is changed, two hands are swapped, or an earlier deal has the same card twice. Its guesses and readings aren't checked against the notebooks either. A guess of a ruled-out value shows until the next translation or round, and is left out of the reading.
- **It has been tried only in Chromium,** and Stet's pages are experimental.

## What is proved

`stet prove` shows that these things hold in every match, and for any save that passes the check above. The proofs cover the rules and the functions that work out what to show, but not the page itself.

- **The cipher is sound.** Each script maps one-to-one onto the nine values, no move changes that, and every clue and verdict is true of it.
- **Clues, hands, wagers, wins, the lead, points and winners follow the rules above.** No card is held twice, or held after it's been played in that deal. Each scholar translates and plays only their own cards. Until you play, just the cards ahead of yours are shown, and a card that a rival shows is the one that it plays, whatever you answer.
- **The past stays as it was.** Only translating, wagering and playing add a clue, a wager or a round, and yours records just what you gave it. No move rewrites one, and a match that's over never changes.
- **You always have a move, and each move ends without crashing,** unless memory or stack runs out.
- **Rivals can't peek.** Given the same knowledge, a rival makes the same translation, wager and play, whatever the cipher, the other hands and clues, and your move or guesses may be. Its reading depends only on its clues and the completed rounds.
- **You can't peek either.** Until you seal, the inscription and the rivals' readings are withheld, and the cipher and the rivals' hands and clues reach the page only through your hand and clues, the verdicts, and the rivals' wagers and cards. Their remarks and moods add nothing, and nor does what becomes of your guesses. This covers the questions that the page may ask of a match, and package.stet stops it from asking any other or reading the save. It wouldn't notice a leak through session.stet, which may ask anything, or through a field of the match that was made public.
- **The notebook says nothing false.** Its comparisons, labels, entries and deciphered signs are true under every cipher that fits your clues and the rounds, and it never rules out a value that such a cipher gives. The chart's threads and lines are true too, and show every verdict with no needless old line. The word under a card is never wrong.
- **Your hand is in order.** Laying it out loses, adds and repeats no card, and goes by the middle of each label's range and then by script. No two cards lie in an order that their labels show to be wrong.
- **Guesses are allowed, rubbed out and found to clash just as the rules say,** and change nothing else in the match. Two that could both be right never clash.
- **Readings are scored as the rules say.** When it's sealed, a reading has all of its scholar's deciphered signs, which are right, and no value that's ruled out or is used twice in a script. Yours has your guesses too, and nothing else.

## What is only tested

`stet test` runs the tests, some of them in Chromium. `stet test --scripts` also runs the script in test/, which needs Python 3.10 or later. The files that are named below are in site/src.

- **The page does what you chose, and shows the right things.** That covers the facts that it gives the proved functions, and how it draws, counts and words their answers. Each part is read back in two to twelve random matches (read_back.tests), and in the sample match against answers that were worked out by hand. The sample match is the one that seed 1 deals, and opening.tests gives its cipher. The example above is a test too (readme.tests).
- **The notebook says enough,** which matters because a silent one would pass the proofs. It keeps every clue and verdict. For the cards in your hand, over 80 matches, it misses 296 of the 61,428 comparisons that an exact search finds, and 71 of the 38,971 values that could be ruled out. The test fails if it misses more (notebook.tests).
- **The page shows no secret.** After each move of three matches, its words are the same when the cipher and the rivals' hands and clues are drawn afresh. Six attributes, for classes, styles and shapes, are compared at three points of another match, so a leak in any other would get past (secrets.tests).
- **The shuffles are fair, and the rivals play sensibly.** Over 100 random matches, their guesses must gain each of them at least 2 points a match, and they gain about 5 (game.tests, rival.tests).
- **Cards whose labels overlap keep to any order that the notebook knows** (hand_layout.tests), and each slide starts where its card lay (hand_slides.tests). The motion itself, and that asking for less stops it, were only checked by hand.
- **Saving and tabs work as described,** and older saves still open (session.tests, old_saves.tests). The compiler checks that every save goes through one function.
- **A second tap makes no move of its own,** when the controls are each pressed twice at random in four windows (presses.tests).
- **Entries and beads take just the presses that are meant for them,** and at 390 × 844 an entry keeps clear of the sign that a mouse is on (foot.tests, beads.tests).
- **Things fit.** The words under the cards do in 44 windows from 320 × 240 up, in the font Liberation Serif (hand_words.tests). No mark on the stone covers a sign, at three widths (results.tests).
- **Marks stand out about as well in forced colors,** in Chromium's dark and light themes at 1366 × 768 (the script).
- **The keyboard, touch, double clicks and small screens work,** and drawing the page doesn't crash.

## The code

SPEC.md is the owner's short description of the game. The code is all in site/src, where a view's styles are in the .css file of the same name.

| Part | Files |
|-|-|
| The rules | cipher, seats, evidence, deals, scoring, pencil, sealing, game |
| Reasoning | bounds, notebook, sign_facts, value_range, forecast, forecast_proof, findings, clashes, rival |
| State | session, study, focus, presses |
| The table | app, card_table, company, prompt, hand, hand_layout, cards, help |
| The notebook | notebook_page, chart, chart_layout, sign_button, foot, entry, pencil_tray, round_log |
| The ending | last_step, stele, results |
| Words and shapes | signs, wording, remarks, point |
| The tests' helpers | samples, matches, opening, steps, screen, search |

The page uses Stet's look, icons, dialog, tabs and data_table. It leaves out tooltips, toasts and menus, which would cover the chart or the cards that they describe. It leaves out zoomable, since the chart turns sideways to fit a phone, and sortable, since the hand sorts itself. It leaves out shortcuts, since Tab and Enter play the whole game, and a number key only means something on the sign that has the focus.
