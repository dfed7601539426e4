# Tricks in Three Scripts

A trick-taking game with a deck that nobody can read. Its 27 cards are the values 1 to 9 in three invented scripts, and the page announces only which card was highest. You play four deals against two rivals, while your notebook draws the order as it becomes known. At the end, the whole inscription is revealed.

It's a web page of HTML and SVG, written in Stet. Stet's pages are experimental, and this one has been tried only in Chromium.

    stet run --watch    # serves it at http://127.0.0.1:8080 (needs Node 22.15 or later)
    stet test           # runs the tests, some of them in Chromium
    stet prove          # proves the claims

## How to play

Each scholar arrives knowing one sign of each script. Then, in each deal:

1. **Translate** one card of your hand, in secret.
2. **Wager** on how many rounds you'll win. The deals have 4, 5, 6 and 7 rounds, and you hold two more cards than you'll play.
3. **Play** any card each round. The winner leads the next.
4. **Score** a point for each win, plus 10 for an exact wager or 3 for one that's off by one.

Point at a sign, or tap it in the notebook, to see what's known to be above and below it. The match is kept in the browser, so a reload doesn't lose it.

Two things that the brief left open were decided like this:

- **Ties.** Cards that tie for highest are all announced, and each scores a win. The one that was played first leads next.
- **What rivals see.** The brief gives them only completed rounds, so they choose before any card of a round is shown. They do know their own hand and wager. You see the cards that are played before yours.

## The rules that it keeps

These are proved, for every call that returns. That no call panics or runs forever is only tested.

- **Each script maps one-to-one onto the same nine values, for the whole match.** No move changes that key, and every clue and every verdict is true of it. A card is called highest just when no other in its round is worth more. (cipher.stet, evidence.stet, game.stet)
- **The notebook states only what follows from your clues and the completed rounds.** Each comparison that it makes is true under every key that fits that evidence, and it never rules out a value that such a key gives. (notebook.stet, bounds.stet)
- **The word under a card is as sure as the notebook.** "Loses" means that a face-up card is higher. "Top so far" means that none is, and "wins" also means that both are face up or that yours is a 9. (forecast.stet)
- **Rivals can't peek.** Given the same hand, clues, wager and completed rounds, a rival makes the same translation, wager and play, whatever the key, the other hands, the other clues and your move may be. (game.stet)
- **The inscription is given out only after the last round.** (game.stet)

These are only tested:

- That the notebook says enough, since a silent one would pass the proof. The tests check that it keeps every clue and verdict of whole matches, and that it matches an exhaustive search on four signs. It can miss a deduction that would take a long search.
- Shuffling, dealing, who leads, scoring, how well the rivals play, and that the card a rival shows is the one it plays.
- All that the page draws, including the chart's beads and lines, and the code that passes the notebook's answers to it. The page tests read those back from one known match.
- Saving, two tabs, damaged saves, the keyboard, double clicks and small screens.

The saved match has the key in it, so you could cheat with the browser's developer tools.

## The code

It's all in site/src. A view's styles are in the .css file of the same name.

| Part | Files |
|-|-|
| The rules | cipher, seats, evidence, deals, scoring, game |
| Reasoning | bounds, notebook, forecast, findings, rival |
| State | session, study |
| The table | app, card_table, company, prompt, hand, cards, help |
| The notebook | notebook_page, chart, chart_layout, entry, round_log |
| The ending | stele, results |
| Words and shapes | signs, wording, remarks |

It uses Stet's look, icons, dialog, tabs and data_table. It leaves tooltips and toasts, which would cover the chart or the cards that they describe; zoomable, since the chart turns sideways to fit a phone; and shortcuts, since Tab and Enter play the whole game, and number keys would be mistaken for values.
