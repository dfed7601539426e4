import json
import ./cipher { all_values, deck }
import ./matches { game_at, guessing_match, random_match, step }
import ./notebook { Notebook }

test "a match is 22 rounds, in which each scholar plays different cards from their own hand" {
  seed = u32(each(0..4))
  game = game_at(seed, 4, :revealed)
  expect game.rounds.size == 22 and game.inscription() == Game(seed).cipher

  for seat in Seat.all {
    expect Set.of(game.clues.at(seat).map(clue => clue.sign)).size == 7
    for deal in 1..=deal_count {
      rounds = game.rounds[rounds_before(deal)..][..rounds_in(deal)]
      cards = rounds.map(round => round.cards.at(seat))
      expect deal_hands(seed, deal).at(seat).count(sign => not cards.has(sign)) == 2
    }
  }
}

// The cipher, the clues and the hands all come from one seed. Each limit is over four standard
// deviations from the average.
test "the first deal favors no scholar, sign or value, and each scholar's clues are their own" {
  games = List.filled_by(900, seed => Game(u32(seed)))
  for seat in Seat.all {
    held = games.flat_map(game => game.hands.at(seat))
    for sign in deck { expect 145 <= held.count(card => card == sign) <= 255 }

    worths = games.flat_map(game => game.hands.at(seat).map(card => game.cipher.value(card)))
    told = games.flat_map(game => game.clues.at(seat).map(clue => clue.value))
    for value in all_values {
      expect 510 <= worths.count(worth => worth == value) <= 690
      expect 230 <= told.count(worth => worth == value) <= 370
    }

    // One clue in nine is also the next scholar's, by chance.
    shared =
      games.sum(game => game.clues.at(seat).count(clue => game.clues.at(seat.next).has(clue)))
    expect 230 <= shared <= 370
  }
}

test "the notebook keeps every clue and every verdict of a match" {
  evidence = game_at(u32(each(0..4)), 4, :scored).your_evidence()
  notebook = Notebook(evidence)
  expect evidence.clues.all(clue => notebook.possible_values(clue.sign) == [clue.value])
  for round in evidence.rounds {
    winner = round.cards.at(round.next_leader(:you))
    for seat in Seat.all {
      stated = notebook.compare(winner, round.cards.at(seat))
      expect stated == if round.is_highest.at(seat) { :equal } else { :higher }
    }
  }
}

test "the cards that the rivals show are the ones they play, whatever the player answers" {
  var game = game_at(1, 1, :playing)
  shown = (game.face_up(:okoro), game.face_up(:vance))
  game.play(game.your_hand()[each(0..6)])
  expect shown == (some(game.rounds[0].cards.okoro), some(game.rounds[0].cards.vance))
}

test "in every round of a match, whoever leads, the cards that are shown stay on the table" {
  var game = Game(u32(each(1, 2))), leaders = Set<Seat>()
  while game.phase != :revealed {
    was_playing = game.phase == :playing
    shown = Seat.all.map(seat => game.face_up(seat))
    step(edit game)
    if not was_playing { continue }
    leaders.add(game.leader)
    for seat in Seat.all {
      expect shown[Int(seat)] is none or shown[Int(seat)] == game.face_up(seat)
    }
  }

  expect leaders.size == 3
}

test "only the cards that come before the player's are face up" {
  game = game_at(1, 1, :playing)
  shown = Seat.all.map(leader => {
    Seat.all.filter(seat => Game { ..game, leader }.face_up(seat) is not none)
  })

  expect shown == [[], [:okoro, :vance], [:vance]]
}

test "a move that's out of turn, or isn't allowed, changes nothing" {
  before = game_at(1, 1, each(Phase.translating, Phase.wagering, Phase.playing))
  var game = copy before
  game.gather()
  game.close_deal()
  game.seal()
  game.wager(5)
  for sign in deck.filter(sign => not before.your_hand().has(sign)) {
    game.translate(sign)
    game.play(sign)
  }

  expect game == before
}

test "a saved match reads back, unless it has been changed to break a rule" {
  game = game_at(1, 1, :judged)
  saved = json.encode(game)
  expect json.try_decode<Game>(saved) == game

  (honest, forged) = each(
    (`"values":[7,4,`, `"values":[4,4,`),
    (`"value":9`, `"value":8`),
    (`"you":false`, `"you":true`),
    (`"judged"`, `"revealed"`),
  )
  expect json.try_decode<Game>(saved.replace(honest, forged)) is none
}

test "a saved match is refused if its hands, wagers or clues couldn't have come about" {
  // The player has played Rake, which is sign 4, and Okoro has played Bolt, which is 6.
  saved = json.encode(game_at(1, 1, :judged))
  (honest, forged) = each(
    (`"okoro":[5,9,10,14,24]`, `"okoro":[]`),
    (`"you":[8,13,15,17,26]`, `"you":[5,9,10,14,24]`),
    (`"you":[8,`, `"you":[`),
    (`"you":[8,`, `"you":[1,8,`),
    (`"you":[8,`, `"you":[13,`),
    (`"you":[8,`, `"you":[4,`),
    (`"you":[8,`, `"you":[6,`),
    (`"wagers":[{"you":2`, `"wagers":[{"you":99`),
    (`"vance":2}]`, `"vance":5}]`),
    (`"okoro":[{"sign":0,"value":7},`, `"okoro":[`),
    (`"okoro":[{`, `"okoro":[{"sign":1,"value":4},{`),
  )
  expect json.try_decode<Game>(saved.replace(honest, forged)) is none
}

test "a match that's saved after any move reads back" {
  var game = Game(u32(each(2, 3)))
  while game.phase != :revealed {
    step(edit game)
    expect json.try_decode<Game>(json.encode(game)) == game
  }
}

const first_version: Str = embed "golden/first_version.json"

test "a match that the page's first version saved still loads, as the same match" {
  expect json.try_decode<Game>(first_version) == game_at(1, 2, :judged)
}

test "after a tie, the lead goes to the winner who played first" {
  // Okoro and Vance tie in this round.
  leader = each(Seat.okoro, Seat.vance)
  var game = Game { ..game_at(1, 1, :judged), leader }
  game.gather()
  expect game.leader == leader
}

test "a match is under way from its first guess, even once that's rubbed out" {
  var game = Game(1)
  game.rub_out(0)
  expect not game.is_under_way()
  game.guess(0, 4)
  expect game.is_under_way()
  game.rub_out(0)
  expect game.is_under_way()
}

test "scholars with equal scores share first place" {
  expect game_at(1, 1, :scored).front_runners() == [:you, :vance]
}

test "guessing changes no clue, wager, round, card or rival's reading" {
  seed = u32(each(0..2))
  guessed = guessing_match(seed)
  expect guessed.any(game => deck.count(sign => game.pencil.guess_at(sign) is not none) > 10)
  plain = random_match(seed)
  expect guessed.size == plain.size
  for move, game in guessed {
    expect Game { ..game, pencil: Pencil(), readings: plain[move].readings } == plain[move]
    expect seats.rivals.all(seat => game.reading_of(seat) == plain[move].reading_of(seat))
  }
}

test "over 100 matches, each rival's guesses gain it at least 2 points a match" {
  set_time_limit(240s)
  endings = List.filled_by(100, seed => random_match(u32(seed)).last() else panic("a match ends"))
  for seat in seats.rivals {
    gain = endings.sum(game => {
      reading = game.reading_of(seat) else panic("the readings are sealed")
      deck.sum(sign => match reading.mark(sign) {
        :guessed(value) => if value == game.cipher.value(sign) { 2 } else { -1 }
        else => 0
      })
    })

    expect gain >= 2 * 100
  }
}

test "the readings can change who wins a match" {
  expect List
    .filled_by(8, seed => guessing_match(u32(seed)).reversed())
    .any(states => states[0].front_runners() != states[1].front_runners())
}

test "a saved match is refused if it has readings too soon, or a value twice in a script" {
  saved = json.encode(game_at(1, 4, :revealed))
  (honest, forged) = each(
    (`"revealed"`, `"reading"`),
    (`"marks":["blank"`, `"marks":[{"guessed":2}`),
    (`"guesses":[null,null`, `"guesses":[5,5`),
  )
  expect json.try_decode<Game>(saved.replace(honest, forged)) is none
}
