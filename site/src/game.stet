// A whole match. Only this file holds the cipher and the rivals' hands and clues.
// A move that's out of turn changes nothing. A click that comes twice may land on the next move's
// control, which is in turn, so it's presses.stet that drops those.
import json { Json }
import random { Rng }
import ./cipher { Cipher, Script, Sign, Value, deck_size, script_of, script_size }
import ./deals {
  Deal, after_playing, deal_count, deal_hands, has_no_repeats, rounds_before, rounds_in,
  spare_cards, times_among, times_held,
}
import ./evidence { Clue, Evidence, Round, judge }
import ./notebook { Notebook }
import ./pencil { Pencil }
import ./rival { Outlook }
import ./scoring { points }
import ./sealing { Reading }
import ./seats { BySeat, Seat, by_seat }

// A deal goes through these in order, and between playing and judged once for each round. Only
// the last deal goes on to the last two.
pub type Phase = translating | wagering | playing | judged | scored | reading | revealed

pub type Game {
  seed: u32,
  cipher: Cipher,
  clues: BySeat<List<Clue>>,
  hands: BySeat<List<Sign>>,
  wagers: List<BySeat<Size>>,
  pub readonly rounds: List<Round>,
  pub readonly deal: Deal,
  pub readonly leader: Seat,
  pub readonly phase: Phase,
  pub readonly pencil: Pencil = Pencil(),
  // These are none until they're sealed, and in a match that ended before there were readings.
  readings: BySeat<Reading>? = none,
}
  // Every clue and every verdict of the match is true of its one cipher.
  claim every seat in Seat.all {
    every clue in @clues.at(seat) { clue.fits(@cipher) }
  }
  claim every round in @rounds { round.fits(@cipher) }
  // The wagers and the rounds are as many as the phase says.
  claim @wagers.size == if @phase is :translating | :wagering { @deal - 1 } else { @deal }
  claim can_have_played(@phase, @rounds.size - rounds_before(@deal), rounds_in(@deal))
  claim if @phase is :reading | :revealed { @deal == deal_count }
  claim if @readings is not none { @phase == :revealed }
  // A scholar has a clue for each script and each deal, which always leaves a card to translate.
  claim every seat in Seat.all {
    @clues.at(seat).size == Script.all.size + if @phase == :translating { @deal - 1 } else { @deal }
  }
  // A hand has a card for each round that's left, and the spare ones.
  claim every seat in Seat.all {
    @hands.at(seat).size + @rounds.size == rounds_before(@deal) + rounds_in(@deal) + spare_cards
  }
  // The deck has one of each card. So none is held twice, or held once it's been played.
  claim every sign in 0..deck_size {
    times_held(@hands, sign) + times_played(@rounds[rounds_before(@deal)..], sign) <= 1
  }
  // Nobody wagers on more rounds than a deal has.
  claim every index, placed in @wagers {
    every seat in Seat.all { placed.at(seat) <= rounds_in(index + 1) }
  }
  // No move, even one that's added later, changes the cipher or rewrites what has happened.
  claim every method {
    @cipher == old @cipher
      and @rounds.starts_with(old @rounds)
      and @wagers.starts_with(old @wagers)
      and every seat: Seat { @clues.at(seat).starts_with(old @clues.at(seat)) }
  }
  // No move leaves a guess that the notebook has ruled out, or one for a deciphered sign.
  claim every method {
    if (old @pencil).keeps_to(Notebook(Evidence { clues: old @clues.you, rounds: old @rounds })) {
      @pencil.keeps_to(Notebook(Evidence { clues: @clues.you, rounds: @rounds }))
    }
  }
  // A match that's over stays as it ended.
  claim every method {
    if old @phase == :revealed { self == old self }
  }

pub Game is Json

fn can_have_played(phase: Phase, played: Int, in_deal: Int) -> Bool {
  match phase {
    :translating | :wagering => played == 0
    :playing => 0 <= played < in_deal
    :judged => 0 < played <= in_deal
    :scored | :reading | :revealed => played == in_deal
  }
}

fn times_played(rounds: [Round], sign: Sign) -> Int {
  rounds.sum(round => times_among(round.cards, sign))
}

pub fn Game.new(seed: u32) -> Game {
  claim terminates
  claim never panics
  claim result.deal == 1 and result.phase == :translating and result.leader == :okoro
  claim not result.is_under_way()
  claim result.hands == deal_hands(seed, 1)
  claim every sign: Sign { result.pencil.guess_at(sign) is none }
  claim every seat: Seat {
    every index, script in Script.all { script_of(result.clues.at(seat)[index].sign) == script }
  }

  var rng = random.stream(seed, 0)
  secret = Cipher.shuffled(edit rng)
  Game {
    seed,
    cipher: secret,
    clues: by_seat(_ => first_clues(secret, edit rng)),
    hands: deal_hands(seed, 1),
    wagers: [],
    rounds: [],
    deal: 1,
    // The player goes last in the first round, which is the easiest place to learn from.
    leader: Seat.you.next,
    phase: :translating,
  }
}

// A scholar arrives knowing one sign of each script.
fn first_clues(secret: Cipher, edit rng: Rng) -> List<Clue> {
  claim every clue in result { clue.fits(secret) }

  signs = Script.all.map(script => Sign(script.first + rng.below(script_size)))
  signs.map(sign => Clue { sign, value: secret.value(sign) })
}

// ---- Moves ----

// Each scholar privately learns the value of one card in their hand.
pub fn Game.translate(edit self, yours: Sign) {
  claim terminates
  claim never panics
  claim if old @can_translate(yours) {
    every seat: Seat {
      @clues.at(seat) == (old @clues.at(seat)) + [(old self).next_clue(seat, yours)]
    }
  } else {
    identical(self, old self)
  }

  // Nobody is told about a card that they don't hold, or about one that they've been told of.
  claim if old @can_translate(yours) {
    every seat: Seat {
      @clues.at(seat).last() is some(newest)
        and @hands.at(seat).has(newest.sign)
        and every clue in old @clues.at(seat) { clue.sign != newest.sign }
    }
  }

  claim if old @can_translate(yours) {
    @clues.you.last()?.sign == yours
      and @pencil == (old @pencil).settled_by(@your_evidence())
      and identical(self, Game { ..old self, clues: @clues, phase: :wagering, pencil: @pencil })
  }

  if not @can_translate(yours) { return }
  proof has_a_card_to_translate(self, :okoro)
  proof has_a_card_to_translate(self, :vance)
  @clues = by_seat(seat => @clues.at(seat) + [@next_clue(seat, yours)])
  @phase = :wagering
  @pencil = @pencil.settled_by(@your_evidence())
}

pub fn Game.wager(edit self, yours: Size) {
  claim terminates
  claim never panics except ["deep recursion"]
  claim if old @can_wager(yours) {
    every seat: Seat {
      @wagers[@deal - 1].at(seat) == (old self).next_wager(seat, yours)
    }
  } else {
    identical(self, old self)
  }

  claim if old @can_wager(yours) {
    @wager_of(:you, @deal) == yours
      and identical(self, Game { ..old self, wagers: @wagers, phase: :playing })
  }

  if not @can_wager(yours) { return }
  placed = by_seat(seat => @next_wager(seat, yours))
  @wagers.push(placed)
  @phase = :playing
}

pub fn Game.play(edit self, yours: Sign) {
  claim terminates
  claim never panics except ["deep recursion"]
  claim if old @can_play(yours) {
    @rounds == (old @rounds) + [judge(@cipher, by_seat(seat => (old self).next_card(seat, yours)))]
  } else {
    identical(self, old self)
  }

  // The round is a win in this deal, and in no other, for each card that no card beats.
  claim if old @can_play(yours) {
    cards = @rounds[old @rounds.size].cards
    every seat: Seat {
      is_top = every other: Seat {
        @cipher.value(cards.at(other)) <= @cipher.value(cards.at(seat))
      }

      every deal: Deal {
        @wins_of(seat, deal) == (old self).wins_of(seat, deal) + Int(is_top and deal == @deal)
      }
    }
  }

  // A card that has been shown is the card that's played, whatever the player answers.
  claim every seat: Seat {
    if old @can_play(yours) and (old self).face_up(seat) is some(shown) {
      @rounds[old @rounds.size].cards.at(seat) == shown
    }
  }

  // Each scholar plays a card from their own hand, and keeps the rest.
  claim if old @can_play(yours) {
    every seat: Seat {
      card = @rounds[old @rounds.size].cards.at(seat)
      (old @hands.at(seat)).has(card)
        and @hands.at(seat) == (old @hands.at(seat)).filter(held => held != card)
    }
  }

  claim if old @can_play(yours) {
    @rounds[old @rounds.size].cards.you == yours
      and @pencil == (old @pencil).settled_by(@your_evidence())
      and identical(self, Game {
        ..old self,
        hands: @hands,
        rounds: @rounds,
        phase: :judged,
        pencil: @pencil,
      })
  }

  if not @can_play(yours) { return }
  cards = by_seat(seat => @next_card(seat, yours))
  @hands = after_playing(@hands, cards)
  @rounds.push(judge(@cipher, cards))
  @phase = :judged
  @pencil = @pencil.settled_by(@your_evidence())
}

// Clears the table after a round.
pub fn Game.gather(edit self) {
  claim terminates
  claim never panics
  claim if old @phase == :judged {
    phase: Phase = if old @rounds_left() == 0 { :scored } else { :playing }
    identical(self, Game { ..old self, leader: @leader, phase })
  } else {
    identical(self, old self)
  }

  claim if old @phase == :judged {
    @leader == @rounds[@rounds.size - 1].next_leader(old @leader)
  }

  round = @judged_round() else return
  is_last = @rounds_left() == 0
  @leader = round.next_leader(@leader)
  @phase = if is_last { :scored } else { :playing }
}

// Goes on to the next deal, or after the last one, to the reading.
pub fn Game.close_deal(edit self) {
  claim terminates
  claim never panics
  claim if old @phase != :scored {
    identical(self, old self)
  } else if old @deal == deal_count {
    identical(self, Game { ..old self, phase: :reading })
  } else {
    @deal == (old @deal) + 1
      and @hands == deal_hands(@seed, @deal)
      and identical(self, Game { ..old self, deal: @deal, hands: @hands, phase: :translating })
  }

  if @phase != :scored { return }
  if @deal == deal_count {
    @phase = :reading
  } else {
    @deal += 1
    @hands = deal_hands(@seed, @deal)
    @phase = :translating
  }
}

pub fn Game.guess(edit self, sign: Sign, value: Value) {
  claim terminates
  claim never panics
  claim identical(self, Game { ..old self, pencil: @pencil })
  spec beads = Notebook(old @your_evidence()).possible_values(sign)
  claim if old @phase != :revealed and beads.size > 1 and beads.has(value) {
    @pencil.guess_at(sign) == value and every other: Sign {
      was = (old @pencil).guess_at(other)
      is_taken = script_of(other) == script_of(sign) and was == value
      other == sign or @pencil.guess_at(other) == if is_taken { none } else { was }
    }
  } else {
    identical(self, old self)
  }

  if @phase == :revealed { return }
  @pencil.guess(Notebook(@your_evidence()), sign, value)
}

pub fn Game.rub_out(edit self, sign: Sign) {
  claim terminates
  claim never panics
  claim identical(self, Game { ..old self, pencil: @pencil })
  claim every other: Sign {
    is_gone = other == sign and @phase != :revealed
    @pencil.guess_at(other) == if is_gone { none } else { (old @pencil).guess_at(other) }
  }

  if @phase == :revealed { return }
  @pencil.rub_out(sign)
}

// Each scholar seals a reading, and that ends the match.
pub fn Game.seal(edit self) {
  claim terminates
  claim never panics
  claim if old @phase == :reading {
    identical(self, Game { ..old self, phase: :revealed, readings: @readings })
      and every seat: Seat { @reading_of(seat) == (old self).next_reading(seat) }
  } else {
    identical(self, old self)
  }

  // Each reading keeps to its own scholar's notebook, and a deciphered sign never costs a point.
  claim if old @phase == :reading {
    every seat: Seat {
      notebook = Notebook(Evidence { clues: @clues.at(seat), rounds: @rounds })
      @reading_of(seat) is some(reading) and reading.keeps_to(notebook) and every sign: Sign {
        if reading.mark(sign) is :deciphered(value) { value == @cipher.value(sign) }
      }
    }
  }

  // The player stakes just what they've penciled in.
  claim if old @phase == :reading {
    @reading_of(:you) == Reading(Notebook(@your_evidence()), @pencil)
  }

  if @phase != :reading { return }
  @readings = by_seat(seat => @next_reading(seat))
  @phase = :revealed
}

pub fn Game.can_translate(self, sign: Sign) -> Bool {
  @phase == :translating and @hands.you.has(sign) and not @your_evidence().has_clue(sign)
}

fn Game.can_wager(self, wager: Size) -> Bool { @phase == :wagering and wager <= rounds_in(@deal) }

pub fn Game.can_play(self, sign: Sign) -> Bool { @phase == :playing and @hands.you.has(sign) }

// No match, even a saved one, leaves the player with nothing to do.
pub proof fn player_is_never_stuck(game: Game) {
  claim if game.phase == :translating {
    any sign in game.your_hand() { game.can_translate(sign) }
  }

  claim if game.phase == :wagering {
    every wins in 0..=rounds_in(game.deal) { game.can_wager(wins) }
  }

  claim if game.phase == :playing {
    not game.your_hand().is_empty() and every sign in game.your_hand() { game.can_play(sign) }
  }

  if game.phase == :translating { has_a_card_to_translate(game, :you) }
}

proof fn has_a_card_to_translate(game: Game, seat: Seat) {
  require game.phase == :translating
  claim any sign in game.hands.at(seat) {
    every clue in game.clues.at(seat) { clue.sign != sign }
  }

  (hand, known) = (game.hands.at(seat), game.clues.at(seat).map(clue => clue.sign))
  has_no_repeats(game.hands, seat)
  if hand.all(sign => known.has(sign)) { pigeonhole(hand, sign => sign, known) }
}

// ---- The rivals' choices ----

// Take two matches in which a rival has the same hand, clues and wager, and has seen the same
// rounds. The rival does the same in both, however the ciphers, the other hands, the other clues
// and the player's move may differ.
pub proof fn rivals_cannot_peek(
  a: Game,
  b: Game,
  seat: Seat,
  signs: (Sign, Sign),
  wagers: (Size, Size),
) {
  require seat != :you, a.deal == b.deal, a.rounds == b.rounds
  require a.hands.at(seat) == b.hands.at(seat), a.clues.at(seat) == b.clues.at(seat)
  require a.wager_of(seat, a.deal) == b.wager_of(seat, b.deal)

  claim a.next_to_translate(seat, signs.0) == b.next_to_translate(seat, signs.1)
  claim a.next_wager(seat, wagers.0) == b.next_wager(seat, wagers.1)
  claim if a.phase == :playing { a.next_card(seat, signs.0) == b.next_card(seat, signs.1) }
}

// A rival's reading doesn't even depend on its hand or its wagers.
pub proof fn rivals_read_alone(a: Game, b: Game, seat: Seat) {
  require seat != :you, a.rounds == b.rounds, a.clues.at(seat) == b.clues.at(seat)

  claim a.next_reading(seat) == b.next_reading(seat)
}

// Whatever else is penciled in, the notebook is given the same evidence and the same face-up cards,
// and the same moves are allowed. The two proofs above already leave the guesses free to differ.
pub proof fn guesses_are_not_knowledge(game: Game, other_guesses: Pencil, sign: Sign, seat: Seat) {
  spec other = Game { ..game, pencil: other_guesses }
  claim other.your_evidence() == game.your_evidence()
  claim other.face_up(seat) == game.face_up(seat)
  claim other.can_translate(sign) == game.can_translate(sign)
  claim other.can_play(sign) == game.can_play(sign)
}

fn Game.next_to_translate(self, seat: Seat, yours: Sign) -> Sign {
  if seat == :you { yours } else { rival.choose_translation(@outlook(seat)) }
}

fn Game.next_clue(self, seat: Seat, yours: Sign) -> Clue {
  sign = @next_to_translate(seat, yours)
  Clue { sign, value: @cipher.value(sign) }
}

fn Game.next_wager(self, seat: Seat, yours: Size) -> Size {
  if seat == :you { yours } else { rival.choose_wager(@outlook(seat)) }
}

fn Game.next_card(self, seat: Seat, yours: Sign) -> Sign {
  if seat == :you { yours } else { @rival_card(seat) }
}

fn Game.rival_card(self, seat: Seat) -> Sign {
  wager = @wager_of(seat, @deal) else panic("no card is played before the wagers")
  rival.choose_card(@outlook(seat), wager)
}

fn Game.next_reading(self, seat: Seat) -> Reading {
  if seat == :you {
    Reading(Notebook(@your_evidence()), @pencil)
  } else {
    rival.choose_reading(@outlook(seat).evidence)
  }
}

fn Game.outlook(self, seat: Seat) -> Outlook {
  Outlook {
    hand: @hands.at(seat),
    evidence: Evidence { clues: @clues.at(seat), rounds: @rounds },
    wins: @wins_of(seat, @deal),
    rounds_left: @rounds_left(),
  }
}

// ---- What the player may see ----

// Two unfinished matches that differ only in their secrets: the cipher, the rivals' hands and
// clues, and the seed that the later deals come from.
pub spec fn differ_only_in_secrets(a: Game, b: Game) -> Bool {
  a.phase != :revealed
    and (a.phase, a.deal, a.leader) == (b.phase, b.deal, b.leader)
    and a.rounds == b.rounds
    and a.wagers == b.wagers
    and a.hands.you == b.hands.you
    and a.clues.you == b.clues.you
    and a.pencil == b.pencil
}

// Whatever the page asks of two such matches, it gets the same answer, apart from which card a
// rival has chosen to show. A view can't call a new method until package.stet lists it, so give
// it a line here first.
pub proof fn secrets_stay_hidden(a: Game, b: Game, seat: Seat, sign: Sign, deal: Deal) {
  require differ_only_in_secrets(a, b)

  claim a.your_hand() == b.your_hand() and a.your_evidence() == b.your_evidence()
  claim a.can_translate(sign) == b.can_translate(sign) and a.can_play(sign) == b.can_play(sign)
  claim a.judged_round() == b.judged_round() and a.rounds_left() == b.rounds_left()
  claim a.is_under_way() == b.is_under_way()
  claim a.inscription() is none and b.inscription() is none
  claim a.reading_of(seat) is none and b.reading_of(seat) is none
  claim (a.face_up(seat) is none) == (b.face_up(seat) is none)
  claim if a.phase != :playing { a.face_up(seat) == b.face_up(seat) }
  claim if every other: Seat { a.face_up(other) == b.face_up(other) } {
    a.face_up_cards() == b.face_up_cards()
  }

  claim a.wager_of(seat, deal) == b.wager_of(seat, deal)
  claim a.wins_of(seat, deal) == b.wins_of(seat, deal)
  claim if a.wager_of(seat, deal) is not none { a.points_of(seat, deal) == b.points_of(seat, deal) }
  claim a.scored_deals() == b.scored_deals() and a.score_of(seat) == b.score_of(seat)
  claim a.front_runners() == b.front_runners()

  prove every other: Seat { a.score_of(other) == b.score_of(other) }
}

// Only a proof can call this.
pub spec fn Game.secret(self) -> Cipher { @cipher }

pub fn Game.your_hand(self) -> List<Sign> { @hands.you }

pub fn Game.your_evidence(self) -> Evidence {
  claim result.clues == @clues.you and result.rounds == @rounds

  // So the notebook is never misled: whatever follows from this is really true.
  claim result.fits(@cipher)

  Evidence { clues: @clues.you, rounds: @rounds }
}

// Both rivals choose before any card is shown. Those who come before the player then show theirs.
pub fn Game.face_up(self, seat: Seat) -> Sign? {
  claim terminates
  claim never panics except ["deep recursion"]
  spec is_ahead_of_you =
    seat != :you and @leader != :you and (seat == @leader or seat == @leader.next)
  claim match @phase {
    :playing => (result is not none) == is_ahead_of_you
    :judged => result == @rounds[@rounds.size - 1].cards.at(seat)
    else => result is none
  }

  if @judged_round() is some(round) { return round.cards.at(seat) }
  if @phase == :playing and seat.plays_before_you(@leader) { @rival_card(seat) } else { none }
}

pub fn Game.face_up_cards(self) -> List<Sign> {
  claim every sign: Sign {
    result.has(sign) == any seat: Seat { @face_up(seat) == sign }
  }

  claim result.size == Seat.all.count(seat => @face_up(seat) is not none)

  Seat.all.filter_map(seat => @face_up(seat))
}

pub fn Game.judged_round(self) -> Round? {
  if @phase == :judged { @rounds.last() } else { none }
}

// From the player's first move, which may be a guess, until the inscription.
pub fn Game.is_under_way(self) -> Bool {
  has_begun = @deal > 1 or @phase != :translating or @pencil.shows_use()
  has_begun and @phase != :revealed
}

pub fn Game.inscription(self) -> Cipher? {
  claim result == if @phase == :revealed { some(@cipher) } else { none }
  claim if result is not none { @deal == deal_count and @rounds_left() == 0 }

  if @phase == :revealed { @cipher } else { none }
}

pub fn Game.reading_of(self, seat: Seat) -> Reading? {
  claim if result is not none { @phase == :revealed }

  (try @readings).at(seat)
}

pub fn Game.rounds_left(self) -> Size { rounds_before(@deal) + rounds_in(@deal) - @rounds.size }

// ---- The score ----

pub fn Game.wager_of(self, seat: Seat, deal: Deal) -> Size? {
  claim result == if deal <= @wagers.size { some(@wagers[deal - 1].at(seat)) } else { none }

  (try @wagers.get(deal - 1)).at(seat)
}

pub fn Game.wins_of(self, seat: Seat, deal: Deal) -> Size {
  claim result == @rounds_of(deal).count(round => round.is_highest.at(seat))
  claim result <= rounds_in(deal)

  from = min(rounds_before(deal), @rounds.size)
  to = min(from + rounds_in(deal), @rounds.size)
  @rounds[from..to].count(round => round.is_highest.at(seat))
}

spec fn Game.rounds_of(self, deal: Deal) -> [Round] {
  if deal > @deal { return [] }
  if deal == @deal {
    @rounds[rounds_before(deal)..]
  } else {
    @rounds[rounds_before(deal)..rounds_before(deal + 1)]
  }
}

// A deal counts once its last round has been cleared from the table.
spec fn Game.is_scored(self, deal: Deal) -> Bool {
  deal < @deal or (deal == @deal and @phase is :scored | :reading | :revealed)
}

pub fn Game.scored_deals(self) -> List<Deal> {
  claim every index, deal in result { deal == index + 1 }
  claim every deal: Deal { @is_scored(deal) == (deal <= result.size) }

  count = if @phase is :scored | :reading | :revealed { @deal } else { @deal - 1 }
  List.filled_by(count, index => Deal(index + 1))
}

pub fn Game.points_of(self, seat: Seat, deal: Deal) -> Int {
  claim @wager_of(seat, deal) is some(wager) and result == points(wager, @wins_of(seat, deal))

  points(@wager_of(seat, deal) else panic("that deal has no wagers"), @wins_of(seat, deal))
}

spec fn Game.earned(self, seat: Seat, deal: Deal) -> Int {
  if @is_scored(deal) { @points_of(seat, deal) } else { 0 }
}

pub fn Game.score_of(self, seat: Seat) -> Int {
  claim never panics
  claim result
    == @earned(seat, 1)
      + @earned(seat, 2)
      + @earned(seat, 3)
      + @earned(seat, 4)
      + @reading_points(seat)

  @scored_deals().sum(deal => @points_of(seat, deal)) + @reading_points(seat)
}

fn Game.reading_points(self, seat: Seat) -> Int {
  claim result == if @reading_of(seat) is some(reading) { reading.points(@cipher) } else { 0 }

  (@readings else return 0).at(seat).points(@cipher)
}

// Everyone who has the top score.
pub fn Game.front_runners(self) -> List<Seat> {
  claim never panics
  claim every seat: Seat {
    result.has(seat) == every other: Seat { @score_of(other) <= @score_of(seat) }
  }

  claim not result.is_empty() and result.all_distinct(seat => seat)

  Seat.all.filter(seat => Seat.all.all(other => @score_of(other) <= @score_of(seat)))
}
