// The match that's being played, which is kept in the browser, and the player's notebook on it.
import storage
import ./cipher { Sign, Value }
import ./clashes { find_clashes }
import ./game { Game }
import ./notebook { Notebook }
import ./sign_facts { is_deciphered, possible_by_sign }

// This is the match that's shown whenever there's no saved one to read.
var spare_game = random_game()
live saved = storage.slot("match", @spare_game)

pub live current = @saved.value
pub live evidence = @current.your_evidence()
pub live notes = Notebook(@evidence)

pub live possible = possible_by_sign(@notes)
pub live deciphered_count = @possible.count(values => is_deciphered(values))

pub live pencil = @current.pencil
pub live clashes = find_clashes(@pencil, @notes)

pub live face_up = @current.face_up_cards()

pub fn is_clashing(sign: Sign) -> Bool { @clashes.any(clash => clash.involves(sign)) }

fn random_game() -> Game { Game(u32(Random.below(1 << 32))) }

// A match is saved as soon as it's dealt. But a save that can't be read may be a newer version's,
// so that stays until the player moves.
task save_spare_game {
  run while @saved.found is none and not @saved.is_unreadable

  save_in_place_of(@current, @current)
}

pub fn translate(sign: Sign) { make_move(game => game.translate(sign)) }
pub fn wager(wins: Size) { make_move(game => game.wager(wins)) }
pub fn play(sign: Sign) { make_move(game => game.play(sign)) }
pub fn guess(sign: Sign, value: Value) { make_move(game => game.guess(sign, value)) }
pub fn rub_out(sign: Sign) { make_move(game => game.rub_out(sign)) }
pub fn gather() { make_move(game => game.gather()) }
pub fn close_deal() { make_move(game => game.close_deal()) }
pub fn seal() { make_move(game => game.seal()) }

// `seen` is the match that the player chose to leave.
pub fn start_over(seen: Game) { save_in_place_of(seen, random_game()) }

fn make_move(move: fn(edit Game)) {
  var next = copy @current
  move(edit next)
  save_in_place_of(@current, next)
}

// Another tab may have played on since this one showed `seen`. Then this one only catches up.
fn save_in_place_of(seen: Game, next: Game) {
  @saved.change(it => if it == seen { it = copy next })

  // The player may have seen the spare one's deck, so it mustn't come back if the save is erased.
  @spare_game = random_game()
}
