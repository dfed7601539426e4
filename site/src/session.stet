// The match that's being played, which is kept in the browser, and the player's notebook on it.
import storage
import ./cipher { Sign }
import ./game { Game }
import ./notebook { Notebook }
import ./readings { is_deciphered, possible_by_sign }

var first_game = random_game()
live saved = storage.slot("match", @first_game)

pub live current = @saved.value
pub live evidence = @current.your_evidence()
pub live notes = Notebook(@evidence)

pub live possible = possible_by_sign(@notes)
pub live deciphered_count = @possible.count(values => is_deciphered(values))

pub live face_up = @current.face_up_cards()

fn random_game() -> Game { Game(u32(Random.below(1 << 32))) }

pub fn translate(sign: Sign) { @saved.change(it => it.translate(sign)) }
pub fn wager(wins: Size) { @saved.change(it => it.wager(wins)) }
pub fn play(sign: Sign) { @saved.change(it => it.play(sign)) }
pub fn gather() { @saved.change(it => it.gather()) }
pub fn close_deal() { @saved.change(it => it.close_deal()) }
pub fn start_over() { @saved.set(random_game()) }
