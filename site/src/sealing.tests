import ./evidence { Evidence }
import ./samples { clue, played, star, tide, wedge }

test "a reading has the clues, what's deduced and the guesses, and scores 2, -1 or nothing" {
  rounds = [played(wedge(6), tide(6), star(1))]
  notebook = Notebook(Evidence { clues: [clue(wedge(6))], rounds })
  var pencil = Pencil()
  pencil.guess(notebook, star(1), 1)
  pencil.guess(notebook, star(2), 3)
  pencil.guess(notebook, star(3), 2)

  reading = Reading(notebook, pencil)
  expect [wedge(6), tide(6), star(2), star(4)].map(sign => reading.mark(sign))
    == [:deciphered(6), :deciphered(6), :guessed(3), :blank]
  expect (reading.deciphered_count(), reading.guessed_count(), reading.blank_count()) == (2, 3, 22)

  cipher = Cipher.in_order()
  expect (reading.right_count(cipher), reading.wrong_count(cipher), reading.points(cipher))
    == (3, 2, 4)
}

test "a guess that's ruled out, as in an edited save, isn't part of a reading" {
  var pencil = Pencil()
  pencil.guess(Notebook(Evidence {}), wedge(1), 6)
  expect Reading(Notebook(Evidence { clues: [clue(wedge(6))] }), pencil).mark(wedge(1)) == :blank
}
