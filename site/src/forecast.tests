import ./evidence { Evidence }
import ./samples { clue, star, tide, wedge }

test "a card is forecast against the face-up cards" {
  known: List<Sign> = [wedge(9), wedge(6), tide(6), star(2)]
  notebook = Notebook(Evidence { clues: known.map(clue) })
  expect forecast(notebook, wedge(6), [tide(6), star(2)]) == :wins
  expect forecast(notebook, wedge(6), [star(2)]) == :holds
  expect forecast(notebook, wedge(6), [star(2), star(1)]) == :unsure
  expect forecast(notebook, wedge(6), []) == :unsure
  expect forecast(notebook, star(2), [star(1), tide(6)]) == :loses
  expect forecast(notebook, wedge(9), []) == :wins
}
