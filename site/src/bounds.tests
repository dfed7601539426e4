import ./samples { star, tide, wedge }

test "a circle of links is absurd, unless they all allow a tie" {
  (a, b, c) = (wedge(1), tide(1), star(1))
  expect Bounds {}.contradict([at_least(a, b), at_least(b, c), above(c, a)])
  expect not Bounds {}.contradict([at_least(a, b), at_least(b, c), at_least(c, a)])
}

test "a chain can be nine signs long, but not ten" {
  chain = List.filled_by(9, place => above(place + 1, place))
  expect not Bounds {}.contradict(chain[..8])
  expect Bounds {}.contradict(chain)
}

test "below a 3 there's room for two signs of each script" {
  three = Bounds {}.supposing(star(3), 3)
  two_below = [above(star(3), wedge(1)), above(star(3), wedge(2))]
  expect not three.contradict(two_below + [above(star(3), tide(1))])
  expect three.contradict(two_below + [above(star(3), wedge(3))])
}
