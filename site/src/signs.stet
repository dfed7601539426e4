// What each sign looks like, and the nickname that the scholars gave it. Neither hints at a value.
import ./cipher { Sign }

// The strokes are an SVG path in a square of 24 units.
table look(sign: Sign) -> (Str, Str) {
  0  => ("Gate", "M3 5H22 M7 12V22 M17 12V22")
  1  => ("Cross", "M12 3V22 M3 12H22")
  2  => ("Tent", "M4 20L12 3 M20 20L12 3")
  3  => ("Flag", "M6 21V3L20 8L6 13")
  4  => ("Rake", "M3 8H19 M3 18H19 M19 3V23")
  5  => ("Mill", "M5 4L18 16 M19 4L6 16 M3 21H22")
  6  => ("Bolt", "M17 4L6 13H18L7 22")
  7  => ("Bow", "M10 4L21 12L9 21 M3 12H14")
  8  => ("Tree", "M12 21V2 M4 6L12 14 M20 6L12 14")
  9  => ("Eye", "M2 12Q12 1 22 12Q12 23 2 12 M12 11v2")
  10 => ("Shell", "M12 11a2 2 0 0 1 4 0a4.5 4.5 0 0 1-9 0a7 7 0 0 1 14 0a9.5 9.5 0 0 1-18 4")
  11 => ("Fish", "M2 12Q11 0 22 18 M2 12Q11 24 22 6")
  12 => ("Moon", "M18 3a9.5 9.5 0 1 0 0 18a10.5 10.5 0 0 1 0-18")
  13 => ("Wave", "M2 8q3.3-6 6.6 0t6.6 0t6.6 0 M2 17q3.3-6 6.6 0t6.6 0t6.6 0")
  14 => ("Boat", "M2 14Q12 29 22 14Z M12 14V2q6 2 7 7")
  15 => ("Reed", "M12 22V12Q12 1 3 4 M12 16Q13 7 21 9")
  16 => ("Knot", "M4 21C24 8 17 2 12 2S0 8 20 21")
  17 => ("Jar", "M6 3H18 M9 3C11 9 3 9 5 16Q6 21 12 21T19 16C21 9 13 9 15 3")
  18 => ("Kite", "M12 2L19 9L12 22L5 9Z")
  19 => ("Crown", "M2 6L7 19L12 8L17 19L22 6")
  20 => ("Ladle", "M2 4L10 10L11 20L21 19L21 9")
  21 => ("Sail", "M5 3V21H21Z")
  22 => ("Moth", "M3 5V19L21 5V19Z")
  23 => ("Crane", "M3 4L12 12L21 4 M12 12V22")
  24 => ("Throne", "M6 2V13V22 M6 13H18V22")
  25 => ("Twins", "M9 3L4 21 M20 3L15 21")
  26 => ("Dart", "M3 21L20 4 M9 4H20V15")
}

pub fn nickname(sign: Sign) -> Str { look(sign).0 }

// Each stroke is a path of its own, so that each can begin with a wedge.
pub fn strokes(sign: Sign) -> List<Text> {
  look(sign).1.split('M').list()[1..].map(stroke => "M{stroke.trim()}")
}

test "no two signs look alike or share a name" (a: Sign, b: Sign) {
  expect a == b or (nickname(a) != nickname(b) and strokes(a) != strokes(b))
}
