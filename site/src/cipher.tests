import ./samples { shuffled }

test "each script has each value once" (seed: Int, script: Script) {
  cipher = shuffled(seed)
  expect script.signs().map(sign => cipher.value(sign)).sorted() == all_values
  expect script.signs().all(sign => script_of(sign) == script)
}

test "a sign is about as likely to have one value as another" {
  ciphers = List.filled_by(900, seed => shuffled(seed))
  for sign in deck {
    for value in all_values {
      expect 60 <= ciphers.count(cipher => cipher.value(sign) == value) <= 140
    }
  }
}
