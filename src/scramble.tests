import ./plain_scramble

test "the calls that it returns are the ones that it made" (seed: u64) {
  var rng = random.new(seed), current = Volume.new()
  made = scramble(edit current, 40, edit rng)
  expect made.size == 40 and calls.run_all(Volume.new(), made) == current
}

test "it makes every kind of call" {
  var rng = random.new(1), current = Volume.new()
  made = scramble(edit current, 200, edit rng)
  expect Verb.all.all(verb => made.any(call => call.verb() == verb))
}

test "it makes the same calls as the plain way" (seed: u64) {
  var rng = random.new(seed), current = Volume.new()
  var plain_rng = random.new(seed), plain = Volume.new()
  expect scramble(edit current, 60, edit rng)
    == plain_scramble.scramble(edit plain, 60, edit plain_rng)
  expect current == plain and rng.next() == plain_rng.next()
}
