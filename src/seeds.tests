// The expected numbers come from Python's hmac module.
test "a hex seed reaches a night only through HMAC-SHA-256" {
  seed = Seed.hex("0123456789abcdef0123456789abcdef")
  expect seed.for_night(1) == 0x6ebd1c2b4096df2a
  expect seed.for_night(2) == 0x346d257739e347bd
  expect seed.for_night(100) == 0x76d418d1c17ac991
}

test "a seed is shown in the form that it's read in" (seed: Seed) {
  shown = match seed {
    :number(number) => "{number}"
    :hex(digits) => "\"{digits}\""
  }

  expect json.encode(seed) == shown and json.decode<Seed>(shown) == seed
}
