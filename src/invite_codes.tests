test "codes don't repeat, and any of 31 symbols may be at each of their twelve places" {
  codes = List.filled_by(2000, _ => key(random_code()))
  expect Set.of(codes).size == 2000 and codes.all(code => code.size == 12)
  for place in 0..12 { expect Set.of(codes.map(code => code[place])).size == 31 }
}

// One account can try 50,000 codes a second, and any game's will do.
test "a stranger would need over ten years to hit one of 10,000 games by trying codes" {
  codes = List.filled_by(2000, _ => key(random_code()))
  var possible = 1.0
  for place in 0..codes[0].size { possible *= F64(Set.of(codes.map(code => code[place])).size) }
  seconds = possible / 10_000.0 / 50_000.0
  expect seconds > 10.0 * 365.0 * 86_400.0
}
