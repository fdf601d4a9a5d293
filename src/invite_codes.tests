test "codes don't repeat, and any of 31 symbols may be at each of their eight places" {
  codes = List.filled_by(2000, _ => key(random_code()))
  expect Set.of(codes).size == 2000 and codes.all(code => code.size == 8)
  for place in 0..8 { expect Set.of(codes.map(code => code[place])).size == 31 }
}
