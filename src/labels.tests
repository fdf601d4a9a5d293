test "a number is skipped if someone has it in their own name" {
  expect numbered(["Bo (2)", "Bo", "BO", "Cy", "bo"]) == ["Bo (2)", "Bo", "BO (3)", "Cy", "bo (4)"]
}

test "spaces and characters that aren't drawn don't make a different name, but accents do" {
  twin = each("Jo  Ann", "Jo\u{a0}Ann", "Jo Ann\u{200b}", "\u{3164}jo ann")
  expect numbered(["Jo Ann", twin])[1] == "{twin} (2)"
  expect numbered(["Zoe", "Zoë", "Zoe\u{308}"]) == ["Zoe", "Zoë", "Zoe\u{308} (2)"]
}
