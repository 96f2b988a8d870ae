fn in_each_way(text: Str) -> List<Text> { [for_print(text), single_spaced(text), wording(text)] }

test "every way collapses plain spaces, tabs and line ends" {
  expect in_each_way(" in \t\n May ") == ["in May", "in May", "in May"]
}

test "only what's printed keeps a no-break space" {
  expect in_each_way("in\u{a0}May") == ["in\u{a0}May", "in May", "in May"]
}

test "only the wording drops a zero-width space at a word's end" {
  expect in_each_way("in\u{200b} May") == ["in\u{200b} May", "in\u{200b} May", "in May"]
}

test "no way drops a zero-width space inside a word" {
  expect in_each_way("in\u{200b}May").all(text => text == "in\u{200b}May")
}
