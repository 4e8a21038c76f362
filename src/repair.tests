fn verdict(original: Str, current: Str) -> Verdict<Text> {
  var known = Numbers.new()
  known.add(1, 2)
  known.add(2, 3)
  of_text(Prose.of_body(original), current, known)
}

test "only a draft is repaired" {
  expect verdict("See #1", "See old no. 1") == :set("See #2")
  expect verdict("See\r\n#1\r\n", "See\nold no. 1") == :set("See\r\n#2\r\n")
  expect verdict("See #1", "See #2") == :keep
  expect verdict("See #1", "See old no. 1, urgent") == :conflict
  expect verdict("See #1", "see old no. 1") == :conflict
  expect verdict("See #9", "Edited") == :keep
}

test of_parent {
  none, none => :keep
  none, 4    => :keep
  3, none    => :set(3)
  3, 3       => :keep
  3, 4       => :conflict
}

test "comments are sent from after the last one that has a copy" {
  expect first_to_send([]) == 0
  expect first_to_send([false, false]) == 0
  expect first_to_send([true, false]) == 1
  expect first_to_send([false, true, false]) == 2
}

test "a copy is unedited only if it differs in its line endings, or in the spaces at its ends" {
  expect is_same_text("a\nb c", each("a\nb c", "a\r\nb c", " \ta\nb c\r\n\n"))
  expect not is_same_text(
    "a\nb c",
    each(
      "A\nb c",
      "a b c",
      "ab c",
      "a\n\nb c",
      "a \nb c",
      "a\n b c",
      "a\nb  c",
      "a\nb c.",
      "a\nb",
      "",
    ),
  )
}
