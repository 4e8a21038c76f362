test "a copy is unedited only if it differs in its line endings, or in the spaces at its ends" {
  expect is_same_text("a\nb c", each("a\nb c", "a\r\nb c", " \ta\nb c\r\n\n"))
  expect not is_same_text(
    "a\nb c",
    each(
      "A\nb c",
      "a b c",
      "ab c",
      "a\n\nb c",
      "a \nb c",
      "a\n b c",
      "a\nb  c",
      "a\nb c.",
      "a\nb",
      "",
    ),
  )
}
