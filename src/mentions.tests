fn mentioned(text: Str) -> Text { find(text).map(span => text[span.start..span.end]).join(" ") }

test "a mention is a # and a number, standing alone" {
  expect mentioned("#1") == "1"
  expect mentioned("See #12, (#3) and #4.") == "12 3 4"
  expect mentioned("#1/#2, #3-#4, _#5_, **#6**, #7's") == "1 2 3 4 5 6 7"
  expect mentioned("见#12。") == "12"
  expect mentioned("#99999999999999999999999") == "99999999999999999999999"
}

test "what only looks like a mention isn't one" {
  text = each("", "#", "# 1", "#0", "#012", "#12ab", "#12_ab", "team/repo#12", "a_#12", "&#12;")
  expect mentioned(text) == ""
}
