// Each new number is also an old one, so rewriting a mention twice would show.
fn circle() -> Numbers {
  var numbers = Numbers.new()
  numbers.add(1, 2)
  numbers.add(2, 3)
  numbers.add(3, 1)
  numbers
}

test "a mention is rewritten once" {
  expect Prose.of_body("#1, #2 and #3; #1 again").rewritten(circle()) == "#2, #3 and #1; #2 again"
}

test "a mention with no known target is marked and listed" {
  prose = Prose.of_body("é #12 #1 #99999999999999999999")
  expect prose.rewritten(circle()) == "é old no. 12 #2 old no. 99999999999999999999"
  expect prose.unresolved(circle()) == ["12", "99999999999999999999"]
}

test "a text with no # is left alone" (text: Text) {
  plain = text.replace("#", "")
  expect Prose.of_body(plain).rewritten(circle()) == plain
}

table Token | text: Str {
  known     | "#1"
  unknown   | "#7"
  word      | "é"
  letter    | "a"
  space     | " "
  indent    | "    "
  newline   | "\n"
  backtick  | "`"
  fence     | "```"
  backslash | "\\"
  marker    | "> - "
  italics   | "_"
  address   | "://"
  open_tag  | "<code>"
  close_tag | "</code>"
  open_pre  | "<pre>"
  close_pre | "</pre>"
  comment   | "<!--"
  label     | "[x]: "
  link      | "]("
  closer    | ")"
  caption   | "<a title=\""
  tag_end   | "\">"
  sign      | "@"
  scheme    | "https"
  link_to   | "https://old.example/tickets/1"
  href      | "<a href=\""
}

test "a text with no mention is left alone" (tokens: List<Token>) {
  plain = tokens.map(token => token.text).join("").replace("#", "")
  expect Prose.of_body(plain).rewritten(circle()) == plain
  expect Prose.of_title(plain).rewritten(circle()) == plain
}

fn mentions_in(text: Str) -> List<Found> {
  mentions.in_body(text).filter(each => each.kind is :mention)
}

// This reads the result as the new tracker would, without looking at how it was made.
test "no old number is left where it would link to a new ticket" (tokens: List<Token>) {
  prose = Prose.of_body(tokens.map(token => token.text).join(""))
  moved = prose.rewritten(circle())
  expect mentions_in(moved).all(span => moved[span.start..span.end] == "2")
  expect mentions_in(prose.draft()).is_empty()
}
