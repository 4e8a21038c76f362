import ./same_text { tidied }

pub fn known() -> Numbers {
  var numbers = Numbers.new()
  numbers.add(1, 2)
  numbers.add(2, 3)
  numbers.add(3, 30)
  numbers
}

table Token | text: Str {
  first     | "#1"
  second    | "#2"
  third     | "#3"
  unknown   | "#9"
  mark      | "old no. 1"
  hash      | "#"
  word      | "é"
  space     | " "
  newline   | "\n"
  crlf      | "\r\n"
  form_feed | "\u{c}"
  backtick  | "`"
}

type Old = Int where 1 <= it <= 3

test "whatever the command wrote is recognized" (tokens: List<Token>, olds: List<Old>) {
  original = Prose.of_body(tokens.map(token => token.text).join(""))
  numbers = known().only(olds.map(number => Number(number)))
  written = original.rewritten(Wording { numbers })
  for stored in [written, tidied(written), tidied(written).replace("\n", "\r\n")] {
    found = written_with(original, stored, known())
    expect found is some(then) and original.unresolved(then) == original.unresolved(numbers)
  }
}
