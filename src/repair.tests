fn known() -> Numbers {
  var numbers = Numbers.new()
  numbers.add(1, 2)
  numbers.add(2, 3)
  numbers.add(3, 30)
  numbers
}

fn no_settings() -> Wording { Wording { numbers: known() } }

fn verdict(original: Str, current: Str, marks: Set<Text>? = none) -> Verdict<Text> {
  match of_text(Prose.of_body(original), current, no_settings(), :plain(marks)) {
    :keep => :keep
    :set(rewrite) => :set(rewrite.text)
    :conflict => :conflict
  }
}

test "only what the command wrote is repaired" {
  expect verdict("See #1", "See old no. 1") == :set("See #2")
  expect verdict("See\r\n#1\r\n", "See\nold no. 1") == :set("See\r\n#2\r\n")
  expect verdict("See #1", "See #2") == :keep
  expect verdict("See #1", "See old no. 1, urgent") == :conflict
  expect verdict("See #1", "see old no. 1") == :conflict
  expect verdict("See #9", "Edited") == :keep
}

test "a text is repaired from any earlier numbers, unless a mark has come back" {
  expect verdict("#1 #2 #9", "#2 old no. 2 old no. 9") == :set("#2 #3 old no. 9")
  expect verdict("#1 #2", "#2 old no. 2", Set.of<Text>(["1", "2"])) == :set("#2 #3")
  expect verdict("#1 #2", "#2 old no. 2", Set.of<Text>(["1"])) == :conflict
  expect verdict("#1 #1", each("#2 old no. 1", "old no. 1 #2")) == :conflict
  expect verdict("#1 #2", each("#1 old no. 2", "#22 old no. 2", "#2 oldno.2", "#2")) == :conflict
}

fn marks_in_comment(original: Prose, current: Str, marks: Set<Text>) -> Set<Text>? {
  wording = try comment_wording(original, current, no_settings(), :plain(marks))
  Set.of(original.to_list(wording, no_settings()))
}

test "a comment's marks can't change, except by being brought up to date" {
  original = Prose.of_body("#1 #2 #9")
  marks = Set.of<Text>(["1", "2", "9"])
  expect marks_in_comment(original, "old no. 1 old no. 2 old no. 9", marks) == marks
  expect marks_in_comment(original, "#2 old no. 2 old no. 9", marks) is none
  expect marks_in_comment(original, "#2 #3 old no. 9", marks)?.keys() == ["9"]
}

table Token | text: Str {
  first     | "#1"
  second    | "#2"
  third     | "#3"
  unknown   | "#9"
  mark      | "old no. 1"
  hash      | "#"
  word      | "é"
  space     | " "
  newline   | "\n"
  crlf      | "\r\n"
  form_feed | "\u{c}"
  backtick  | "`"
}

type Old = Int where 1 <= it <= 3

test "whatever the command wrote is recognized" (tokens: List<Token>, olds: List<Old>) {
  original = Prose.of_body(tokens.map(token => token.text).join(""))
  numbers = known().only(olds.map(number => Number(number)))
  written = original.rewritten(Wording { numbers })
  for stored in [written, tidied(written), tidied(written).replace("\n", "\r\n")] {
    found = written_with(original, stored, known())
    expect found is some(then) and original.unresolved(then) == original.unresolved(numbers)
  }
}

test of_parent {
  none, none => :keep
  none, 4    => :keep
  3, none    => :set(3)
  3, 3       => :keep
  3, 4       => :conflict
}

test "comments are sent from after the last one that has a copy" {
  expect first_to_send([]) == 0
  expect first_to_send([false, false]) == 0
  expect first_to_send([true, false]) == 1
  expect first_to_send([false, true, false]) == 2
}

test "a copy is unedited only if it differs in its line endings, or in the spaces at its ends" {
  expect is_same_text("a\nb c", each("a\nb c", "a\r\nb c", " \ta\nb c\r\n\n"))
  expect not is_same_text(
    "a\nb c",
    each(
      "A\nb c",
      "a b c",
      "ab c",
      "a\n\nb c",
      "a \nb c",
      "a\n b c",
      "a\nb  c",
      "a\nb c.",
      "a\nb",
      "",
    ),
  )
}
