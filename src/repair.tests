import ./history { known }

fn no_settings() -> Wording { Wording { numbers: known() } }

fn verdict(original: Str, current: Str, marks: Set<Text>? = none) -> Verdict<Text> {
  match of_text(Prose.of_body(original), current, no_settings(), :plain(marks)) {
    :keep => :keep
    :set(rewrite) => :set(rewrite.text)
    :conflict => :conflict
  }
}

test "only what the command wrote is repaired" {
  expect verdict("See #1", "See old no. 1") == :set("See #2")
  expect verdict("See\r\n#1\r\n", "See\nold no. 1") == :set("See\r\n#2\r\n")
  expect verdict("See #1", "See #2") == :keep
  expect verdict("See #1", "See old no. 1, urgent") == :conflict
  expect verdict("See #1", "see old no. 1") == :conflict
  expect verdict("See #9", "Edited") == :keep
}

test "a text is repaired from any earlier numbers, unless a mark has come back" {
  expect verdict("#1 #2 #9", "#2 old no. 2 old no. 9") == :set("#2 #3 old no. 9")
  expect verdict("#1 #2", "#2 old no. 2", Set.of<Text>(["1", "2"])) == :set("#2 #3")
  expect verdict("#1 #2", "#2 old no. 2", Set.of<Text>(["1"])) == :conflict
  expect verdict("#1 #1", each("#2 old no. 1", "old no. 1 #2")) == :conflict
  expect verdict("#1 #2", each("#1 old no. 2", "#22 old no. 2", "#2 oldno.2", "#2")) == :conflict
}

fn marks_in_comment(original: Prose, current: Str, marks: Set<Text>) -> Set<Text>? {
  wording = try comment_wording(original, current, no_settings(), :plain(marks))
  Set.of(original.to_list(wording, no_settings()))
}

test "a comment's marks can't change, except by being brought up to date" {
  original = Prose.of_body("#1 #2 #9")
  marks = Set.of<Text>(["1", "2", "9"])
  expect marks_in_comment(original, "old no. 1 old no. 2 old no. 9", marks) == marks
  expect marks_in_comment(original, "#2 old no. 2 old no. 9", marks) is none
  expect marks_in_comment(original, "#2 #3 old no. 9", marks)?.keys() == ["9"]
}

test of_parent {
  none, none => :keep
  none, 4    => :keep
  3, none    => :set(3)
  3, 3       => :keep
  3, 4       => :conflict
}

test "comments are sent from after the last one that has a copy" {
  expect first_to_send([]) == 0
  expect first_to_send([false, false]) == 0
  expect first_to_send([true, false]) == 1
  expect first_to_send([false, true, false]) == 2
}
