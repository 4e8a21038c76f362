fn prose(text: Str) -> List<Str> {
  outside_code(text, CodeElements.of(text)).blocks.map(span => text[span.start..span.end])
}

test "fenced code is left out" {
  expect prose("a\n```c\ncode\n\ncode\n```\nb") == ["a", "b"]
  expect prose("a\r\n~~~\r\ncode\r\n~~~ \r\nb\r\nc") == ["a", "b\r\nc"]
  expect prose("````\n```\ncode\n~~~~\n```` x\n    ````\n`````\na") == ["a"]
  expect prose("a\n```\nnever closed") == ["a"]
  expect prose("```span``` a\nb") == ["```span``` a\nb"]
}

test "indented code is left out, but can't interrupt a paragraph" {
  expect prose("a\n\n    code\n\tcode\n  \tcode\n   b") == ["a", "b"]
  expect prose("a\n    b") == ["a\n    b"]
  expect prose("# a\n    code\nb\n===\n    code\n* * *\n    code") == ["# a", "b"]
}

test "indentation in a list is counted from the item's content" {
  expect prose("- a\n\n    b\n\n      code") == ["a", "b"]
  expect prose("1. a\n    - b\n\n      c") == ["a", "b", "c"]
  expect prose("-     code\n-\n\n    code") == []
  expect prose("a\n2. b\n\n    code") == ["a\n2. b"]
}

test "a fence in a quote or a list item ends with it" {
  expect prose("> ```\n> code\n>\n> code\na") == ["a"]
  expect prose("> ```\n\n> a") == ["a"]
  expect prose("- ```\n  code\n\n  code\n- a") == ["a"]
  expect prose("```\n> ```\ncode\n```") == []
  expect prose(">     code\n> a\n    b") == ["a\n    b"]
}

table Token | text: Str {
  word      | "é"
  space     | " "
  tab       | "\t"
  newline   | "\n"
  carriage  | "\r"
  quote     | ">"
  dash      | "- "
  numbered  | "1."
  fence     | "```"
  heading   | "# "
  open_pre  | "<pre>"
  close_pre | "</pre>"
  comment   | "<!--"
}

test "the blocks are in order, and none is empty" (tokens: List<Token>) {
  text = tokens.map(token => token.text).join("")
  var done = 0
  for span in outside_code(text, CodeElements.of(text)).blocks {
    expect done <= span.start < span.end <= text.size
    done = span.end
  }
}
