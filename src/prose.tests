import unicode
import ./sites { Sites }

// Each new number is also an old one, so rewriting a mention twice would show.
fn circle() -> Numbers {
  var numbers = Numbers.new()
  numbers.add(1, 2)
  numbers.add(2, 3)
  numbers.add(3, 1)
  numbers
}

fn no_settings() -> Wording { Wording { numbers: circle() } }

test "a mention is rewritten once" {
  expect Prose.of_body("#1, #2 and #3; #1 again").rewritten(no_settings())
    == "#2, #3 and #1; #2 again"
}

test "a mention with no known target is marked and listed" {
  prose = Prose.of_body("é #12 #1 #99999999999999999999")
  expect prose.rewritten(no_settings()) == "é old no. 12 #2 old no. 99999999999999999999"
  expect prose.unresolved(circle()) == ["12", "99999999999999999999"]
}

test "a text with no # is left alone" (text: Text) {
  plain = text.replace("#", "")
  expect Prose.of_body(plain).rewritten(no_settings()) == plain
}

table Token | text: Str {
  known     | "#1"
  unknown   | "#7"
  word      | "é"
  letter    | "a"
  space     | " "
  indent    | "    "
  newline   | "\n"
  backtick  | "`"
  fence     | "```"
  backslash | "\\"
  marker    | "> - "
  italics   | "_"
  address   | "://"
  open_tag  | "<code>"
  close_tag | "</code>"
  open_pre  | "<pre>"
  close_pre | "</pre>"
  comment   | "<!--"
  label     | "[x]: "
  link      | "]("
  closer    | ")"
  caption   | "<a title=\""
  tag_end   | "\">"
  sign      | "@"
  scheme    | "https"
  link_to   | "https://old.example/tickets/1"
  href      | "<a href=\""
}

test "a text with no mention is left alone" (tokens: List<Token>) {
  plain = tokens.map(token => token.text).join("").replace("#", "")
  expect Prose.of_body(plain).rewritten(no_settings()) == plain
  expect Prose.of_title(plain).rewritten(no_settings()) == plain
}

fn mentions_in(text: Str) -> List<Found> {
  mentions.in_body(text).filter(each => each.kind is :mention)
}

// This reads the result as the new tracker would, without looking at how it was made.
test "no old number is left where it would link to a new ticket" (tokens: List<Token>) {
  prose = Prose.of_body(tokens.map(token => token.text).join(""))
  moved = prose.rewritten(no_settings())
  expect mentions_in(moved).all(span => moved[span.start..span.end] == "2")
  expect mentions_in(prose.draft(false)).is_empty()
}

// ## Links and names

fn both_settings() -> Wording {
  Wording {
    numbers: circle(),
    links: Sites {
      site: "https://old.example/",
      old_path: "tickets/",
      new: "https://new.example/",
    },
    names: Map.of_pairs<Text, Text>([("ann", "bob"), ("bob", "robert"), ("cy", "cy")]),
  }
}

test "a link and a name are rewritten once, or else listed" {
  prose = Prose.of_body("@ann @zed http://old.example/tickets/1#c, #9 http://old.example/tickets/9")
  now = both_settings()
  expect prose.rewritten(now)
    == "@bob @ zed https://new.example/2, old no. 9 http://old.example/tickets/9"
  expect prose.to_list(now, now) == ["@zed", "9", "http://old.example/tickets/9"]
}

test "a draft has its links as written and its names marked" {
  prose = Prose.of_body("@ann https://old.example/tickets/1")
  expect prose.draft(true) == "@ ann https://old.example/tickets/1"
}

test "what was written in another wording is listed if it would now read differently" {
  prose = Prose.of_body("#1 @ann @cy https://old.example/tickets/1 https://a.example/")
  differences: List<Text> = ["@ann", "https://old.example/tickets/1"]
  expect prose.to_list(no_settings(), both_settings()) == differences
  expect prose.to_list(both_settings(), no_settings()) == differences
}

// The mark then reads as the name `old`. README.md lists that among its limits.
test "an @ that stands just before a mention is kept" {
  expect Prose.of_body("@#7").rewritten(both_settings()) == "@old no. 7"
}

test "no old name is left, and each old address that's left is listed" (tokens: List<Token>) {
  prose = Prose.of_body(tokens.map(token => token.text).join(""))
  now = both_settings()
  moved = prose.rewritten(now)
  for found in mentions.in_body(moved) {
    reference = moved[found.start..found.end]
    expect found.kind is not :name or moved[found.start..].starts_with("old no. ")
    expect not now.is_old(reference) or prose.to_list(now, now).has(reference)
  }
}

test "a text reads the same in its own part of a wording" (tokens: List<Token>) {
  prose = Prose.of_body("@ann " + tokens.map(token => token.text).join(""))
  for wording in [no_settings(), both_settings()] {
    expect prose.rewritten(prose.part_of(wording)) == prose.rewritten(wording)
  }
}

test "a text could read as any mix of its wordings, and as nothing else" {
  prose = Prose.of_title("#1 #2 @ann.")
  names = Map.of_pairs<Text, Text>([("ann", "ann.lee")])
  wordings = [Wording {}, Wording { numbers: circle(), names }]
  mixed = "{each("#2", "old no. 1")} {each("#3", "old no. 2")} {each("@ann", "@ann.lee")}."
  expect prose.could_read_as(mixed, wordings)
  for other in ["", "#1 #2 @ann.", "#3 #2 @ann.", "#2 #3 @ann.lee", "#2 #3 @ann.."] {
    expect not prose.could_read_as(other, wordings)
  }
}

// ## What follows a bare link

const tail_chars = "abcdefghijklmnopqrstuvwxyzABCDEFGHIJKLMNOPQRSTUVWXYZ0123456789#?=&%+_-.:"

// The text is a link to ticket 1 and then `rest`, which has no references.
fn expect_only_a_tail_is_lost(rest: Str) {
  text = "https://old.example/tickets/1{rest}"
  now = Wording { ..both_settings(), names: none }
  for prose in [Prose.of_body(text), Prose.of_title(text)] {
    moved = prose.rewritten(now)
    kept = moved.strip_prefix("https://new.example/2") else {
      expect moved == text and prose.to_list(now, now).size == 1
      continue
    }

    expect rest.ends_with(kept)
    lost = rest[..rest.size - kept.size].trim_prefix("/")
    expect lost.bytes is [] | ['#' | '?', ..] and lost.bytes.all(byte => tail_chars.bytes.has(byte))
    expect not lost.contains("..") and not lost.contains("--")
  }
}

const likely_chars = "aZ0#?=&%+_-.:/,;!'*~()[]<>\"`|\\ \n，。—’“é见→".char_list()

type Letter = likely(u8) | unlikely(Char)

test "no text is lost with a bare link, beyond a plain tail" (letters: List<Letter>) {
  var words = ""
  for letter in letters {
    words.push_char(match letter {
      :likely(pick) => likely_chars[Int(pick) % likely_chars.size]
      :unlikely(char) => if char.is_digit() { '0' } else { char }  // so that there's no mention
    })
  }

  for start in ["", "#", "?", "/#c", "#c.", "?a-"] { expect_only_a_tail_is_lost("{start}{words}") }
}

test "outside ASCII, just spaces and punctuation end a bare address" {
  now = both_settings()
  for code in 0x80..0x2_0000 {
    char = Char.of(u32(code)) else continue
    text = "https://old.example/tickets/1#c{char}#1"
    is_end = char.is_space() or unicode.category(char).label.starts_with("P")
    expect Prose.of_body(text).rewritten(now)
      == if is_end { "https://new.example/2{char}#2" } else { text }
  }
}
