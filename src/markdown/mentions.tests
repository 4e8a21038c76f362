fn found_as(kind: Kind, text: Str) -> Text {
  in_body(text).filter(each => each.kind == kind).map(each => text[each.start..each.end]).join(" ")
}

fn addresses(text: Str) -> Text {
  found = in_body(text).filter(each => each.kind is :address(_))
  found.map(each => text[each.start..each.end]).join(" ")
}

fn mentioned(text: Str) -> Text { found_as(:mention, text) }

test "a mention is a # and a number, standing alone" {
  expect mentioned("#1") == "1"
  expect mentioned("See #12, (#3) and #4.") == "12 3 4"
  expect mentioned("#1/#2, #3-#4, _#5_, **#6**, #7's") == "1 2 3 4 5 6 7"
  expect mentioned("#1&#2") == "1 2"
  expect mentioned("见#12。") == "12"
  expect mentioned("#99999999999999999999999") == "99999999999999999999999"
}

test "what only looks like a mention isn't one" {
  text = each("", "#", "# 1", "#0", "#012", "#12ab", "#12_ab", "team/repo#12", "a_#12", "&#12;")
  expect mentioned(text) == ""
}

test "a code span hides its mentions" {
  expect mentioned("#1 `#2` #3") == "1 3"
  expect mentioned("``a ` #1`` #2 `#3`") == "2"
  expect mentioned("`one\n#1 two` #2") == "2"
  expect mentioned("`#1\\` #2") == "2"
}

test "backticks that are escaped or never closed hide nothing" {
  expect mentioned("a ` #1") == "1"
  expect mentioned("a `` #1 ` #2") == "1 2"
  expect mentioned("\\` #1 ` #2") == "1 2"
  expect mentioned("\\\\` #1 ` #2") == "2"
  expect mentioned("\\#1 \\\\#2") == "2"
}

test "HTML's code and pre hide their mentions" {
  expect mentioned("<code>#1</code> #2 <PRE lang=c>#3\n\n#4</PRE> #5") == "2 5"
  expect mentioned("the <code> tag, #1") == "1"
  expect mentioned("<prefix> #1 </pre>") == "1"
  expect mentioned("`<code>` #1 `</code>`") == "1"
}

test "nothing in a closed pre or code starts a block" {
  (opening, closing) = each(
    ("<pre>", "</pre>"),
    ("<PRE lang=c>#1 <pre>", "</PRE>"),
    ("<pre><code>", "</code></pre>"),
    ("<code>", "</code>"),
    ("<details><pre>#1", "</pre></details>"),
    ("<details><pre> #1", "</pre></details>"),
    ("Run `it`: <pre>", "</pre>"),
  )
  inside = each("```", "~~~\n#1", "\n```\n\n    #1", "- a")
  margin = each("", "> ")
  lines = "a\n{opening}\n{inside}\n{closing} #2\n\n#3\n\n    #1".lines()
  expect mentioned(lines.map(line => "{margin}{line}").join("\n")) == "2 3"
}

test "a tag that's only talked about doesn't hide the fence after it" {
  sentence = each("It breaks on <pre>", "<code> is broken:", "<b>Note</b> `<pre>`", `See \<pre>`)
  expect mentioned("{sentence}\n```\n<pre><code>#1</code></pre>\n#1\n```\n#2") == "2"
  expect mentioned("<b>Note</b> `<pre>`\n```\n</pre>\n#1\n```\n#2") == "2"
  expect mentioned("<pre>\n```\n#1\n```\n#2") == "2"
}

test "a pre or a comment is a block of its own, except in other HTML" {
  block = each("<pre>a</pre>", "<!-- a -->", "<!--\n```\n\n-->")
  expect mentioned("<b>a</b>\n{block}\n[x]: /#1") == ""
  expect mentioned("a ` #2\n{block}\n    #1\n[x]: /#1\n#3 `") == "2 3"
  expect mentioned("<table>\n{each("<pre>a</pre>", "<!-- a -->")}\n    <td>#2") == "2"
  expect mentioned("<!--\n\n    as in #2\n-->") == "2"
}

test "backticks quote code inside other HTML too, even with no blank line before them" {
  expect mentioned("<details><summary>`#1` #2</summary>\n```\n#1\n\n#1\n```\n</details>\n#3")
    == "2 3"
}

test "a # in an address isn't a mention" {
  expect mentioned("https://example.com/#1 #2 (https://example.com/a_(b)#3)#4") == "2 4"
  expect mentioned("[see #1](#2), #3") == "1 3"
  expect mentioned(`<font color="#333">#4</font>`) == "4"
}

test "an address may start with www., or have brackets in it" {
  address = each(
    "www.example.com/#2",
    "(WWW.Example.com/page?at=#2)",
    "www.école.fr/#2",
    "http://[::1]/#2",
    "https://example.com/?ids[]=#2",
    "<mailto:ann@example.com?subject=#2>",
    "[www.example.com/#2](#2)",
  )
  expect mentioned("#1 {address} #3") == "1 3"
}

test "an address ends at any space, and not every www. starts one" {
  text =
    each("www.a.b\u{a0}#1", "https://a.b\u{3000}#1", "awww.no/#1", "www.#1", "<see: #1>", "<a:#1>")
  expect mentioned(text) == "1"
}

test "a link's destination isn't a mention, in any of its forms" {
  destination = each(" /page/#2 ", "\n#2", "<a page/#2>", `/a\)/#2`, "/a(b)/#2", "/a|b]/#2")
  title = each("", ` "see #3"`, " 'see #3'", " (see #3)")
  expect mentioned("[#1]({destination}{title}) #4") == if title == "" { "1 4" } else { "1 3 4" }
}

test "what only starts like a link has no destination" {
  expect mentioned(
    each("a[0](#1 fails)", "[a](#1", `[a\](#1)`, "[a](<#1)", "[a]((#1 )", `[a](#1 "b)`)
  ) == "1"
}

test "a definition's destination isn't a mention, though its label and title can have one" {
  expect mentioned("[x]: /page/#2") == ""
  expect mentioned("[x]: #2\r\n  [#1]:\n  <a b/#2>\n  'see #3'\n[y]: /#2 (#4)\n#5") == "1 3 4 5"
  expect mentioned("- > [x]:\n  > /page/#2\n  > [y]: #2") == ""
  expect mentioned("[x]: #2\n\"no title\" #1") == "1"
  expect mentioned("> [a](\n> /page/#2)") == ""
}

test "what only looks like a definition is prose" {
  text = each(
    "[bug]: #1 again",
    "a\n[x]: #1",
    "# [x]: #1",
    "[^1]: #1",
    "[ ]: #1",
    "[x] : #1",
    "[x]:\n\n#1",
  )
  expect mentioned(text) == "1"
  expect in_title("[bug]: #1") == [Found { kind: :mention, start: 8, end: 9 }]
}

test "the only prose in an HTML tag is its alt and its title" {
  attribute = each(
    `href="/page/#2"`,
    "href = '/page/#2'",
    "href=#2",
    `style="color: #333" hidden`,
    "\n  src=/#2\n    ",  // With less indentation, the > would start a quote.
    `title="www.example.com/#2"`,
    "id='`'",
  )
  expect mentioned("#1 <a {attribute}>#3</a> `#2`") == "1 3"
  expect mentioned(`<img alt="#1 and #2" src="/#9" TITLE='see #3'/>`) == "1 2 3"
  expect mentioned(each("a <b and #1> c", `<a href="/ #1>`, "<a x= #1", "1 <2 x=#1>")) == "1"
}

test "a tag that's named in a comment doesn't open an element" {
  expect mentioned("<!-- Put logs in <pre> tags. -->\nLike #1:\n<pre>#2</pre>") == "1"
  expect mentioned("<!-- <code>#2</code> -->\n<pre>#2 <pre></pre> #1") == "1"
}

test "a code span hides its mentions after a tag that's only talked about" {
  expect mentioned("The <code> tag breaks in #1: `<code>x</code>` logs `error #2`, as in #3.")
    == "1 3"
  expect mentioned("The <pre> tag breaks in #1:\n```\n<pre>#2</pre>\n```\n#3") == "1 3"
  expect mentioned("{each("Close ", "")}<code> with `</code>`, or it logs `#2`, as in #3.") == "3"
}

test "an element that may only be talked about quotes code if its closing isn't quoted" {
  expect mentioned("a <code> #1 </code> #2 <pre>#1\n\n#1 <pre>#1</pre> #3") == "2 3"
  expect mentioned("Close <code>, as in #1, with `</code>`") == "1"
}

// Each has a #1 in prose or a #2 in code, and § is a closing tag.
table Block      | text: Str {
  paragraph      | "a #1"
  item           | "- #1"
  fence          | "```\n#2\n```"
  closing_fence  | "```\n#2§\n#2\n```"
  closing_tildes | "~~~\n§ #2\n\n~~~"
  closing_quote  | "> ```\n> #2 §\n> ```"
  closing_indent | "a #1\n\nb\n\n    #2 §"
  closing_span   | "a `#2 §` #1"
}

test "a tag that's talked about is just a word, wherever it is in its line" (blocks: List<Block>) {
  for name in ["code", "script", "kbd", "pre"] {
    for line in ["§ #1", "§, #1", "> § #1", "- § #1", "<b>a</b> § #1", "a § #1", "a § #1 <b>"] {
      if name == "pre" and not line.contains("a") { continue }  // It would start a block.
      below = blocks.map(block => "\n\n{block.text}").join("").replace("§", "</{name}>")
      text = "{line.replace("§", "<{name}>")}{below}"
      expect mentioned(text) == List.filled(text.count("#1"), "1").join(" ")
    }
  }
}

test "a backtick in an element doesn't pair with one outside it" {
  element = each("<code>`</code>", "<code>#2 in `main'</code>", "<code>#2 C:\\</code>")
  expect mentioned("a {element} #1 `#2` #3") == "1 3"
  expect mentioned("<pre> #2 {each("`", "<pre> `", "C:\\")}</pre> #1 `#2`") == "1"
}

test "a backtick in a comment or a link's title doesn't pair with one outside it" {
  holder = each("<!-- don`t #1 -->", "a <!-- `#2` #1 ` -->", "[a](/b \"don`t #1\")")
  expect mentioned("{holder} `#2` #3 `#2`") == "1 3"
}

test "a closing tag can have spaces before its >" {
  expect mentioned("a <code>#1</code > #2 <pre>#3</pre\n    > #4") == "2 4"
}

// What can have a backtick or a tag inside it. Each is complete, so it has no effect on later text.
table Holder  | before: Str  | after: Str {
  comment     | "<!-- "      | " -->"
  title       | "[a](/b '"   | "')"
  bracketed   | "[a](/b ("   | "))"
  destination | "[a](/"      | ")"
  attribute   | "<b title='" | "'>"
  code_span   | "``` "       | " ```"
}

table Stray    | text: Str {
  backtick     | "`"
  backticks    | "``"
  open_code    | "<code>"
  close_code   | "</code>"
  open_pre     | "<pre>"
  close_pre    | "</pre>"
  open_comment | "<!--"
}

type Part = held(Holder, List<Stray>) | named_tag(Bool) | line_break | paragraph_break

test "a code span stays quoted, whatever comes before it" (parts: List<Part>) {
  var text = "a"
  for part in parts {
    text.add(match part {
      :held(holder, strays) => {
        inside = strays.map(stray => stray.text).join("-")
        " {holder.before}{inside}{holder.after}"
      }
      :named_tag(is_pre) => if is_pre { " <pre>" } else { " <code>" }
      :line_break => "\na"
      :paragraph_break => "\n\na"
    })

    text.add(" `#2`")
  }

  expect mentioned("{text} #1") == "1"
}

test "a block of code hides its mentions, and a code span ends with its paragraph" {
  expect mentioned("#1\n```\n#2\n```\n#3\n\n    #4") == "1 3"
  expect mentioned("a ` #1\n\n#2 ` b") == "1 2"
  expect mentioned("- a ` #1\n- #2 ` b") == "1 2"
}

fn markdown(pieces: [Piece]) -> Text { pieces.map(piece => piece.text).join("") }

table Piece  | text: Str {
  mention    | "#1"
  space      | " "
  indent     | "    "
  newline    | "\n"
  backtick   | "`"
  fence      | "```"
  quote      | "> "
  label      | "[x]: "
  open_code  | "<code>"
  close_code | "</code>"
  open_pre   | "<pre>"
  close_pre  | "</pre>"
}

test "a byte-order mark changes nothing" (pieces: List<Piece>) {
  text = markdown(pieces)
  expect in_body("\u{feff}{text}").map(span => span.start - 3)
    == in_body(text).map(span => span.start)
}

test "script, style, kbd, samp and tt quote just what a code element does" (pieces: List<Piece>) {
  text = markdown(pieces)
  for name in ["script", "STYLE", "kbd", "samp", "tt"] {
    other = text.replace("code", name)
    expect mentioned(other) == mentioned(text) and in_title(other).size == in_title(text).size
  }
}

type Cell = stray | strays | quoted | mention | divider

test "each row of a table is read as it would be alone" (
  header: List<Cell>,
  rows: List<List<Cell>>,
) {
  var lines = List<Text>()
  for at, row in [header] + rows {
    cells = row.map(cell => match cell {
      :stray => "`"
      :strays => "``"
      :quoted => "`#{at + 100}`"
      :mention => "#{at + 1}"
      :divider => "|"
    })

    lines.push("a {cells.join(" ")} | b")
  }

  expected = lines.flat_map(line => mentioned(line).words().map(word => "{word}"))
  lines.insert(1, "|-|-|")
  expect mentioned(lines.join("\n")) == expected.join(" ")
}

test "a table starts at its header, and runs to a blank line or another block" {
  rule = each("|-|-|", "-|-", "| :-- | :-: | ", "|--:|")
  margin = each("", "> ", "  ")
  lines = "a ` #1\n`#9` | b `\n{rule}\n#2 `\n===\n` #3\n[x]: #4\n    `#9`".lines()
  table = lines.map(line => "{margin}{line}").join(each("\n", "\r\n"))
  expect mentioned("{table}\n{each("\n", "# a\n", "- ", "```\n#9\n```\n")}`a\n#9` #5")
    == "1 2 3 4 5"
}

test "a code span runs over lines that only look like a table" {
  lines =
    each("a | b\n| c | d |", "a | b\n|-|x|", "a | b\n||", "a | b\n    |-|-|", "a\n|-|-|", "a\n:-:")
  expect mentioned("`{lines}\n#9` #1") == "1"
}

test "a title is never a block of code" {
  expect in_title("    #1 `#2`") == [Found { kind: :mention, start: 5, end: 6 }]
}

const repeatable: [Str] = [
  "- ", "> ", "1. ", " ", "\n", "`", "#", "_", "-", "\\", "<a b='", "<!--", "-->", "<code> ",
  "<pre>", "</pre ", "](", "](a '", "[a]: ", "www.", "|-", "|-|\n", "@", "://",
]

// In quadratic time, any one of these would run past the limit.
test "a long run of one thing and then of another is read quickly" {
  first = repeatable[each(0..repeatable.size)]
  for second in repeatable {
    text = "{first.repeat(200_000 / first.size)}x{second.repeat(200_000 / second.size)}"
    has_name = first == "@" and second != "://"
    expect in_body(text).size == if has_name { 1 } else { 0 }
  }
}

// ## Names and addresses

test "a name is the longest run that starts and ends with a letter or a digit" {
  expect found_as(:name, "@ann, (@Bob) @a.b-c_d. _@e_ @f's @7- @@g @h@i @j./ 见@k见")
    == "ann Bob a.b-c_d e f 7 g h j k"
  expect found_as(:name, each("@", "@ ann", "@_ann", "@.a", "@见", "@a/b", "@a.b/", "@ftp://a"))
    == ""
}

fn is_accented(code: Int) -> Bool {
  0xc0 <= code <= 0x24f and code != Int('×') and code != Int('÷')
    or 0x300 <= code <= 0x36f
    or 0x1e00 <= code <= 0x1eff
}

test "to a name, an accented Latin letter is a letter, and any other script is a gap" {
  forms = ["@§", "@a§b", "@a§", "@a.§.", "@§-a", "§@a", "§__@a", "@a§/", "@§://", "@a§@b", "a§_@§"]
  for code in 0x80..0x1_1000 {
    char = Char.of(u32(code)) else continue
    stand_in = if is_accented(code) { "x" } else { "," }
    for form in forms {
      expect found_as(:name, form.replace("§", "{char}"))
        == found_as(:name, form.replace("§", stand_in)).replace("x", "{char}")
    }

    expect mentioned("{char}#1{char}") == "1"
  }
}

const surroundings: [Str] = [
  " ", "\n", "    ", "a ", "_", "\\", "`", "```", "=\"", "\"", "<code>", "</code>", "[x]: ", "](",
  ")", "<a title=\"", "<a id=\"", "<a href=\"", "\">", " https://a.b/", " www.a.b/", "<ab:", ">",
  "<!--", " -->", "§",
]

test "a name can stand just where a mention can" (picks: List<u8>) {
  parts = picks.map(pick => surroundings[Int(pick) % surroundings.size])
  text = parts.join("").replace("a §", "a§").replace("§", "§,")
  expect in_body(text.replace("§", "@1")).map(each => (each.start, each.kind is :name))
    == in_body(text.replace("§", "#1")).map(each => (each.start, each.kind is :mention))
}

test "an address is found in each of its forms" {
  address = each("https://a.b/1", "HTTP://A.b/c_(d)?e=@f#1")
  form = each(
    "§",
    "(see §).",
    "**§**, ",
    "_§_.,:;!?*~'",
    "done.§",
    "@§",
    "|§|",
    "<§>",
    "[§](/c)",
    "![c]( § 'd')",
    "[c](<§>)",
    "[c](/d '§')",
    "> [c]:\n> <§> 'd'",
    "[^1]: §",
    "[§]: /c",
    "<a HREF=' § '>",
    "<img src=\"§\">",
    "<img alt='see §.'>",
    "<!--§-->",
    "a <!--\n\n§-->",
  )
  expect addresses(form.replace("§", address)) == address
}

test "only a bare address leaves out the marks at its end" {
  form = each("<§>", "[a](§)", "[a]: §", "<a href='§'>")
  expect addresses(form.replace("§", "https://a.b/1.")) == "https://a.b/1."
}

test "an address is bare unless brackets or quotes show where it ends" {
  enclosed = each("<§>", "[a](§)", "![a](<§>)", "[a]: §", "<a href='§'>")
  expect found_as(:address(is_bare: false), enclosed.replace("§", "https://a.b/，1"))
    == "https://a.b/，1"
  bare = each("§", "(§)", "[§](/a)", "[a](/b '§')", "<img alt='§'>", "<!--§-->")
  expect found_as(:address(is_bare: true), bare.replace("§", "https://a.b/，1")) == "https://a.b/"
}

test "an address doesn't count in code, in another address or in the rest of a tag" {
  form = each(
    "`§`",
    "    §",
    "a <code> [a](§) <a href='§'></code>",
    "[<code>]: §\n</code>",
    "ftp://c.d/§",
    "www.c.d/?to=§",
    "<mailto:c?body=§>",
    "[c](/d?§)",
    "<a href='/d?§'>",
    "x§",
    "git+§",
    "<a href=§>",
    "<a id='§'>",
  )
  expect addresses(form.replace("§", "https://a.b/1")) == ""
}
