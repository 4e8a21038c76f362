// Moves with the settings `links` and `names`.
import server/scenarios { Peers, read_file }
import ../main {
  Links, MoveJson, as_body_and_comment, both_settings, chained_names, configure,
  expect_run_is_refused, expect_run_lists, first_texts, numbered, run_until_write, spell_links,
  usual_links, with_settings, with_source,
}
import ../trackers { FakeTicket, Trackers }

with scenarios
with Peers = Trackers {}

// Moves a text as a body and a comment, and then runs again. `listed` has the cells that
// unresolved.csv should give each of the two.
fn expect_rewritten(
  original: Str,
  moved: Str,
  listed: [Str] = [],
  move_json: MoveJson = both_settings,
) {
  with_settings(as_body_and_comment(spell_links(original)), () => {
    configure(move_json)
    rows =
      ["body", "comment 1"].flat_map(place => listed.map(cell => "{place},{spell_links(cell)}"))
    for _ in 0..2 {
      expect_run_lists(rows.map(row => row[..]))
      expect first_texts() == ["Title", spell_links(moved), spell_links(moved)]
    }
  })
}

test "a mistake in links is named, and nothing is written" {
  (links, message) = each(
    (Links { ..usual_links, site: "https://old.example" }, "links.site must end with /"),
    (Links { ..usual_links, site: "old.example/" }, "links.site must be an http"),
    (Links { ..usual_links, site: "https://" }, "links.site must be an http"),
    (Links { ..usual_links, new: "ftp://new.example/t/" }, "links.new must be an http"),
    (Links { ..usual_links, new: "https://new.example/t /" }, "links.new must be an http"),
    (Links { ..usual_links, new: "http://old.example/t/" }, "links.new can't be"),
    (Links { ..usual_links, new: none }, "links.new"),
    (Links { ..usual_links, old_path: none }, "links.old"),
  )
  with_source(numbered([1, 2]), () => {
    configure(MoveJson { ..both_settings, links })
    expect_run_is_refused([message])
    expect Peers.requests.is_empty() and read_file("move/record.json") is none
  })
}

test "a link to a ticket leads to its copy" {
  (original, moved) = each(
    (
      "See https://old.example/tickets/2, or **http://OLD.example/tickets/2/**.",
      "See https://new.example/t/102, or **https://new.example/t/102**.",
    ),
    (
      `[#2](https://old.example/tickets/2#comment-3 "see #1") <https://old.example/tickets/1?x=1>`,
      `[#102](https://new.example/t/102 "see #101") <https://new.example/t/101>`,
    ),
    (
      `[https://old.example/tickets/2](https://old.example/tickets/2) <a href="https://old.example/tickets/2#1">it</a>`,
      `[https://new.example/t/102](https://new.example/t/102) <a href="https://new.example/t/102">it</a>`,
    ),
    ("[it]: https://old.example/tickets/2", "[it]: https://new.example/t/102"),
  )
  expect_rewritten(original, moved)
}

test "a bare address ends before punctuation outside ASCII, and no other address does" {
  (original, moved) = each(
    (
      "详见§O2#note_3，升级前必须先备份数据库。另见#2。",
      "详见§N102，升级前必须先备份数据库。另见#102。",
    ),
    ("See §O2#c3—never deploy this", "See §N102—never deploy this"),
    ("“§O2” and §O2’s fix", "“§N102” and §N102’s fix"),
    ("https://x.example/a。见#2", "https://x.example/a。见#102"),
    ("§O2#comment:3, §O1?a=1&b=x.y#note-4.", "§N102, §N101."),
    ("[it](§O2#第3条，备份) <§O1?q=a,b>", "[it](§N102) <§N101>"),
    ("https://x.example/wiki/日本語#2", "https://x.example/wiki/日本語#2"),
  )
  expect_rewritten(original, moved)
}

test "a bare link whose tail may have words in it stays, and is listed whole" {
  text = each("§O2#c3升级前", "§O2#c3...never", "§O2#c3--never", "§O1#c1,§O2#c4")
  cell = if text.has(',') { "\"{text}\"" } else { "{text}" }
  expect_rewritten(text, text, [cell])
}

test "a body may start by talking about a tag" {
  rest = "tags lose text, see §\n\n```\nfoo</code>\n```\n\nAlso §\n\n```\n#2 0xdead\n```"
  text = "{each("The ", "")}<code> {rest}"
  expect_rewritten(text.replace("§", "#2"), text.replace("§", "#102"))
}

test "a name becomes its entry, and any other is marked and listed" {
  original = "_@ann_ and @ann's and @ann.lee"
  expect_rewritten(original, "_@bob_ and @bob's and @ ann.lee", ["@ann.lee"], chained_names)
}

test "an accented letter is part of a name, or of the word before an @" {
  original = "@annémarie josé@example.com 请@ann看一下 @ann’s"
  rest = "josé@example.com 请@ann.lee看一下 @ann.lee’s"
  if each(false, true) {
    expect_rewritten(
      original,
      "@am {rest}",
      move_json: both_settings.with_author("annémarie", "am"),
    )
  } else {
    expect_rewritten(original, "@ annémarie {rest}", ["@annémarie"])
  }
}

test "a ticket is created with its links as written and its names marked" {
  title = "https://old.example/tickets/1"
  with_settings(FakeTicket { title, body: "@ann, cc @bob. (@zed) @Ann @zed" }, () => {
    configure(chained_names)
    expect run_until_write(3).exit_code == 1
    expect first_texts() == [title, "@ ann, cc @ bob. (@ zed) @ Ann @ zed"]
    expect_run_lists(["body,@zed", "body,@Ann"])
    expect first_texts() == ["https://new.example/t/101", "@bob, cc @robert. (@ zed) @ Ann @ zed"]
  })
}

test "what's quoted, or only looks like an old address or a name, is left alone" {
  (start, last_word, moved) = each(
    (
      "`https://old.example/tickets/2 @ann` https://old.example.org/tickets/2 https://archive.example/https://old.example/tickets/2",
      "#2",
      "#102",
    ),
    (
      `bob@ann.example \@ann @ann/tools https://x.example/@ann [x](/@ann) <code>@ann</code>`,
      "@ann",
      "@ann.lee",
    ),
  )
  expect_rewritten("{start} {last_word}", "{start} {moved}")
}

test "an old address that isn't a link to a known ticket stays, and is listed" {
  rest = "https://old.example/tickets/9. ![log](https://old.example/tickets/2/log.png) "
    + "https://old.example/search?q=a,b"
  expect_rewritten("#9 {rest}", "old no. 9 {rest}", [
    "9",
    "https://old.example/tickets/9",
    "https://old.example/tickets/2/log.png",
    `"https://old.example/search?q=a,b"`,
  ])
}

test "a quote or a line break in an address is quoted in the list" {
  text = "<a href='http://OLD.example/\"a\"\nb'>"
  expect_rewritten(text, text, ["\"http://OLD.example/\"\"a\"\"\nb\""])
}
