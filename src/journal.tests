import system { FakeDisk }
import ./numbers { Numbers }
import ./sites { Sites }

with Fs, Disk, FileInfo, FileControl = FakeDisk.new()

fn wording_with(entry: Str) -> Wording {
  var numbers = Numbers.new()
  for number in 1..=3 { numbers.add(number, 100 + number) }
  Wording {
    numbers,
    links: Sites { site: "https://old.example/", old_path: "", new: "https://new.example/" },
    names: Map.of_pairs<Text, Text>([("ann", entry), ("cy", "cyrus")]),
  }
}

fn sample() -> Prose { Prose.of_body("#1 https://old.example/2 @ann @zed") }

fn loaded_texts() -> List<Text> {
  (Journal.load(".").wordings(1, :body) else []).map(wording => sample().rewritten(wording))
}

test "a text's last line counts" {
  var journal = Journal.load(".")
  journal.note(1, :body, sample(), wording_with("bob"), replacing: Wording {})
  expect loaded_texts()
    == ["#101 https://new.example/102 @bob @ zed", "old no. 1 https://old.example/2 @ann @zed"]

  journal.note(1, :body, sample(), wording_with("rob"))
  journal.note(1, :comment(1), sample(), wording_with("other"))
  journal.note(2, :body, sample(), wording_with("other"))
  expect loaded_texts() == ["#101 https://new.example/102 @rob @ zed"]
}

test "a line has just what its text uses, and isn't repeated" {
  for _ in 0..2 {
    var journal = Journal.load(".")
    journal.note(1, :title, Prose.of_title("#1 @ann"), wording_with("bob"))
  }

  wordings = `[{"numbers":[[1,101]],"names":{"ann":"bob"}}]`
  expect io.read_text("./journal.jsonl")
    == "\{\"old_ticket\":1,\"place\":\"title\",\"wordings\":{wordings}\}\n"
}

test "a text that no setting applies to isn't followed" {
  var journal = Journal.load(".")
  journal.note(1, :title, Prose.of_title("#1 https://a.example/"), wording_with("bob"))
  journal.note(1, :body, sample(), Wording {})
  expect not io.exists("./journal.jsonl")
}

test "a line that a crash cut short is passed over" {
  var journal = Journal.load(".")
  for entry in ["bob", "é"] { journal.note(1, :body, sample(), wording_with(entry)) }
  saved = io.read("./journal.jsonl")
  io.save("./journal.jsonl", saved[..saved.size - each(2..20)])
  expect loaded_texts() == ["#101 https://new.example/102 @bob @ zed"]

  journal.note(1, :body, sample(), wording_with("rob"))
  expect loaded_texts() == ["#101 https://new.example/102 @rob @ zed"]
}
