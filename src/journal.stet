// The file journal.jsonl, which has the wording that each text was last written in. The settings
// can change between runs, so without it a copy's old links and names would look like an edit.
//
// It only follows the texts that a setting has applied to. It's added to as they're sent, so that a
// run that's killed leaves it true.
import io
import json { Json }
import ./numbers { Number }
import ./prose { Prose }
import ./record { Place }
import ./wording { Wording }

// A text's last line counts. It has two wordings while a repair is in doubt, and otherwise one.
data Line { old_ticket: Number, place: Place, wordings: List<Wording> }

Line is Json { is_saved = true }

pub type Journal { folder: Path, latest: Map<(Number, Place), List<Wording>> = Map() }

fn file(folder: Path) -> Path { "{folder}/journal.jsonl" }

pub fn Journal.load(folder: Path) -> Journal {
  var journal = Journal { folder }
  saved = io.read(file(folder)) catch io.Error { reason: :missing, .. } { return journal }
  for text in saved.split('\n') {
    // A crash can leave part of a line. Nothing was sent on the strength of that one.
    line = json.decode_saved<Line>(text) catch _ { continue }
    journal.latest[(line.old_ticket, line.place)] = line.wordings
  }

  journal
}

// Returns none for a text that has only ever been written with neither setting.
pub fn Journal.wordings(self, old_ticket: Number, place: Place) -> List<Wording>? {
  @latest.get((old_ticket, place))
}

// Saves that the copy of `text` has this wording, or else the one that it's `replacing`.
pub fn Journal.note(
  edit self,
  old_ticket: Number,
  place: Place,
  text: Prose,
  wording: Wording,
  replacing: Wording? = none,
) {
  if not @latest.has((old_ticket, place)) and not text.uses_settings(wording) { return }
  var wordings: List<Wording> = [text.part_of(wording)]
  if replacing is some(earlier) { wordings.push(earlier) }
  if @latest.get((old_ticket, place)) == wordings { return }

  io.append_lines(file(@folder), "{json.encode(Line { old_ticket, place, wordings })}\n")
  @latest[(old_ticket, place)] = wordings
}
