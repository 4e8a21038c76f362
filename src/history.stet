// How the command last wrote each text, which tells its own work from somebody's edit.
//
// A folder keeps that in two shapes, and only this module tells them apart.
//
// - With neither `links` nor `names`, a text depends only on which tickets were known, and its copy
//   shows that. So record.json just has the mentions that a finished run left marked, in case
//   somebody brings one back. They go by the copy's number.
// - A copy doesn't show what its settings were, and those can change after any run, even a killed
//   one. So once a setting has applied to a text, the journal has its whole wording, from before
//   it's sent. A new ticket has no number by then, so these go by the old one.
//
// The folders that are in use have both files, so neither shape can give way to the other.
import ./journal { Journal }
import ./numbers { Number, Numbers }
import ./passage { Passage }
import ./prose { Prose }
import ./record { Marks, Record }
import ./same_text { is_same_text }
import ./wording { Wording }

// ## All of a folder's texts

pub type Histories {
  journal: Journal,
  recorded: read Marks,
  is_new_folder: Bool,
  pub readonly new_marks: Marks = Map(),  // for the record, if this run finishes
}

pub fn Histories.load(folder: Path, earlier: Record, is_new_folder: Bool) -> Histories {
  Histories { journal: Journal.load(folder), recorded: earlier.marks, is_new_folder }
}

// `number` is that of its ticket's copy.
pub fn Histories.get(self, passage: Passage, number: Number) -> History {
  wordings = @journal.wordings(passage.old_ticket, passage.place)
    else return :plain(@recorded.get((number, passage.place)))
  :noted(wordings)
}

// Notes that the copy is to have this wording, or else still has the one that it's `replacing`.
pub fn Histories.note(edit self, passage: Passage, wording: Wording, replacing: Wording? = none) {
  claim fails == Journal.note failed _
  claim if succeeds {
    any Journal.note(_, _, _, text, used, _) returned _ {
      text == passage.text and identical(used, wording)
    }
  }

  @journal.note(passage.old_ticket, passage.place, passage.text, wording, replacing)
}

// Notes that the copy has been found to have this wording, or has been repaired to it.
pub fn Histories.confirm(edit self, passage: Passage, number: Number, wording: Wording) {
  if @could_have_sent(passage, wording) { @note(passage, wording) }
  @confirm_noted(passage, number, wording)
}

// The same, but quicker, for the wording that has just been noted and sent.
pub fn Histories.confirm_noted(edit self, passage: Passage, number: Number, wording: Wording) {
  if passage.text.has_mentions() {
    @new_marks[(number, passage.place)] = Set.of(passage.text.unresolved(wording.numbers))
  }
}

// A copy may have got its wording from somebody's edit, which a later change of settings mustn't
// undo. A new folder can't tell, and takes it that another folder sent it.
fn Histories.could_have_sent(self, passage: Passage, found: Wording) -> Bool {
  wordings = @journal.wordings(passage.old_ticket, passage.place) else return @is_new_folder
  wordings.any(sent => passage.text.rewritten(sent) == passage.text.rewritten(found))
}

// ## One text

pub type History =
  | noted(List<Wording>)      // It was last written in one of these.
  | plain(marks: Set<Text>?)  // The marks are none until a finished run has seen it.

pub fn History.has_had_settings(self) -> Bool { self is :noted(_) }

// Returns the digits of the mentions that a finished run left marked, if the text is known by them.
pub fn History.marks(self) -> Set<Text>? {
  if self is :plain(marks) { marks } else { none }
}

// Whether the command left the text as `draft`, given that none of its mentions has a target.
pub fn History.was_left_as(self, original: Prose, draft: Str) -> Bool {
  claim result == match self {
    :noted(wordings) => every wording in wordings { original.rewritten(wording) == draft }
    :plain(_) => original.draft(false) == draft
  }

  match self {
    :noted(wordings) => wordings.all(wording => original.rewritten(wording) == draft)
    :plain(_) => original.draft(false) == draft
  }
}

// An old mark that a finished run had replaced is somebody's edit.
pub spec fn History.is_unedited(self, original: Prose, current: Str, known: Numbers) -> Bool {
  match self {
    :noted(wordings) => any wording in wordings {
      is_same_text(current, original.rewritten(wording))
    }
    :plain(marks) => written_with(original, current, known) is some(numbers)
      and (marks is not some(left)
        or every digits in original.unknown(numbers) { left.has(digits) })
  }
}

// Returns the wording of a copy that's as the command last wrote it.
pub fn History.last_wording(self, original: Prose, current: Str, known: Numbers) -> Wording? {
  claim (result is not none) == @is_unedited(original, current, known)
  claim if result is some(wording) { is_same_text(current, original.rewritten(wording)) }

  match self {
    :noted(wordings) =>
      wordings.first_where(wording => is_same_text(current, original.rewritten(wording)))
    :plain(marks) => {
      numbers = try written_with(original, current, known)
      if marks is some(left) and not original.unresolved(numbers).all(digits => left.has(digits)) {
        return none
      }

      Wording { numbers }
    }
  }
}

// Returns the numbers that were known when the command wrote `current`, if it could have.
fn written_with(original: Prose, current: Str, known: Numbers) -> Numbers? {
  claim if result is some(numbers) {
    numbers.is_part_of(known) and is_same_text(current, original.rewritten(Wording { numbers }))
  }

  claim if is_same_text(current, original.draft(false)) { result is not none }

  if is_same_text(current, original.draft(false)) { return Numbers.new() }
  numbers = original.guess_numbers(current, known)
  if is_same_text(current, original.rewritten(Wording { numbers })) { numbers } else { none }
}
