// How the command last wrote each text, which tells its own work from somebody's edit.
//
// A folder keeps that in two shapes, and only this module tells them apart.
//
// - With neither `links` nor `names`, a text depends only on which tickets were known, and its copy
//   shows that. So record.json just has the mentions that a finished run left marked, in case
//   somebody brings one back. They go by the copy's number.
// - A copy doesn't show what its settings were, and those can change after any run, even a killed
//   one. So once a setting has applied to a text, the journal has its whole wording, from before
//   it's sent. A new ticket has no number by then, so these go by the old one.
//
// The folders that are in use have both files, so neither shape can give way to the other.
import ./numbers { Numbers }
import ./prose { Prose }
import ./same_text { is_same_text }
import ./wording { Wording }

// ## One text

pub type History =
  | noted(List<Wording>)      // It was last written in one of these.
  | plain(marks: Set<Text>?)  // It has none until a finished run has seen it.

pub fn History.has_had_settings(self) -> Bool { self is :noted(_) }

// Returns the digits of the mentions that a finished run left marked, if the text is known by them.
pub fn History.marks(self) -> Set<Text>? {
  if self is :plain(marks) { marks } else { none }
}

// Whether the command left the text as `draft`, given that none of its mentions has a target.
pub fn History.was_left_as(self, original: Prose, draft: Str) -> Bool {
  claim result == match self {
    :noted(wordings) => every wording in wordings { original.rewritten(wording) == draft }
    :plain(_) => original.draft(false) == draft
  }

  match self {
    :noted(wordings) => wordings.all(wording => original.rewritten(wording) == draft)
    :plain(_) => original.draft(false) == draft
  }
}

// An old mark that a finished run had replaced is somebody's edit.
pub spec fn History.is_unedited(self, original: Prose, current: Str, known: Numbers) -> Bool {
  match self {
    :noted(wordings) => any wording in wordings {
      is_same_text(current, original.rewritten(wording))
    }
    :plain(marks) => written_with(original, current, known) is some(numbers)
      and (marks is not some(left)
        or every digits in original.unknown(numbers) { left.has(digits) })
  }
}

// Returns the wording of a copy that's as the command last wrote it.
pub fn History.last_wording(self, original: Prose, current: Str, known: Numbers) -> Wording? {
  claim (result is not none) == @is_unedited(original, current, known)
  claim if result is some(wording) { is_same_text(current, original.rewritten(wording)) }

  match self {
    :noted(wordings) =>
      wordings.first_where(wording => is_same_text(current, original.rewritten(wording)))
    :plain(marks) => {
      numbers = try written_with(original, current, known)
      if marks is some(left) and not original.unresolved(numbers).all(digits => left.has(digits)) {
        return none
      }

      Wording { numbers }
    }
  }
}

// Returns the numbers that were known when the command wrote `current`, if it could have.
fn written_with(original: Prose, current: Str, known: Numbers) -> Numbers? {
  claim if result is some(numbers) {
    numbers.is_part_of(known) and is_same_text(current, original.rewritten(Wording { numbers }))
  }

  claim if is_same_text(current, original.draft(false)) { result is not none }

  if is_same_text(current, original.draft(false)) { return Numbers.new() }
  numbers = original.guess_numbers(current, known)
  if is_same_text(current, original.rewritten(Wording { numbers })) { numbers } else { none }
}
