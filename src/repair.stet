// Decides what a ticket's copy still needs, once all of the new numbers are known.
//
// The new text always comes from the old tracker's. The copy's own text is only compared, to see
// whether it's still as the command wrote it, so no rerun can rewrite anything twice.
import ./numbers { Number, Numbers }
import ./plan
import ./prose { Prose }
import ./target { Changes }
import ./wording { Wording }

pub type Verdict<T: Copy> =
  | keep
  | set(T)
  | conflict  // Somebody has changed the copy or the original, so the copy is left alone.

pub fn Verdict.new_value(self) -> T? {
  if self is :set(value) { value } else { none }
}

// `replacing` is the wording that the copy has until then.
pub data Rewrite { text: Text, replacing: Wording }

pub data Needs { title: Verdict<Rewrite>, body: Verdict<Rewrite>, parent: Verdict<Number> }

// What earlier runs and removals mean for one copy.
pub data Past {
  may_link: Bool,  // false if its parent link, or the parent itself, has been removed
  title: History,
  body: History,
}

// What's known of how the command last wrote a text. If it isn't in the journal, that was with
// neither setting, and `marks` are the mentions that a finished run left marked, if one has seen
// it.
pub type History = noted(List<Wording>) | plain(marks: Set<Text>?)

pub fn of_ticket(original: plan.Ticket, current: target.Ticket, now: Wording, past: Past) -> Needs {
  claim result.title == of_text(original.title, current.title, now, past.title)
  claim result.body == of_text(original.body, current.body else "", now, past.body)

  // A copy with no parent gets the copy of its original's, and no other copy gets one.
  claim result.parent.new_value()
    == if past.may_link and current.parent is none and original.old_parent is some(parent) {
      now.numbers.new_by_old.get(parent)
    } else {
      none
    }

  is_kept_off = current.parent is none and not past.may_link
  Needs {
    title: of_text(original.title, current.title, now, past.title),
    body: of_text(original.body, current.body else "", now, past.body),
    parent: if is_kept_off {
      :keep
    } else {
      of_parent(original.new_parent(now.numbers), current.parent)
    },
  }
}

pub fn Needs.changes(self) -> Changes {
  claim every text: Text {
    (result.title == text) == (@title is :set(rewrite) and rewrite.text == text)
  }

  claim every text: Text {
    (result.body == text) == (@body is :set(rewrite) and rewrite.text == text)
  }

  claim every parent: Number { (result.parent == parent) == (@parent == :set(parent)) }

  Changes {
    title: @title.new_value()?.text,
    body: @body.new_value()?.text,
    parent: @parent.new_value(),
  }
}

pub fn Needs.conflicts(self) -> List<Text> {
  claim result.is_empty() == not (@title is :conflict or @body is :conflict or @parent is :conflict)

  var conflicts = List<Text>()
  if @title is :conflict {
    conflicts.push("the title has changed, so check its mentions")
  }

  if @body is :conflict {
    conflicts.push("the body has changed, so check its mentions")
  }

  if @parent is :conflict { conflicts.push("it has been given another parent") }
  conflicts
}

// Whether a text's copy has to be looked at.
pub fn has_references(original: Prose, now: Wording, history: History) -> Bool {
  original.has_mentions() or original.uses_settings(now) or history is :noted(_)
}

pub fn of_text(original: Prose, current: Str, now: Wording, history: History) -> Verdict<Rewrite> {
  // Only what the command wrote is overwritten, and only with the original, rewritten once.
  claim if result is :set(rewrite) {
    rewrite.text == original.rewritten(now)
      and is_same_text(current, original.rewritten(rewrite.replacing))
      and is_unedited(original, current, now.numbers, history)
  }

  // A text that has ever needed a repair is left alone in silence only if it's already right. What
  // the command wrote is repaired, and anything else is reported.
  spec is_done =
    stays_a_draft(original, now, history) or is_same_text(current, original.rewritten(now))
  claim (result is :keep) == is_done
  claim if not is_done and is_unedited(original, current, now.numbers, history) {
    result is :set(_)
  }

  // Nothing is missed by not looking at a text with no references.
  claim has_references(original, now, history) or result is :keep

  wanted = original.rewritten(now)
  if is_same_text(current, wanted) or stays_a_draft(original, now, history) { return :keep }
  replacing = last_wording(original, current, now.numbers, history) else return :conflict
  :set(Rewrite { text: wanted, replacing })
}

// Whether the text should read as a draft does, and the command left it that way.
fn stays_a_draft(original: Prose, now: Wording, history: History) -> Bool {
  // Nothing in such a text has a target, and no repair of it is due.
  claim if result {
    original.rewritten(now) == original.draft(now.names is not none) and match history {
      :noted(wordings) => every wording in wordings {
        original.rewritten(wording) == original.rewritten(now)
      }
      :plain(_) => original.draft(false) == original.rewritten(now)
    }
  }

  claim if now.names is none and history is :plain(_) {
    result == (original.rewritten(now) == original.draft(false))
  }

  draft = original.draft(now.names is not none)
  original.rewritten(now) == draft and match history {
    :noted(wordings) => wordings.all(wording => original.rewritten(wording) == draft)
    :plain(_) => original.draft(false) == draft
  }
}

// An old mark that a finished run had replaced is somebody's edit.
spec fn is_unedited(original: Prose, current: Str, known: Numbers, history: History) -> Bool {
  match history {
    :noted(wordings) => any wording in wordings {
      is_same_text(current, original.rewritten(wording))
    }
    :plain(marks) => written_with(original, current, known) is some(numbers)
      and (marks is not some(left)
        or every digits in original.unknown(numbers) { left.has(digits) })
  }
}

// Returns the wording of a copy that's as the command last wrote it.
pub fn last_wording(original: Prose, current: Str, known: Numbers, history: History) -> Wording? {
  claim (result is not none) == is_unedited(original, current, known, history)
  claim if result is some(wording) { is_same_text(current, original.rewritten(wording)) }

  match history {
    :noted(wordings) =>
      wordings.first_where(wording => is_same_text(current, original.rewritten(wording)))
    :plain(marks) => {
      numbers = try written_with(original, current, known)
      if marks is some(left) and not original.unresolved(numbers).all(digits => left.has(digits)) {
        return none
      }

      Wording { numbers }
    }
  }
}

// Returns the wording of a comment's copy, or none if somebody has changed it, other than by
// bringing it up to date.
pub fn comment_wording(original: Prose, current: Str, now: Wording, history: History) -> Wording? {
  // The copy is the original in just that wording.
  claim if result is some(wording) { is_same_text(current, original.rewritten(wording)) }

  // Unless the journal says otherwise, its new numbers are the right ones.
  claim if result is some(wording) and history is :plain(_) {
    wording.numbers.is_part_of(now.numbers)
  }

  // One that's as the journal says it was sent never counts as changed.
  claim if history is :noted(_) and is_unedited(original, current, now.numbers, history) {
    result is not none
  }

  up_to_date = original.part_of(now)
  if is_same_text(current, original.rewritten(up_to_date)) { return up_to_date }
  wording = try last_wording(original, current, now.numbers, history)
  if history is :plain(some(marks)) and marks != Set.of(original.unresolved(wording.numbers)) {
    return none
  }

  wording
}

// Returns the numbers that were known when the command wrote `current`, if it could have.
pub fn written_with(original: Prose, current: Str, known: Numbers) -> Numbers? {
  claim if result is some(numbers) {
    numbers.is_part_of(known) and is_same_text(current, original.rewritten(Wording { numbers }))
  }

  claim if is_same_text(current, original.draft(false)) { result is not none }

  if is_same_text(current, original.draft(false)) { return Numbers.new() }
  numbers = original.guess_numbers(current, known)
  if is_same_text(current, original.rewritten(Wording { numbers })) { numbers } else { none }
}

pub fn of_parent(wanted: Number?, current: Number?) -> Verdict<Number> {
  claim result.new_value() == if current is none { wanted } else { none }
  claim (result is :conflict) == (wanted is not none and current is not none and current != wanted)

  parent = wanted else return :keep
  if current is none { :set(parent) } else if current == parent { :keep } else { :conflict }
}

// The characters other than ASCII's spaces, tabs and line breaks.
spec fn visible(text: [u8]) -> [Int] { utf8_chars(text).filter(char => is_visible(char)) }
spec fn is_visible(char: Int) -> Bool { char != 32 and not 9 <= char <= 13 }

// Trackers commonly trim what they store, or change its line endings.
pub fn is_same_text(a: Str, b: Str) -> Bool {
  claim if a == b { result }

  // An edit to anything that can be seen is never overlooked.
  claim if result { visible(a) == visible(b) }

  tidied(a) == tidied(b)
}

pub fn tidied(text: Str) -> Text {
  claim visible(result) == visible(text)

  proof utf8_chars_trimmed(text, char => is_visible(char))
  proof utf8_chars_replaced(text.trim(), "\r\n", "\n", char => is_visible(char))
  text.trim().replace("\r\n", "\n")
}

// Returns the position of the first comment to send. A comment can only be added at the end, so one
// that's missing before a later one's copy can't be sent without breaking their order.
pub fn first_to_send(has_copy: [Bool]) -> Size {
  // No comment is sent twice, or after a later one.
  claim result <= has_copy.size and every at in result..has_copy.size { not has_copy[at] }

  // None is left out that could be sent in order.
  claim result == 0 or has_copy[result - 1]

  if has_copy.find_last_where(is_copied => is_copied) is some(last) { last + 1 } else { 0 }
}
