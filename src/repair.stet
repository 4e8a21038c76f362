// Decides what a ticket's copy still needs, once all of the new numbers are known.
//
// The new text always comes from the old tracker's. The copy's own text is only compared, to see
// whether it's still the draft, so no rerun can rewrite a mention twice.
import ./numbers { Number, Numbers }
import ./prose { Prose }

pub type Verdict<T: Copy> =
  | keep
  | set(T)
  | conflict  // Somebody has changed the copy or the original, so the copy is left alone.

pub fn Verdict.new_value(self) -> T? {
  if self is :set(value) { value } else { none }
}

pub fn of_text(original: Prose, current: Str, known: Numbers) -> Verdict<Text> {
  // Only a draft is overwritten, and only with the original, rewritten once.
  claim if result is :set(text) {
    text == original.rewritten(known) and is_same_text(current, original.draft())
  }

  wanted = original.rewritten(known)
  if wanted == original.draft() or is_same_text(current, wanted) { return :keep }
  if is_same_text(current, original.draft()) { :set(wanted) } else { :conflict }
}

pub fn of_parent(wanted: Number?, current: Number?) -> Verdict<Number> {
  claim result.new_value() == if current is none { wanted } else { none }

  parent = wanted else return :keep
  if current is none { :set(parent) } else if current == parent { :keep } else { :conflict }
}

// Trackers commonly trim what they store, or change its line endings.
pub fn is_same_text(a: Str, b: Str) -> Bool {
  a.trim().replace("\r\n", "\n") == b.trim().replace("\r\n", "\n")
}

// Returns the position of the first comment to send. A comment can only be added at the end, so one
// that's missing before a later one's copy can't be sent without breaking their order.
pub fn first_to_send(has_copy: [Bool]) -> Size {
  // No comment is sent twice, or after a later one.
  claim result <= has_copy.size and every at in result..has_copy.size { not has_copy[at] }

  // None is left out that could be sent in order.
  claim result == 0 or has_copy[result - 1]

  if has_copy.find_last_where(is_copied => is_copied) is some(last) { last + 1 } else { 0 }
}
