// Decides what a ticket's copy still needs, once all of the new numbers are known.
//
// The new text always comes from the old tracker's. The copy's own text is only compared, to see
// whether it's still as the command wrote it, so no rerun can rewrite anything twice.
import ./history { History }
import ./numbers { Number }
import ./passage { Passage }
import ./plan
import ./prose { Prose }
import ./same_text { is_same_text }
import ./target { Changes }
import ./wording { Wording }

pub type Verdict<T: Copy> =
  | keep
  | set(T)
  | conflict  // Somebody has changed the copy or the original, so the copy is left alone.

pub fn Verdict.new_value(self) -> T? {
  if self is :set(value) { value } else { none }
}

// `replacing` is the wording that the copy has until then.
pub data Rewrite { text: Text, replacing: Wording }

pub data Needs { title: Verdict<Rewrite>, body: Verdict<Rewrite>, parent: Verdict<Number> }

// What earlier runs and removals mean for one copy.
pub data Past {
  may_link: Bool,  // false if its parent link, or the parent itself, has been removed
  title: History,
  body: History,
}

pub fn of_ticket(original: plan.Ticket, current: target.Ticket, now: Wording, past: Past) -> Needs {
  claim result.title == of_text(original.title, current.title, now, past.title)
  claim result.body == of_text(original.body, current.body else "", now, past.body)

  // A copy with no parent gets the copy of its original's, and no other copy gets one.
  claim result.parent.new_value()
    == if past.may_link and current.parent is none and original.old_parent is some(parent) {
      now.numbers.new_by_old.get(parent)
    } else {
      none
    }

  is_kept_off = current.parent is none and not past.may_link
  Needs {
    title: of_text(original.title, current.title, now, past.title),
    body: of_text(original.body, current.body else "", now, past.body),
    parent: if is_kept_off {
      :keep
    } else {
      of_parent(original.new_parent(now.numbers), current.parent)
    },
  }
}

// Returns the ticket's title and its body, each with what its copy needs.
pub fn Needs.of_texts(self, original: plan.Ticket) -> [(Passage, read Verdict<Rewrite>); 2] {
  [title, body] = Passage.title_and_body(original)
  [(title, @title), (body, @body)]
}

pub fn Needs.has_changes(self) -> Bool {
  @title is :set(_) or @body is :set(_) or @parent is :set(_)
}

pub fn Needs.changes(self) -> Changes {
  claim every text: Text {
    (result.title == text) == (@title is :set(rewrite) and rewrite.text == text)
  }

  claim every text: Text {
    (result.body == text) == (@body is :set(rewrite) and rewrite.text == text)
  }

  claim every parent: Number { (result.parent == parent) == (@parent == :set(parent)) }

  Changes {
    title: @title.new_value()?.text,
    body: @body.new_value()?.text,
    parent: @parent.new_value(),
  }
}

pub fn Needs.conflicts(self) -> List<Text> {
  claim result.is_empty() == not (@title is :conflict or @body is :conflict or @parent is :conflict)

  var conflicts = List<Text>()
  if @title is :conflict {
    conflicts.push("the title has changed, so check its mentions")
  }

  if @body is :conflict {
    conflicts.push("the body has changed, so check its mentions")
  }

  if @parent is :conflict { conflicts.push("it has been given another parent") }
  conflicts
}

// Whether a text's copy has to be looked at.
pub fn has_references(original: Prose, now: Wording, history: History) -> Bool {
  original.has_mentions() or original.uses_settings(now) or history.has_had_settings()
}

pub fn of_text(original: Prose, current: Str, now: Wording, history: History) -> Verdict<Rewrite> {
  // Only what the command wrote is overwritten, and only with the original, rewritten once.
  claim if result is :set(rewrite) {
    rewrite.text == original.rewritten(now)
      and is_same_text(current, original.rewritten(rewrite.replacing))
      and history.is_unedited(original, current, now.numbers)
  }

  // A text that has ever needed a repair is left alone in silence only if it's already right. What
  // the command wrote is repaired, and anything else is reported.
  spec is_done =
    stays_a_draft(original, now, history) or is_same_text(current, original.rewritten(now))
  claim (result is :keep) == is_done
  claim if not is_done and history.is_unedited(original, current, now.numbers) { result is :set(_) }

  // Nothing is missed by not looking at a text with no references.
  claim has_references(original, now, history) or result is :keep

  wanted = original.rewritten(now)
  if is_same_text(current, wanted) or stays_a_draft(original, now, history) { return :keep }
  replacing = history.last_wording(original, current, now.numbers) else return :conflict
  :set(Rewrite { text: wanted, replacing })
}

// Whether the text should read as a draft does, and the command left it that way.
fn stays_a_draft(original: Prose, now: Wording, history: History) -> Bool {
  // Nothing in such a text has a target, and no repair of it is due.
  claim result
    == (original.rewritten(now) == original.draft(now.names is not none)
      and history.was_left_as(original, original.rewritten(now)))

  claim if now.names is none and not history.has_had_settings() {
    result == (original.rewritten(now) == original.draft(false))
  }

  draft = original.draft(now.names is not none)
  original.rewritten(now) == draft and history.was_left_as(original, draft)
}

// Returns the wording of a comment's copy, or none if somebody has changed it, other than by
// bringing it up to date.
pub fn comment_wording(original: Prose, current: Str, now: Wording, history: History) -> Wording? {
  // The copy is the original in just that wording.
  claim if result is some(wording) { is_same_text(current, original.rewritten(wording)) }

  // Unless a setting has applied to it, its new numbers are the right ones.
  claim if result is some(wording) and not history.has_had_settings() {
    wording.numbers.is_part_of(now.numbers)
  }

  // With a setting, one that's as it was sent never counts as changed.
  claim if history.has_had_settings() and history.is_unedited(original, current, now.numbers) {
    result is not none
  }

  up_to_date = original.part_of(now)
  if is_same_text(current, original.rewritten(up_to_date)) { return up_to_date }
  wording = try history.last_wording(original, current, now.numbers)
  if history.marks() is some(marks) and marks != Set.of(original.unresolved(wording.numbers)) {
    return none
  }

  wording
}

pub fn of_parent(wanted: Number?, current: Number?) -> Verdict<Number> {
  claim result.new_value() == if current is none { wanted } else { none }
  claim (result is :conflict) == (wanted is not none and current is not none and current != wanted)

  parent = wanted else return :keep
  if current is none { :set(parent) } else if current == parent { :keep } else { :conflict }
}

// Returns the position of the first comment to send. A comment can only be added at the end, so one
// that's missing before a later one's copy can't be sent without breaking their order.
pub fn first_to_send(has_copy: [Bool]) -> Size {
  // No comment is sent twice, or after a later one.
  claim result <= has_copy.size and every at in result..has_copy.size { not has_copy[at] }

  // None is left out that could be sent in order.
  claim result == 0 or has_copy[result - 1]

  if has_copy.find_last_where(is_copied => is_copied) is some(last) { last + 1 } else { 0 }
}
