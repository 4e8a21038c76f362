// A text from the old tracker, cut at its references. Rewriting one gives a plain Text, which is
// never cut again, so a new number or name can't be taken for an old one.
import ./markdown/mentions { Found }
import ./numbers { Number, Numbers }
import ./wording { Wording }

// A mention holds its digits, without the #. They may be too many for any ticket's number.
// A name has no @. An address is any site's, so that a text is cut alike under all settings.
type Piece = kept(Text) | mention(Text) | name(Text) | address(Text, is_bare: Bool)

pub type Prose { pieces: List<Piece> }

spec fn as_written(piece: Piece) -> [u8] {
  match piece {
    :kept(text) | :address(text, _) => text.bytes
    :name(name) => "@".bytes + name.bytes
    :mention(digits) => "#".bytes + digits.bytes
  }
}

spec fn target_of(digits: Str, numbers: Numbers) -> Number? {
  if digits.to_int() is some(number) and number >= 1 {
    numbers.new_by_old.get(number)
  } else {
    none
  }
}

spec fn copy_linked_by(address: Str, is_bare: Bool, wording: Wording) -> Number? {
  if wording.links is some(sites) and sites.ticket(address, is_bare) is some(number) {
    wording.numbers.new_by_old.get(number)
  } else {
    none
  }
}

spec fn as_moved(piece: Piece, wording: Wording) -> [u8] {
  match piece {
    :kept(text) => text.bytes
    :mention(digits) => match target_of(digits, wording.numbers) {
      some(number) => "#{number}".bytes
      none => "old no. ".bytes + digits.bytes
    }
    :name(name) => match wording.names {
      some(entries) => match entries.get(name) {
        some(entry) => "@".bytes + entry.bytes
        none => "@ ".bytes + name.bytes
      }
      none => "@".bytes + name.bytes
    }
    :address(address, is_bare) => if wording.links is some(sites)
        and copy_linked_by(address, is_bare, wording) is some(number) {
      sites.new.bytes + signed_decimal(number)
    } else {
      address.bytes
    }
  }
}

spec fn as_drafted(piece: Piece, has_names: Bool) -> [u8] {
  match piece {
    :kept(text) | :address(text, _) => text.bytes
    :mention(digits) => "old no. ".bytes + digits.bytes
    :name(name) => if has_names { "@ ".bytes + name.bytes } else { "@".bytes + name.bytes }
  }
}

// ## Cutting

pub fn Prose.of_title(text: Str) -> Prose {
  claim result.pieces.flat_map(piece => as_written(piece)) == text.bytes

  cut(text, mentions.in_title(text))
}

pub fn Prose.of_body(text: Str) -> Prose {
  claim result.pieces.flat_map(piece => as_written(piece)) == text.bytes

  cut(text, mentions.in_body(text))
}

fn piece_of(kind: mentions.Kind, held: Str) -> Piece {
  match kind {
    :mention => :mention(held)
    :name => :name(held)
    :address(is_bare) => :address(held, is_bare)
  }
}

spec fn holds(piece: Piece, kind: mentions.Kind, bytes: [u8]) -> Bool {
  match piece {
    :kept(_) => false
    :mention(held) => kind is :mention and held.bytes == bytes
    :name(held) => kind is :name and held.bytes == bytes
    :address(held, is_bare) => kind == :address(is_bare) and held.bytes == bytes
  }
}

fn cut(text: Str, references: [Found]) -> Prose {
  require every found in references {
    found.start <= found.end <= text.size and match found.kind {
      :mention => text.get(found.start - 1) == '#'
      :name => text.get(found.start - 1) == '@'
      :address(_) => true
    }
  }

  // Cutting loses nothing, and adds nothing.
  claim result.pieces.flat_map(piece => as_written(piece)) == text.bytes

  // Each reference that was found becomes one, and what's between them is kept.
  claim result.pieces.size == 2 * references.size + 1
  claim every at in 0..=references.size { result.pieces[2 * at] is :kept(_) }
  claim every at, found in references {
    holds(result.pieces[2 * at + 1], found.kind, text.bytes[found.start..found.end])
  }

  var pieces = List<Piece>(), done = 0
  for found in references {
    kept_end = if found.kind is :address(_) { found.start } else { found.start - 1 }
    pieces.push(:kept(text[done..kept_end]))
    pieces.push(piece_of(found.kind, text[found.start..found.end]))
    done = found.end
  }

  pieces.push(:kept(text[done..]))
  Prose { pieces }
}

// ## Rewriting

fn old_number(digits: Str) -> Number? { Number.of(try digits.to_int()) }
fn new_number(digits: Str, numbers: Numbers) -> Number? { numbers.get(try old_number(digits)) }

// The mark of an old number has no #, so the new tracker can't link it to a ticket of its own.
inline fn spell_mention(digits: Str, new: Number?) -> Text {
  if new is some(number) { "#{number}" } else { "old no. {digits}" }
}

// The space that marks a name keeps the new tracker from taking it for one of its own people.
fn Piece.rewritten(self, wording: Wording) -> Text {
  claim result.bytes == as_moved(self, wording)

  match self {
    :kept(text) => text
    :mention(digits) => spell_mention(digits, new_number(digits, wording.numbers))
    :name(name) => {
      entries = wording.names else return "@{name}"
      entry = entries.get(name) else return "@ {name}"
      "@{entry}"
    }
    :address(address, is_bare) => wording.new_address(address, is_bare) else address
  }
}

pub fn Prose.rewritten(self, wording: Wording) -> Text {
  // Each reference is looked up once, as the old text has it, and all else is kept.
  claim result.bytes == @pieces.flat_map(piece => as_moved(piece, wording))

  var text = ""
  for piece in @pieces { text.add(piece.rewritten(wording)) }

  text
}

// Returns the text that a ticket is created with.
pub fn Prose.draft(self, has_names: Bool) -> Text {
  claim result.bytes == @pieces.flat_map(piece => as_drafted(piece, has_names))

  @rewritten(Wording.draft(none, has_names))
}

// ## What a text depends on

pub fn Prose.has_mentions(self) -> Bool {
  // A text without any never needs repair, unless a setting applies to it.
  claim result or every numbers: Numbers { @rewritten(Wording { numbers }) == @draft(false) }

  @pieces.any(piece => piece is :mention(_))
}

// Whether it has an old address or a name whose setting is on.
pub fn Prose.uses_settings(self, wording: Wording) -> Bool {
  // Any other text reads as it would with neither setting.
  claim result or @rewritten(wording) == @rewritten(Wording { numbers: wording.numbers })

  @pieces.any(piece => match piece {
    :kept(_) | :mention(_) => false
    :name(_) => wording.names is not none
    :address(address, _) => wording.is_old(address)
  })
}

fn Piece.old_ticket(self, wording: Wording) -> Number? {
  match self {
    :kept(_) | :name(_) => none
    :mention(digits) => old_number(digits)
    :address(address, is_bare) => wording.linked_ticket(address, is_bare)
  }
}

fn Prose.numbers_used(self, wording: Wording) -> Numbers {
  claim result.is_part_of(wording.numbers)
  claim every piece in @pieces {
    if piece.old_ticket(wording) is some(number) {
      result.get(number) == wording.numbers.get(number)
    }
  }

  wording.numbers.only(@pieces.filter_map(piece => piece.old_ticket(wording)))
}

fn Prose.entries_used(self, entries: Map<Text, Text>) -> Map<Text, Text> {
  claim every piece in @pieces {
    if piece is :name(name) { result.get(name) == entries.get(name) }
  }

  var used = Map<Text, Text>()
  for piece in @pieces {
    invariant every name, entry in used { entries.get(name) == entry }

    if piece is :name(name) and entries.get(name) is some(entry) { used[name] = entry }
  }

  used
}

// Returns the wording without the numbers, entries and settings that this text doesn't use.
pub fn Prose.part_of(self, wording: Wording) -> Wording {
  claim @rewritten(result) == @rewritten(wording)
  claim result.numbers.is_part_of(wording.numbers)

  uses_links = @pieces.any(piece => piece is :address(address, _) and wording.is_old(address))
  part = Wording {
    numbers: @numbers_used(wording),
    links: if uses_links { wording.links } else { none },
    names: if wording.names is some(entries) { some(@entries_used(entries)) } else { none },
  }

  prove every piece in @pieces { as_moved(piece, part) == as_moved(piece, wording) }
  part
}

// ## What has no target

// The digits of each mention with no known target.
pub spec fn Prose.unknown(self, numbers: Numbers) -> [Text] {
  @pieces.filter_map(piece => if piece is :mention(digits) and target_of(digits, numbers) is none {
    some(digits)
  } else {
    none
  })
}

// Returns the digits of each mention that `rewritten` marks as an old number.
pub fn Prose.unresolved(self, numbers: Numbers) -> List<Text> {
  claim result == @unknown(numbers)
  claim every piece in @pieces {
    if piece is :mention(digits) { result.has(digits) == (target_of(digits, numbers) is none) }
  }

  var unknown = List<Text>()
  for piece in @pieces {
    if piece is :mention(digits) and new_number(digits, numbers) is none { unknown.push(digits) }
  }

  unknown
}

// Whether it's a mention, or a link or a name whose setting is on, and has no target.
spec fn dangles(piece: Piece, wording: Wording) -> Bool {
  match piece {
    :kept(_) => false
    :mention(digits) => target_of(digits, wording.numbers) is none
    :name(name) => wording.names is some(entries) and not entries.has(name)
    :address(address, is_bare) =>
      wording.is_old(address) and copy_linked_by(address, is_bare, wording) is none
  }
}

spec fn as_listed(piece: Piece) -> [u8] {
  if piece is :mention(digits) { digits.bytes } else { as_written(piece) }
}

fn Piece.to_list(self, written: Wording, now: Wording) -> Text? {
  claim (result is not none)
    == (dangles(self, now) or as_moved(self, written) != as_moved(self, now))
  claim if result is some(reference) { reference.bytes == as_listed(self) }

  (reference, is_unknown) = match self {
    :kept(_) => return none
    :mention(digits) => ("{digits}", new_number(digits, now.numbers) is none)
    :name(name) => ("@{name}", now.names is some(entries) and not entries.has(name))
    :address(address, is_bare) =>
      ("{address}", now.is_old(address) and now.new_address(address, is_bare) is none)
  }

  if is_unknown or @rewritten(written) != @rewritten(now) { reference } else { none }
}

// Returns the references to list for a copy that has the wording `written`, in order.
pub fn Prose.to_list(self, written: Wording, now: Wording) -> List<Text> {
  // It has just those with no target, and those that don't read as they now should.
  claim every piece in @pieces {
    if dangles(piece, now) or as_moved(piece, written) != as_moved(piece, now) {
      any reference in result { reference.bytes == as_listed(piece) }
    }
  }

  claim every reference in result {
    any piece in @pieces {
      reference.bytes == as_listed(piece)
        and (dangles(piece, now) or as_moved(piece, written) != as_moved(piece, now))
    }
  }

  @pieces.filter_map(piece => piece.to_list(written, now))
}

// ## Recognizing a rewritten text
//
// Both of these follow a copy piece by piece, with each mention as `spell_mention` has it. Neither
// can stand in for the other. A repair needs the one wording that a copy has, and checks a guess at
// it by rewriting. A new folder knows no wording, and only needs a yes or a no for any mix of
// several.

fn size_without_spaces(text: Str) -> Size { text.bytes.count(byte => not byte.is_space()) }

// Returns the numbers that `text` was rewritten with, supposing that it's this one, rewritten with
// neither setting when only some of them were known. Spaces don't count, since a tracker may have
// changed them.
pub fn Prose.guess_numbers(self, text: Str, numbers: Numbers) -> Numbers {
  claim result.is_part_of(numbers)

  shown = text.bytes.filter(byte => not byte.is_space())
  var at = 0, used = List<Number>()
  for piece in @pieces {
    match piece {
      :kept(kept) | :address(kept, _) => at += size_without_spaces(kept)
      :name(name) => at += "@".size + name.size
      :mention(digits) => {
        new = if shown.get(at) == '#' { new_number(digits, numbers) } else { none }
        if new is not none and old_number(digits) is some(number) { used.push(number) }
        at += size_without_spaces(spell_mention(digits, new))
      }
    }
  }

  numbers.only(used)
}

// Whether `text` is this one, with each of its references in any one of the wordings.
pub fn Prose.could_read_as(self, text: [u8], wordings: [Wording]) -> Bool {
  // One form can be the start of another, as @ann is of @ann.lee, so each is followed up.
  var ends = Set.of<Size>([0])
  for piece in @pieces {
    forms = wordings.map(wording => piece.rewritten(wording))
    var next = Set<Size>()
    for at in ends {
      for form in forms {
        if text[at..].starts_with(form) { next.add(at + form.size) }
      }
    }

    ends = next
  }

  ends.has(text.size)
}
