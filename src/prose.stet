// A text from the old tracker, cut at its references. Rewriting one gives a plain Text, which is
// never cut again, so a new number can't be taken for an old one.
import ./mentions { Found }
import ./numbers { Number, Numbers }

// A mention holds its digits, without the #. They may be too many for any ticket's number.
// A name has no @. An address is any site's, so that a text is cut alike under all settings.
type Piece = kept(Text) | mention(Text) | name(Text) | address(Text)

pub type Prose { pieces: List<Piece> }

spec fn as_written(piece: Piece) -> [u8] {
  match piece {
    :kept(text) | :address(text) => text.bytes
    :name(name) => "@".bytes + name.bytes
    :mention(digits) => "#".bytes + digits.bytes
  }
}

spec fn target_of(digits: Str, numbers: Numbers) -> Number? {
  if digits.to_int() is some(number) and number >= 1 {
    numbers.new_by_old.get(number)
  } else {
    none
  }
}

spec fn as_moved(piece: Piece, numbers: Numbers) -> [u8] {
  match piece {
    :kept(text) | :address(text) => text.bytes
    :name(name) => "@".bytes + name.bytes
    :mention(digits) => match target_of(digits, numbers) {
      some(number) => "#{number}".bytes
      none => "old no. ".bytes + digits.bytes
    }
  }
}

spec fn as_drafted(piece: Piece) -> [u8] {
  match piece {
    :kept(text) | :address(text) => text.bytes
    :name(name) => "@".bytes + name.bytes
    :mention(digits) => "old no. ".bytes + digits.bytes
  }
}

pub fn Prose.of_title(text: Str) -> Prose {
  claim result.pieces.flat_map(piece => as_written(piece)) == text.bytes

  cut(text, mentions.in_title(text))
}

pub fn Prose.of_body(text: Str) -> Prose {
  claim result.pieces.flat_map(piece => as_written(piece)) == text.bytes

  cut(text, mentions.in_body(text))
}

fn piece_of(kind: mentions.Kind, held: Str) -> Piece {
  match kind {
    :mention => :mention(held)
    :name => :name(held)
    :address => :address(held)
  }
}

spec fn holds(piece: Piece, kind: mentions.Kind, bytes: [u8]) -> Bool {
  match piece {
    :kept(_) => false
    :mention(held) => kind is :mention and held.bytes == bytes
    :name(held) => kind is :name and held.bytes == bytes
    :address(held) => kind is :address and held.bytes == bytes
  }
}

fn cut(text: Str, references: [Found]) -> Prose {
  require every found in references {
    found.start <= found.end <= text.size and match found.kind {
      :mention => text.get(found.start - 1) == '#'
      :name => text.get(found.start - 1) == '@'
      :address => true
    }
  }

  // Cutting loses nothing, and adds nothing.
  claim result.pieces.flat_map(piece => as_written(piece)) == text.bytes

  // Each reference that was found becomes one, and what's between them is kept.
  claim result.pieces.size == 2 * references.size + 1
  claim every at in 0..=references.size { result.pieces[2 * at] is :kept(_) }
  claim every at, found in references {
    holds(result.pieces[2 * at + 1], found.kind, text.bytes[found.start..found.end])
  }

  var pieces = List<Piece>(), done = 0
  for found in references {
    invariant pieces.flat_map(piece => as_written(piece)) == text.bytes[..done]

    kept_end = if found.kind is :address { found.start } else { found.start - 1 }
    pieces.push(:kept(text[done..kept_end]))
    pieces.push(piece_of(found.kind, text[found.start..found.end]))
    done = found.end
  }

  pieces.push(:kept(text[done..]))
  Prose { pieces }
}

fn old_number(digits: Str) -> Number? { Number.of(try digits.to_int()) }
fn new_number(digits: Str, numbers: Numbers) -> Number? { numbers.get(try old_number(digits)) }

// The mark of an old number has no #, so the new tracker can't link it to a ticket of its own.
pub fn Prose.rewritten(self, numbers: Numbers) -> Text {
  // Each mention is looked up once, by its old number, and all else is kept.
  claim result.bytes == @pieces.flat_map(piece => as_moved(piece, numbers))

  var text = ""
  for at, piece in @pieces {
    invariant text.bytes == @pieces[..at].flat_map(each => as_moved(each, numbers))

    match piece {
      :kept(kept) | :address(kept) => text.add(kept)
      :name(name) => text.add("@{name}")
      :mention(digits) => if new_number(digits, numbers) is some(number) {
        text.add("#{number}")
      } else {
        text.add("old no. {digits}")
      }
    }
  }

  text
}

// A ticket is created with all of its mentions marked as old numbers. Left as they were, they would
// link to, and notify, whichever tickets have those numbers in the new tracker.
pub fn Prose.draft(self) -> Text {
  claim result.bytes == @pieces.flat_map(piece => as_drafted(piece))

  @rewritten(Numbers.new())
}

// Returns the numbers that `text` was rewritten with, supposing that it's this one, rewritten when
// only some of them were known. Spaces don't count, since a tracker may have changed them.
pub fn Prose.guess_numbers(self, text: Str, numbers: Numbers) -> Numbers {
  claim result.is_part_of(numbers)

  shown = text.bytes.filter(byte => not byte.is_space())
  var at = 0, used = List<Number>()
  for piece in @pieces {
    match piece {
      :kept(kept) | :address(kept) => at += kept.bytes.count(byte => not byte.is_space())
      :name(name) => at += "@".size + name.size
      :mention(digits) => if shown.get(at) == '#'
          and old_number(digits) is some(number)
          and numbers.get(number) is some(new) {
        used.push(number)
        at += "#{new}".size
      } else {
        at += "oldno.".size + digits.size
      }
    }
  }

  numbers.only(used)
}

pub fn Prose.has_mentions(self) -> Bool {
  // A text without any never needs repair.
  claim result or every numbers: Numbers { @rewritten(numbers) == @draft() }

  @pieces.any(piece => piece is :mention(_))
}

// The digits of each mention with no known target.
pub spec fn Prose.unknown(self, numbers: Numbers) -> [Text] {
  @pieces.filter_map(piece => if piece is :mention(digits) and target_of(digits, numbers) is none {
    some(digits)
  } else {
    none
  })
}

// Returns the digits of each mention that `rewritten` marks as an old number.
pub fn Prose.unresolved(self, numbers: Numbers) -> List<Text> {
  claim result == @unknown(numbers)
  claim every piece in @pieces {
    if piece is :mention(digits) { result.has(digits) == (target_of(digits, numbers) is none) }
  }

  var unknown = List<Text>()
  for piece in @pieces {
    if piece is :mention(digits) and new_number(digits, numbers) is none { unknown.push(digits) }
  }

  unknown
}
