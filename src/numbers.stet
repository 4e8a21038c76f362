// The table of old and new ticket numbers.

pub type Number = Int where it >= 1

pub type Numbers {
  pub readonly new_by_old: Map<Number, Number> = Map(),
  old_by_new: Map<Number, Number> = Map(),
}
  // No two old tickets share a new number.
  claim every old_number, new_number in @new_by_old { @old_by_new.get(new_number) == old_number }

pub Numbers is StandIn {
  fn stand_in(self) -> Map<Number, Number> { copy @new_by_old }

  fn from_stand_in(take new_by_old: Map<Number, Number>) -> Numbers? {
    var numbers = Numbers.new()
    for old_number, new_number in new_by_old {
      numbers.add(old_number, new_number) catch _ { return none }
    }

    numbers
  }
}

pub type Clash =
  | two_copies(old_number: Number, first: Number, second: Number)
  | shared_copy(new_number: Number, first: Number, second: Number)

Clash is Shown {
  fn text(self) -> LogLine {
    match self {
      :two_copies(old_number, first, second) =>
        "old ticket {old_number} has two copies, {first} and {second}, so remove one"
      :shared_copy(new_number, first, second) =>
        "the new tracker gave the number {new_number} to both old tickets {first} and {second}"
    }
  }
}

pub fn Numbers.new() -> Numbers { Numbers {} }

pub fn Numbers.get(self, old_number: Number) -> Number? { @new_by_old.get(old_number) }

pub fn Numbers.add(edit self, old_number: Number, new_number: Number) {
  claim if succeeds { @get(old_number) == new_number }
  claim every other: Number { other == old_number or @get(other) == (old self).get(other) }

  // A ticket's new number never changes.
  claim if (old self).get(old_number) is some(first) { @get(old_number) == first }

  if @get(old_number) is some(first) and first != new_number {
    fail Clash.two_copies(old_number, first, new_number)
  }

  if @old_by_new.get(new_number) is some(first) and first != old_number {
    fail Clash.shared_copy(new_number, first, old_number)
  }

  @new_by_old[old_number] = new_number
  @old_by_new[new_number] = old_number
}

// Returns the part of the table that has these old numbers.
pub fn Numbers.only(self, old_numbers: [Number]) -> Numbers {
  claim result.is_part_of(self)
  claim every old_number in old_numbers { result.get(old_number) == @get(old_number) }

  var part = Numbers.new()
  for old_number in old_numbers {
    new_number = @get(old_number) else continue
    part.new_by_old[old_number] = new_number
    part.old_by_new[new_number] = old_number
  }

  part
}

pub spec fn Numbers.is_part_of(self, whole: Numbers) -> Bool {
  every old_number, new_number in @new_by_old { whole.get(old_number) == new_number }
}

test "each old number is paired with one new number" {
  var numbers = Numbers.new()
  numbers.add(1, 2)
  numbers.add(2, 1)
  numbers.add(1, 2)
  expect numbers.add(1, 3) fails Clash.two_copies(1, 2, 3)
  expect numbers.add(3, 2) fails Clash.shared_copy(2, 1, 3)
  expect numbers.get(1) == 2 and numbers.get(2) == 1 and numbers.get(3) is none
}
