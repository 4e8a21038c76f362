// All that decides how an old text reads in the new tracker.
import ./numbers { Number, Numbers }
import ./sites { Sites }

pub data Wording {
  numbers: Numbers = Numbers.new(),
  links: Sites? = none,            // Without it, addresses stay as they are.
  names: Map<Text, Text>? = none,  // Without it, names do.
}

// A ticket is created with all of its mentions and names marked. Left as they were, they would link
// to, and notify, whichever tickets and people have those numbers and names in the new tracker.
pub fn Wording.draft(links: Sites?, has_names: Bool) -> Wording {
  Wording { links, names: if has_names { some(Map<Text, Text>()) } else { none } }
}

// Returns the old number, if the address is a link to a ticket.
pub fn Wording.linked_ticket(self, address: Str, is_bare: Bool) -> Number? {
  (try @links).ticket(address, is_bare)
}

pub fn Wording.is_old(self, address: Str) -> Bool {
  @links is some(sites) and sites.is_old(address)
}

// Returns the address of the copy, if this is a link to a ticket that's known.
pub fn Wording.new_address(self, address: Str, is_bare: Bool) -> Text? {
  number = try @numbers.get(try @linked_ticket(address, is_bare))
  "{(try @links).new}{number}"
}
