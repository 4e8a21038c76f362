// The setting `links`, which says where the two trackers show their tickets.
import json { Json }
import ./numbers { Number }

// An old ticket's page is `site`, `old_path` and its number. A new one's is `new` and its number.
// The JSON reader takes it with fields missing, so that `mistake` can name them in full.
pub data Sites { site: Text = "", old_path: Text?, new: Text = "" }

pub Sites is Json { old_path as "old" }

// Returns what's wrong with the setting, if anything is.
pub fn Sites.mistake(self) -> Text? {
  if not is_web_address(@site) { return "links.site must be an http or https address" }
  if not @site.ends_with("/") { return "links.site must end with /" }
  if @old_path is none { return "links.old is needed" }
  if not is_web_address(@new) { return "links.new must be an http or https address" }
  if @is_old(@new) {
    return "links.new can't be one of the old tracker's addresses"
  }

  none
}

fn is_web_address(text: Str) -> Bool { split(text) is not none and Url.raw_parts(text) is not none }

// Returns the host of an http or https address, and all that follows it.
fn split(address: Str) -> (Str, Str)? {
  (scheme, some(rest)) = address.cut_text("://") else return none
  if not scheme.equals_no_case_ascii("http") and not scheme.equals_no_case_ascii("https") {
    return none
  }

  slash = rest.find_or_end('/')
  (rest[..slash], rest[slash..])
}

// Returns what follows `site` in an old address.
fn Sites.page(self, address: Str) -> Text? {
  (site_host, site_path) = try split(@site)
  (host, path) = try split(address)
  if not host.equals_no_case_ascii(site_host) { return none }
  path.strip_prefix(site_path)
}

pub fn Sites.is_old(self, address: Str) -> Bool { @page(address) is not none }

// Returns the old number, if the address is a link to a ticket.
pub fn Sites.ticket(self, address: Str, is_bare: Bool) -> Number? {
  page = try @page(address)
  rest = try page.strip_prefix(try @old_path)
  tail_start = rest.find_in(tail_marks) else rest.size
  if is_bare and not is_plain(rest[tail_start..]) { return none }
  digits = rest[..tail_start].trim_suffix("/")
  if digits.bytes is not ['1'..='9', ..] { return none }
  Number.of(try digits.to_int())
}

const tail_marks = ascii_set("#?")
const tail_punctuation = ascii_set("#?=&%+_-.:")

// A link's tail is dropped, and a bare one may have run on into the words after it.
fn is_plain(tail: [u8]) -> Bool {
  tail.all(byte => byte.is_letter() or byte.is_digit() or tail_punctuation.has(byte))
    and not tail.contains("..")
    and not tail.contains("--")
}
