// Finds the references in a Markdown text: mentions such as #12, names such as @ann, and http and
// https addresses. Those in quoted code or inside an address don't count.
import ./blocks
import ./html { CodeElements }
import ./link_syntax
import ./scanning { Span, digit_set, spaces }

// An address is bare if no brackets or quotes show where it ends.
pub type Kind = mention | name | address(is_bare: Bool)

// The bytes of a reference, without a mention's # or a name's @.
pub data Found { kind: Kind, start: Size, end: Size }

// Returns the references in order. No two overlap.
pub fn in_body(text: Str) -> List<Found> {
  var lower = text.lower_ascii().into_bytes()
  elements = CodeElements.of(lower)
  layout = blocks.outside_code(lower, elements)
  for margin in layout.margins {
    for at in margin.start..margin.end { lower[at] = ' ' }
  }

  var finder = Finder { text: lower, elements, row_starts: layout.row_starts }
  for block in layout.blocks { finder.read_block(block) }
  finder.found
}

// A title can have code spans, but it isn't a block of code or a definition, however it starts.
pub fn in_title(text: Str) -> List<Found> {
  lower = text.lower_ascii()
  var finder = Finder { text: lower, elements: CodeElements.of(lower) }
  finder.read_prose(text.size)
  finder.found
}

// `text` is in lower case, and has been read up to `at`.
type Finder {
  text: [u8],
  elements: CodeElements,
  row_starts: [Size] = [],  // of the tables' rows in the blocks that are still to be read
  at: Size = 0,
  block_start: Size? = none,
  is_in_part: Bool = false,
  comment_end: Size = 0,             // of the latest HTML comment
  doubted: Map<Size, Size> = Map(),  // where an element may open, by where it would close
  found: List<Found> = [],
}

fn Finder.read_block(edit self, block: Span) {
  text = @text[..block.end]
  if @at <= block.start {
    @at = block.start
    @block_start = block.start

    // A label is rewritten as the links that use it are, so that they still find it.
    while @at < block.end and link_syntax.definition_at(text, @at) is some(definition) {
      @read_prose(definition.label_end)
      if @at <= definition.destination.start { @add_destination(definition.destination) }
      @at = max(@at, definition.destination.end)
      @read_prose(definition.end)
      if @at > definition.end { break }
      @at = text.skip(@at, spaces)
    }
  }

  // A code span can't run from one row of a table into the next.
  while @row_starts.first() is some(start) and start < block.end {
    @read_prose(start)
    @row_starts = @row_starts[1..]
  }

  @read_prose(block.end)
}

// A code span or an address stops at `end`, but an HTML element can run on past it.
fn Finder.read_prose(edit self, end: Size) {
  if @at >= end { return }
  text = @text[..end]
  last_runs = last_backtick_runs(text, @at)
  while @at < end {
    at = @at
    @at = match text[at..] {
      ['\\', '\\' | '`' | '#' | '@' | '<' | ']', ..] => at + 2
      ['`', ..] => code_span_end(text, at, last_runs)
      ['<', '!', '-', '-', ..] => @read_comment(at + 2, end)
      ['<', ..] => @read_html(text, at) else @read_autolink(text, at) else at + 1
      ['#' | '@' | ':' | 'w', ..] => @read_reference(text, at)
      [']', '(', ..] => @read_link(text, at + 2) else at + 1
      ['=', '"' | '\'', '#' | '@', ..] => at + 3  // as in href="#12" or color="#333"
      else => at + 1
    }
  }
}

// Takes any reference whose #, @ or :// is at `at`, and returns where to go on.
fn Finder.read_reference(edit self, text: [u8], at: Size) -> Size {
  if text[at] == '#' and mention_at(text, at) is some(digits) { @found.push(digits) }
  if text[at] == '@' and name_at(text, at) is some(name) { @found.push(name) }
  if not marks_address(text, at) { return at + 1 }
  end = link_syntax.bare_address_end(text, at)

  // The dashes of a `-->` aren't part of the address before it.
  limit = if at < @comment_end { min(end, @comment_end) } else { end }
  if bare_address(text[..limit], at) is some(address) { @found.push(address) }
  end
}

fn Finder.read_autolink(edit self, text: [u8], start: Size) -> Size? {
  end = try link_syntax.autolink_end(text, start)
  @add_destination(Span { start, end })
  end
}

// Returns where to go on, if the `](` that ends at `start` is a link's.
fn Finder.read_link(edit self, text: [u8], start: Size) -> Size? {
  link = try link_syntax.inline_at(text, start)
  @add_destination(link.destination)
  @read_part(link.title)
}

// A destination may be in angle brackets.
fn Finder.add_destination(edit self, span: Span) {
  has_brackets = @text[span.start..span.end].starts_with("<")
  @add_address(if has_brackets { Span { start: span.start + 1, end: span.end - 1 } } else { span })
}

// Takes an address that fills the span, but for spaces around it.
fn Finder.add_address(edit self, span: Span) {
  start = @text[..span.end].skip(span.start, spaces)
  address = @text[start..span.end].trim_end()
  if address.starts_with("http://") or address.starts_with("https://") {
    @found.push(Found { kind: :address(is_bare: false), start, end: start + address.size })
  }
}

// Reads a part whose backticks and tags can't pair with any outside it, and returns where to go on.
fn Finder.read_part(edit self, part: Span) -> Size {
  @at = part.start
  was_in_part = replace(edit @is_in_part, true)
  @read_prose(part.end)
  @is_in_part = was_in_part
  @at
}

// Returns where to go on after the `<!` that ends at `start`.
fn Finder.read_comment(edit self, start: Size, end: Size) -> Size {
  if start > @comment_end {
    @comment_end = start + (@text[start..].find_bytes("-->") else @text.size - start)
  }

  if @comment_end < end { @read_part(Span { start, end: @comment_end }) } else { start }
}

// Returns where the code element or the tag at `start` ends, if there is one.
fn Finder.read_html(edit self, text: [u8], start: Size) -> Size? {
  if @closing(text, start) is some(closing) {
    if closing.is_sure(text, start, is_block_start: start == @block_start) {
      @close_doubted(closing.start)
      return closing.end
    }

    // The tag may only be talked about, and its closing quoted. So it's read on as Markdown.
    _ = @doubted.get_or_insert(closing.start, start)
  }

  @close_doubted(start)
  tag = try html.tag_at(text, start)
  for value in tag.values {
    match value {
      :address(address) => @add_address(address)
      :caption(caption) => {
        var at = caption.start
        while at < caption.end { at = @read_reference(text[..caption.end], at) }
      }
    }
  }

  tag.end
}

// Returns the closing tag that could end an element that opens at `start`.
fn Finder.closing(self, text: [u8], start: Size) -> html.Closing? {
  closing = try @elements.closing(start)
  if @is_in_part and closing.end > text.size { return none }

  // A template's comment may name a tag that the text below it then uses.
  if closing.reopens and start < @comment_end { none } else { closing }
}

// Reaching a closing tag shows that its element was one after all, and so had no references.
fn Finder.close_doubted(edit self, closing: Size) {
  opening = @doubted.get(closing) else return
  @found.truncate(@found.partition_point(each => each.start < opening))
}

// Whether what marks a bare address, its :// or its www., is at `at`.
fn marks_address(text: [u8], at: Size) -> Bool {
  match text[at..] {
    [':', '/', '/', ..] => true
    ['w', 'w', 'w', '.', next, ..] => (is_ascii_alphanumeric(next) or next >= 0x80)
      and not text[..at].last_items(1).any(is_ascii_alphanumeric)
    else => false
  }
}

const sentence_marks = ascii_set(".,:;!?*_~'")

// Returns the address that the text ends with, if the colon at `colon` follows http or https.
fn bare_address(text: [u8], colon: Size) -> Found? {
  before = try (text[..=colon].strip_suffix("https:") else text[..=colon].strip_suffix("http:"))
  if before is [.., 'a'..='z' | '0'..='9'] | [.., 'a'..='z', '+'] { return none }
  last = try text.find_last_where(byte => not sentence_marks.has(byte))
  Found { kind: :address(is_bare: true), start: before.size, end: last + 1 }
}

fn is_ascii_alphanumeric(byte: u8) -> Bool { byte.is_letter() or byte.is_digit() }

// Underscores are looked past, since `_#12_` is a mention in italics.
fn ends_in_ascii_word(text: [u8]) -> Bool {
  text.last_where(byte => byte != '_') is some(last) and is_ascii_alphanumeric(last)
}

// Returns the digits after the # at `hash`, if they make a mention. Those in `repo#12`, `&#12;`,
// `#12ab` and `#012` don't.
fn mention_at(text: [u8], hash: Size) -> Found? {
  start = hash + 1
  end = text.skip(start, digit_set)
  if end == start or text[start] == '0' { return none }
  if text[..hash].ends_with("&") and text.get(end) == ';' { return none }
  if ends_in_ascii_word(text[..hash]) { return none }
  if text[end..].first_where(byte => byte != '_') is some(after) and is_ascii_alphanumeric(after) {
    return none
  }

  Found { kind: :mention, start, end }
}

// Names have accented Latin letters too. Other scripts may put no space between a name and a word.
fn is_latin_alphanumeric(char: Char) -> Bool {
  match char {
    '×' | '÷' => false
    'a'..='z' | '0'..='9' => true
    '\u{c0}'..='\u{24f}' | '\u{300}'..='\u{36f}' | '\u{1e00}'..='\u{1eff}' => true
    else => false
  }
}

// This looks past underscores, as `ends_in_ascii_word` does, and the later bytes of a character.
fn ends_in_latin_word(text: [u8]) -> Bool {
  last = text.find_last_where(byte => byte is not '_' | 0x80..=0xbf) else return false
  text.decode_char(last) is some((char, _)) and is_latin_alphanumeric(char)
}

// Returns the name after the @ at `sign`. There's none in `bob@ann`, `@ann/tools` or `@https://a`.
fn name_at(text: [u8], sign: Size) -> Found? {
  start = sign + 1
  if not is_latin_alphanumeric((try text.decode_char(start)).0)
      or ends_in_latin_word(text[..sign]) {
    return none
  }

  var at = start, end = start
  while text.decode_char(at) is some((char, size))
      and (is_latin_alphanumeric(char) or char is '.' | '-' | '_') {
    at += size
    if is_latin_alphanumeric(char) { end = at }
  }

  if text[end..].starts_with("/") or text[end..].starts_with("://") { return none }
  Found { kind: :name, start, end }
}

// Returns where the last run of backticks of each length starts. That saves searching the rest of a
// block for each run that's never closed.
fn last_backtick_runs(text: [u8], from: Size) -> Map<Int, Size> {
  var starts = Map<Int, Size>(), at = from
  while text[at..].find('`') is some(distance) {
    start = at + distance
    at = text.skip(start, "`")
    starts[at - start] = start
  }

  starts
}

// A code span is closed by as many backticks as opened it. If it isn't, they're ordinary text.
fn code_span_end(text: [u8], start: Size, last_runs: Map<Int, Size>) -> Size {
  var at = text.skip(start, "`")
  length = at - start
  if not (last_runs.get(length) is some(last) and last >= at) { return at }
  loop {
    run = at + text[at..].find_or_end('`')
    at = text.skip(run, "`")
    if at - run == length { return at }
  }
}
