// Tells a Markdown text's paragraphs and headings from its blocks of code, by CommonMark's rules.
// Whether an indented line is code depends on the quotes and list items around it, so those are
// followed too. So are HTML's code elements and comments, since a line in one can't open a fence.
// A table, which CommonMark lacks, stays part of its paragraph.
import ./html { CodeElements }
import ./scanning { Span, digit_set }

pub data Layout {
  blocks: List<Span> = [],      // the paragraphs and headings, in order
  margins: List<Span> = [],     // the quote markers and indentation between a paragraph's lines
  row_starts: List<Size> = [],  // of the tables' rows, in order
}

// The text has to be in lower case.
pub fn outside_code(text: [u8], elements: CodeElements) -> Layout {
  var reader = Reader { elements }
  var start: Size = if text.starts_with(byte_order_mark) { byte_order_mark.size } else { 0 }
  while start < text.size {
    end = start + (text[start..].find_in(line_breaks) else text.size - start)
    reader.add_line(Line.new(text[..end], start))
    start = if text[end..].starts_with("\r\n") { end + 2 } else { end + 1 }
  }

  Layout { blocks: reader.blocks, margins: reader.margins, row_starts: reader.row_starts }
}

const byte_order_mark = "\u{feff}"
const line_breaks = ascii_set("\r\n")
const tab_width = 4
const code_indent = 4

// ## The blocks that are open

// A list item holds how far its content is indented.
type Container = quote | item(Int)
type Fence { marker: u8, length: Int }
type Leaf = nothing | empty_item | paragraph | comment | fenced(Fence)

type Reader {
  elements: read CodeElements,
  element_end: Size = 0,  // of the latest code element
  is_in_html: Bool = false,  // whether a line of the open paragraph starts a block of HTML
  is_in_table: Bool = false,  // whether the rest of the open paragraph is a table
  last_line: Span = Span { start: 0, end: 0 },  // of the latest block
  containers: List<Container> = [],
  quotes: List<Size> = [],  // where the quotes are in `containers`
  leaf: Leaf = :nothing,
  blocks: List<Span> = [],
  margins: List<Span> = [],
  row_starts: List<Size> = [],
}

fn Reader.add_line(edit self, take line: Line) {
  if line.start < @element_end { return @extend_block(line) }

  var depth = @enter_containers(edit line)
  if depth == @containers.size and @leaf is :fenced(fence) {
    if line.closes(fence) { @leaf = :nothing }
    return
  }

  if depth == @containers.size and @leaf is :comment {
    if line.rest().contains("-->") { @leaf = :nothing }
    return @extend_block(line)
  }

  is_underline = @is_in_paragraph(depth) and not @is_in_table and line.is_underline()
  if is_underline or line.is_blank() { return @start(depth, :nothing) }

  depth = @open_containers(depth, edit line)
  if line.is_blank() { return }

  if line.indent >= code_indent and @leaf is not :paragraph or line.is_rule() {
    @start(depth, :nothing)
  } else if line.fence() is some(fence) {
    @start(depth, :fenced(fence))
  } else if line.is_heading() {
    @start_block(depth, :nothing, line)
  } else if @html_block(line) is some(leaf) {
    @start_block(depth, leaf, line)
  } else {
    if @leaf is :paragraph and not @is_in_table and line.ends_header(@last_line) {
      @is_in_table = true
      @row_starts.push(@last_line.start)
    }

    // A paragraph goes on even if this line leaves out its containers' markers.
    if @leaf is :paragraph { @extend_block(line) } else { @start_block(depth, :paragraph, line) }
    if html.starts_block(line.rest()) { @is_in_html = true }
  }
}

// A <pre> or a comment is a block of its own, unless it's part of other HTML. Returns what's open
// after the line, if it starts such a block.
fn Reader.html_block(self, line: Line) -> Leaf? {
  if line.marker() != '<' or @is_in_html { return none }
  if line.rest().starts_with("<!--") {
    return if line.rest().contains("-->") { :nothing } else { :comment }
  }

  if html.opens(line.rest(), "pre") and @elements.closing(line.at) is not none {
    :nothing
  } else {
    none
  }
}

fn Reader.start_block(edit self, depth: Size, leaf: Leaf, line: Line) {
  @start(depth, leaf)
  @blocks.push(line.span())
  @last_line = line.span()
  @follow_elements(line)
}

fn Reader.extend_block(edit self, line: Line) {
  @blocks[@blocks.size - 1].end = line.text.size
  if line.start < line.at { @margins.push(Span { start: line.start, end: line.at }) }
  if @is_in_table { @row_starts.push(line.at) }
  @last_line = line.span()
  @follow_elements(line)
}

// Notes how far the elements that open in this line run. A tag in the middle of a sentence, or
// between backticks, may only be talked about, so it doesn't count.
fn Reader.follow_elements(edit self, line: Line) {
  rest = line.rest()
  if @leaf is :comment or not (line.starts_with_tag() or rest.trim_end().ends_with(">")) { return }

  first_backtick = rest.find_or_end('`')
  last_backtick = rest.find_last('`') else 0
  for offset, byte in rest {
    at = line.at + offset
    if byte != '<' or at < @element_end { continue }
    if first_backtick < offset < last_backtick or rest[..offset].ends_with("\\") { continue }
    closing = @elements.closing(at) else continue
    if closing.is_sure(line.text, at, is_block_start: offset == 0) { @element_end = closing.end }
  }
}

fn Reader.is_in_paragraph(self, depth: Size) -> Bool {
  @leaf is :paragraph and depth == @containers.size
}

// Closes all but `depth` containers, and starts a block in the innermost one that's left.
fn Reader.start(edit self, depth: Size, leaf: Leaf) {
  @containers.truncate(depth)
  @quotes.truncate(@quotes.partition_point(at => at < depth))
  @leaf = leaf
  @is_in_html = false
  @is_in_table = false
}

// Passes the markers of the open containers that the line continues, and returns how many it does.
fn Reader.enter_containers(self, edit line: Line) -> Size {
  for depth, container in @containers {
    if line.is_blank() {
      // A blank line ends a quote, but only ends a list item that has nothing in it.
      items_end = if @leaf is :empty_item { @containers.size - 1 } else { @containers.size }
      return @quotes.get(@quotes.partition_point(at => at < depth)) else items_end
    }

    match container {
      :quote => if not line.pass_quote_marker() { return depth }
      :item(width) => if line.indent >= width { line.indent -= width } else { return depth }
    }
  }

  @containers.size
}

// Opens a container for each marker that comes next in the line, and returns the new depth.
fn Reader.open_containers(edit self, entered: Size, edit line: Line) -> Size {
  var depth = entered, previous: u8? = none
  while line.marker() is some(marker) {
    // Testing for a rule at each of a line's dashes would take quadratic time.
    if previous != marker and line.is_rule() { break }
    previous = marker

    if line.pass_quote_marker() {
      @start(depth, :nothing)
      @quotes.push(depth)
      @containers.push(:quote)
    } else {
      width = line.pass_item_marker(@is_in_paragraph(depth)) else break
      @start(depth, if line.is_blank() { :empty_item } else { :nothing })
      @containers.push(:item(width))
    }

    depth += 1
  }

  depth
}

// ## One line

// `text` ends where the line does. `at` is the next byte that isn't a space, `column` is its
// column, and `indent` is how many columns before it no container has used.
type Line { text: [u8], start: Size, at: Size, column: Int = 0, indent: Int = 0 }

fn Line.new(text: [u8], start: Size) -> Line {
  var line = Line { text, start, at: start }
  line.pass(0)
  line
}

// Passes a marker of this size, and the spaces after it.
fn Line.pass(edit self, size: Size) {
  @at += size
  @column += size
  @indent = 0
  while @text.get(@at) is some(byte) and byte is ' ' | '\t' {
    width = if byte == '\t' { tab_width - @column % tab_width } else { 1 }
    @at += 1
    @column += width
    @indent += width
  }
}

fn Line.rest(self) -> [u8] { @text[@at..] }
fn Line.span(self) -> Span { Span { start: @at, end: @text.size } }
fn Line.is_blank(self) -> Bool { @at == @text.size }

// Returns the next byte, unless it's indented too far to start a block.
fn Line.marker(self) -> u8? {
  if @indent < code_indent { @text.get(@at) } else { none }
}

fn Line.run_length(self, marker: u8) -> Size {
  @rest().find_where(byte => byte != marker) else @rest().size
}

fn Line.has_space_after(self, size: Size) -> Bool { @rest()[size..] is [] | [' ' | '\t', ..] }
fn Line.ends_after(self, size: Size) -> Bool { @rest()[size..].trim_start().is_empty() }

fn Line.pass_quote_marker(edit self) -> Bool {
  if @marker() != '>' { return false }
  @pass(1)
  if @indent > 0 { @indent -= 1 }
  true
}

// Passes a list item's marker, such as `-` or `2.`, and returns how far its content is indented.
fn Line.pass_item_marker(edit self, is_in_paragraph: Bool) -> Int? {
  digit_count = @rest().skip(0, digit_set)
  is_marker = match try @rest().get(digit_count) {
    '-' | '+' | '*' => digit_count == 0
    '.' | ')' => 1 <= digit_count <= 9
    else => false
  }

  size = digit_count + 1
  if not (is_marker and @has_space_after(size)) { return none }

  can_interrupt =
    not @ends_after(size) and (digit_count == 0 or @rest()[..digit_count].to_int() == 1)
  if is_in_paragraph and not can_interrupt { return none }

  before = @indent
  @pass(size)
  if @is_blank() { return before + size + 1 }
  gap = if @indent > code_indent { 1 } else { @indent }
  @indent -= gap
  before + size + gap
}

// Returns the fence that the line opens.
fn Line.fence(self) -> Fence? {
  marker = try @marker()
  length = @run_length(marker)
  if marker is not '`' | '~' or length < 3 { return none }
  if marker == '`' and @rest()[length..].has('`') { return none }
  Fence { marker, length }
}

fn Line.closes(self, fence: Fence) -> Bool {
  length = @run_length(fence.marker)
  @marker() == fence.marker and length >= fence.length and @ends_after(length)
}

fn Line.is_heading(self) -> Bool {
  level = @run_length('#')
  @marker() == '#' and level <= 6 and @has_space_after(level)
}

fn Line.starts_with_tag(self) -> Bool { @rest() is ['<', 'a'..='z' | '/', ..] }

fn Line.is_underline(self) -> Bool {
  @marker() is some(marker) and marker is '=' | '-' and @ends_after(@run_length(marker))
}

// Whether this is a row such as `|-|:-:|`, which makes the line above it a table's header. That
// only needs a | of its own if there are several columns.
fn Line.ends_header(self, above: Span) -> Bool {
  if @marker() is not some('|' | ':' | '-') or not @rest().has('|') { return false }
  inside = @rest().trim_end().trim_chars("|")
  inside.split('|').all(cell => is_dashes(cell.trim().trim_chars(":")))
    and (@text[above.start..above.end].has('|') or not inside.has('|'))
}

fn is_dashes(text: [u8]) -> Bool { not text.is_empty() and text.all(byte => byte == '-') }

fn Line.is_rule(self) -> Bool {
  marker = @marker() else return false
  marker is '-' | '*' | '_'
    and @rest().all(byte => byte == marker or byte is ' ' | '\t')
    and @rest().count(byte => byte == marker) >= 3
}
