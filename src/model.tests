// A plain reader of whole pages, written from FORMAT.md. It shares no code with the program,
// only the names of the problems.
import ./tokens { Problem }

pub type Item = token(List<u8>) | credit(List<u8>) | space | statement_end

// A token or a credit, and the blank that may stand before it in the shrunk page.
pub data Piece { bytes: List<u8>, blank: u8? }

// `sizes` has the bytes in each kind of section, by its name.
pub data Reading { items: List<Item>, pieces: List<Piece>, sizes: Map<Text, Int> }

// `line` is none if the page ends too soon.
pub data Malformed { problem: Problem, line: Int? }

type Reader {
  page: [u8],
  rest: [u8],
  items: List<Item> = [],
  pieces: List<Piece> = [],
  sizes: Map<Text, Int> = Map.of_pairs([("style", 0), ("script", 0), ("pre", 0)]),
  last: [u8] = "",  // the last token
  gap: [u8] = "",   // the gap after it
}

// Fails with the page's first mistake.
pub fn read(page: [u8]) -> Reading fails Malformed {
  var reader = Reader { page, rest: page }
  reader.markup()
  reader.sizes["markup"] = page.size - reader.sizes.values().sum()
  Reading { items: reader.items, pieces: reader.pieces, sizes: reader.sizes }
}

// A mistake that shows `ahead` bytes into the rest of the page.
fn Reader.mistake(self, problem: Problem, ahead: Int = 0) -> Malformed {
  before = @page[..@page.size - @rest.size + ahead]
  Malformed { problem, line: before.split('\n').count() }
}

fn cut_short(problem: Problem) -> Malformed { Malformed { problem, line: none } }

const blanks = " \t\r\n"

fn has_line_break(gap: [u8]) -> Bool { gap.has('\n') or gap.has('\r') }

fn blank_for(gap: [u8]) -> u8 {
  if has_line_break(gap) { '\n' } else { ' ' }
}

fn Reader.sees(self, text: [u8]) -> Bool { @rest.first_items(text.size).equals_no_case_ascii(text) }

fn Reader.ends_within(self, text: [u8]) -> Bool {
  @rest.size < text.size and @sees(text[..@rest.size])
}

fn Reader.size_until(self, from: Int, stops: Str) -> Int {
  var size = from
  while size < @rest.size and not blanks.has(@rest[size]) and not stops.has(@rest[size]) {
    size += 1
  }

  size
}

fn Reader.comment_size(self, from: Int, end: Str) -> Int {
  from + (@rest[from..].find_bytes(end) else fail cut_short(:unclosed_comment)) + end.size
}

fn Reader.string_size(self, has_escapes: Bool) -> Int {
  quote = @rest[0]
  var size = 1
  while @rest.get(size) is some(byte) {
    if quote != '`' and has_line_break([byte]) { fail @mistake(:unclosed_string, size) }
    size += 1
    if byte == quote { return size }
    if has_escapes and byte == '\\' {
      size += if @rest[size..].starts_with("\r\n") { 2 } else { 1 }
    }
  }

  fail cut_short(:unclosed_string)
}

fn Reader.token(edit self, size: Int) {
  @last = @rest[..size]
  @items.push(:token(copy @last))
  @pieces.push(Piece { bytes: copy @last, blank: blank_for(@gap) })
  @rest = @rest[size..]
}

// A statement's LF comes after its credits, so the only blank before one is for a `<` or a `/`.
fn Reader.credit(edit self, size: Int, gap_before: [u8]) {
  blank: u8? = if @last == "<" or @last == "/" { blank_for(gap_before) } else { none }
  @items.push(:credit(copy @rest[..size]))
  @pieces.push(Piece { bytes: copy @rest[..size], blank })
}

// Returns false at the end of the page.
fn Reader.skip_gap(edit self, section: Str) -> Bool {
  start = @rest
  while not @rest.is_empty() {
    size = match section {
      _ if blanks.has(@rest[0]) => 1
      "markup" if @sees("<!--") => @comment_size(4, "-->")
      "style" | "script" if @sees("/*") => @comment_size(2, "*/")
      "script" if @sees("//") => @rest.find_where(byte => has_line_break([byte])) else @rest.size
      else => break
    }

    if @sees("/*!") { @credit(size, start[..start.size - @rest.size]) }
    @rest = @rest[size..]
  }

  @gap = start[..start.size - @rest.size]
  not @rest.is_empty()
}

fn Reader.markup(edit self) {
  var is_after_tag = false
  while @skip_gap("markup") {
    name_at = if @sees("</") { 2 } else { 1 }
    is_tag = @sees("<") and @rest.get(name_at) is some(first) and first.is_letter()
    if @sees("<!") {
      fail if @ends_within("<!--") { cut_short(:unclosed_comment) } else { @mistake(:bad_comment) }
    }

    if @sees("</") and not is_tag {
      fail if @rest == "</" { cut_short(:unclosed_tag) } else { @mistake(:bad_closing_tag) }
    }

    is_layout = is_after_tag and is_tag and has_line_break(@gap)
    if not (@gap.is_empty() or @items.is_empty() or is_layout) { @items.push(:space) }
    if is_tag {
      @tag()
    } else {
      @token(if @sees("<") { 1 } else { @size_until(0, "<") })
    }

    is_after_tag = is_tag
  }
}

// Reads a tag, and the whole section if it opens one.
fn Reader.tag(edit self) {
  stops = `"'=<>`
  @token(@size_until(1, stops))
  name = @last[1..].lower_ascii().utf8_lossy()
  while @last != ">" {
    if not @skip_gap("tag") { fail cut_short(:unclosed_tag) }
    if @sees("<") { fail @mistake(:unclosed_tag) }
    @token(if @rest[0] is '"' | '\'' { @string_size(false) } else { max(@size_until(0, stops), 1) })
  }

  size_left = @rest.size
  still_open = match name {
    "pre" => {
      @token(@rest.lower_ascii().find_bytes("</pre>") else @rest.size)
      0
    }
    "style" => @style()
    "script" => @script()
    else => return
  }

  closing_tag = "</{name}>"
  if @ends_within(closing_tag) { fail cut_short(:unclosed_section) }
  if not @sees(closing_tag) { fail @mistake(:wrong_closing_tag) }
  if still_open > 0 { fail @mistake(:unclosed_bracket) }
  @token(closing_tag.size)
  @sizes[name] += size_left - @rest.size
}

const style_marks = `()[]{}:;,+>~/!=<`

// Returns how many levels are left open. In `open`, @ stands for an at-rule, g for a group, and d
// for declarations.
fn Reader.style(edit self) -> Int {
  var open = List<u8>(), is_after_term = false
  while @skip_gap("style") and not @sees("</") {
    first = @rest[0]
    inner = open.last() else 'g'
    is_term = not style_marks.has(first) or (first == '+' and inner != 'g')
    is_before_term = is_term or first is '(' | '[' or (first == ':' and inner != 'd')
    if is_after_term and is_before_term and not @gap.is_empty() { @items.push(:space) }
    is_after_term = is_term or first is ')' | ']'
    word_size = @size_until(0, style_marks + `"'`)
    @token(if first is '"' | '\'' { @string_size(true) } else { max(word_size, 1) })
    match (first, inner) {
      ('(' | '[', _) | ('@', 'g') => open.push(first)
      ('{', 'g') => open.push('d')
      ('{', '@') => open[open.size - 1] = 'g'
      (')', '(') | (']', '[') | ('}', 'g' | 'd') | (';', '@') => {
        _ = open.pop() else fail @mistake(:stray_bracket)
      }
      ('{', _) => fail @mistake(:nested_rule)
      (')' | ']' | '}', _) => fail @mistake(:stray_bracket)
      else => {}
    }

    if open.size > 256 { fail @mistake(:too_deep) }
  }

  open.size
}

const script_operators = "=== !== ++ -- += -= *= /= %= == != <= >= << >> && || =>"

fn is_script_word(byte: u8) -> Bool {
  byte.is_letter() or byte.is_digit() or byte is '_' | '$' or byte > 127
}

fn Reader.script_token_size(self) -> Int {
  first = @rest[0]
  if first is '"' | '\'' | '`' { return @string_size(true) }
  if not is_script_word(first) {
    return script_operators.words().first_where(each => @sees(each))?.size else 1
  }

  @rest.find_where(byte => not (is_script_word(byte) or (byte == '.' and first.is_digit())))
    else @rest.size
}

// Returns how many brackets are left open.
fn Reader.script(edit self) -> Int {
  var open = List<u8>(), can_end = false
  while @skip_gap("script") {
    if can_end and has_line_break(@gap) and (open.last() else '{') == '{' {
      @items.push(:statement_end)
    }

    if @sees("</") { break }
    first = @rest[0]
    @token(@script_token_size())
    can_end = is_script_word(first) or "\"'`)]}".has(first) or @last == "++" or @last == "--"
    if first is '(' | '[' | '{' { open.push(first) }
    if `)]}`.bytes.find(first) is some(kind) and open.pop() != `([{`[kind] {
      fail @mistake(:stray_bracket)
    }

    if open.size > 256 { fail @mistake(:too_deep) }
  }

  open.size
}

test "the model reads a page as FORMAT.md says" {
  Reading { items, sizes, .. } = read("a  <script>b++ // c\n(\n)</script>")
  shown = items.map(item => match item {
    :token(bytes) | :credit(bytes) => bytes.utf8_lossy()
    :space => "SPACE"
    :statement_end => "END"
  })

  expect shown.join(" ") == "a SPACE <script > b ++ END ( ) </script>"
  expect sizes == Map.of_pairs([("markup", 11), ("style", 0), ("script", 21), ("pre", 0)])
}

test "the model reads a credit as a part of its gap" {
  items = read("<script>a /* /*! */ /*!\n*/ b</script>").items
  expect items[3..6] == [:credit(copy "/*!\n*/".bytes), :statement_end, :token(['b'])]
}

test "the model names a mistake and its line" {
  expect read("a\r\n<script>\n'b\nc'") fails Malformed { problem: :unclosed_string, line: some(3) }
  expect read("<script>(\n</script>") fails Malformed { problem: :unclosed_bracket, line: some(2) }
  expect read("<script>(\n</scr") fails Malformed { problem: :unclosed_section, line: none }
}
