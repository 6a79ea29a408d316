// What a page reads as, and the rule that shrinking doesn't change it. Only claims use this.
import ./gaps { Gap, Meaning }
import ./lexer { Held, Move, State }
import ./nesting { Nesting }
import ./tokens { Section, Token }

part proofs/same_reading, proofs/same_sections, proofs/shrunk_again

// A token reads as what the gap before it means and its own kind, and then each of its bytes.
// Strings and preformatted text are tokens too. A credit reads as each of its bytes.
pub type Mark = token(after: Meaning, kind: Token) | byte(u8) | credit(u8)

// Returns none if the page has a mistake.
pub spec fn reading_of(page: [u8]) -> [Mark]? { reader_after(page).final_marks() }

// Whether a mistake has shown by the end of these first bytes of a page.
pub spec fn has_mistake(start: [u8]) -> Bool { reader_after(start).is_refused }

// The line of the byte at which the first mistake shows, or none if none has shown yet.
pub spec fn mistake_line(start: [u8]) -> Int? {
  if start.is_empty() or not has_mistake(start) { return none }
  earlier = start[..start.size - 1]
  if has_mistake(earlier) { mistake_line(earlier) } else { line_after(earlier) }
}

pub spec fn line_after(start: [u8]) -> Int { 1 + start.count(byte => byte == '\n') }

pub proof fn mistakes_stay(start: [u8], rest: [u8]) {
  decreases rest.size
  claim if has_mistake(start) {
    has_mistake(start + rest)
      and reading_of(start + rest) is none
      and mistake_line(start + rest) == mistake_line(start)
  }

  if rest.last() is some(byte) {
    earlier = rest[..rest.size - 1]
    mistakes_stay(start, earlier)
  }
}

// All of a page's bytes that are in this kind of section, in order. A section runs from after its
// opening tag to the end of its closing tag.
pub spec fn bytes_in(section: Section, page: [u8]) -> [u8] {
  last = page.last() else return []
  earlier = page[..page.size - 1]
  bytes_in(section, earlier) + if section_after(earlier) == section { [last] } else { [] }
}

// The section that the next byte would be in.
pub spec fn section_after(start: [u8]) -> Section { reader_after(start).section() }

// Whether all of `more` is in the section that it begins in.
pub spec fn is_in_one_section(start: [u8], more: [u8]) -> Bool {
  if more.is_empty() { return true }
  earlier = more[..more.size - 1]
  is_in_one_section(start, earlier) and section_after(start + earlier) == section_after(start)
}

// The page without its ordinary comments and its spare blanks.
pub spec fn shrunk(page: [u8]) -> [u8] {
  reader = reader_after(page)
  kept_so_far(page) + reader.released_bytes(reader.state)
}

pub proof fn shrinking_keeps_the_reading(page: [u8]) {
  require reading_of(page) is not none
  claim reading_of(shrunk(page)) == reading_of(page)

  reader = reader_after(page)
  stays_in_step(page)
  ends_in_step(reader, reader_after(kept_so_far(page)))
  reads_on(kept_so_far(page), reader.released_bytes(reader.state))
}

pub proof fn shrinking_again_changes_nothing(page: [u8]) {
  require reading_of(page) is not none
  claim shrunk(shrunk(page)) == shrunk(page)

  reader = reader_after(page)
  stays_in_step(page)
  keeps_what_was_kept(page)
  keeps_the_end(reader, reader_after(kept_so_far(page)))
  stays_shrunk(kept_so_far(page), reader.owed())
}

// Has a Machine's fields, and also the marks of all that it has read.
pub spec data Reader {
  state: State = lexer.first_state,
  previous: State = lexer.first_state,
  gap: Gap = :empty,
  written_gap: Gap = :empty,
  held: Held = :nothing,
  nesting: Nesting = Nesting(),
  is_refused: Bool = false,
  marks: List<Mark> = [],
}

spec fn Reader.section(self) -> Section { lexer.section(@state) }

pub spec fn reader_after(page: [u8]) -> Reader { Reader {}.over(page) }

spec fn Reader.over(self, bytes: [u8]) -> Reader {
  last = bytes.last() else return self
  @over(bytes[..bytes.size - 1]).after(last)
}

pub spec fn Reader.after(self, byte: u8) -> Reader {
  opaque

  move = lexer.move(@state, byte)
  ready = match (@held, move.role) {
    (:byte(_), :open_comment) => Reader { ..self, held: :opener }
    (:opener, :credit) => @in_credit()
    (:opener, _) => Reader { ..self, held: :nothing }
    else => @released(@held_as(move))
  }

  ready.moved(move, byte)
}

// The state that gives a held byte its kind of token.
spec fn Reader.held_as(self, move: Move) -> State {
  if move.role is :extend { move.next } else { @state }
}

// The reader once a held byte has turned out to start a token.
spec fn Reader.released(self, state: State) -> Reader {
  if @held is :byte(first) { @started(first, state) } else { self }
}

// The reader once a held `/*` has turned out to start a credit.
spec fn Reader.in_credit(self) -> Reader {
  written_gap = if @keeps_gap_before_credit() { @gap } else { @written_gap }
  Reader {
    ..self,
    gap: @gap.with_space(),
    written_gap: written_gap.with_space(),
    held: :nothing,
    marks: @marks + [Mark.credit('/'), Mark.credit('*')],
  }
}

spec fn Reader.moved(self, move: Move, byte: u8) -> Reader {
  next = Reader { ..self, state: move.next }
  match move.role {
    :extend => Reader { ..next, previous: move.next, marks: @marks + [Mark.byte(byte)] }
    :start => next.started(byte, move.next)
    :hold => Reader { ..next, held: :byte(byte) }
    :open_comment => next
    :blank => Reader { ..next, gap: @gap.with_space() }
    :line_break => Reader { ..next, gap: :line_break }
    :credit => Reader { ..next, marks: @marks + [Mark.credit(byte)] }
    :credit_break => Reader {
      ..next,
      gap: :line_break,
      written_gap: :line_break,
      marks: @marks + [Mark.credit(byte)],
    }
    :refuse(_) => Reader { ..next, is_refused: true }
  }
}

spec fn Reader.started(self, first: u8, state: State) -> Reader {
  token = lexer.facts(state).token
  nesting = followed(@nesting, token)
  Reader {
    state: @state,
    previous: state,
    nesting: nesting else @nesting,
    is_refused: @is_refused or nesting is none,
    marks: @marks + [Mark.token(@meaning_of(@gap, token), token), Mark.byte(first)],
  }
}

spec fn followed(nesting: Nesting, token: Token) -> Nesting? {
  opaque

  var next = nesting
  next.follow(token) catch _ { return none }
  next
}

spec fn Reader.meaning_of(self, gap: Gap, token: Token) -> Meaning {
  before = lexer.facts(@previous)
  gap.meaning(before.mode, before.token, token, @nesting.innermost())
}

spec fn Reader.final_marks(self) -> [Mark]? {
  last = @released(@state)
  if last.is_refused or lexer.facts(@state).problem is not none { none } else { last.marks }
}

// What has been written by the time that this much of a page has been read.
pub spec fn kept_so_far(page: [u8]) -> [u8] {
  last = page.last() else return []
  earlier = page[..page.size - 1]
  kept_so_far(earlier) + reader_after(earlier).kept(last)
}

pub proof fn one_more_byte(page: [u8], byte: u8) {
  claim reader_after(page + [byte]) == reader_after(page).after(byte)
  claim kept_so_far(page + [byte]) == kept_so_far(page) + reader_after(page).kept(byte)
}

pub spec fn Reader.kept(self, byte: u8) -> [u8] {
  opaque

  move = lexer.move(@state, byte)
  state = @held_as(move)
  match move.role {
    :open_comment => []
    :extend => @released_bytes(state) + [byte]
    :start => @released_bytes(state) + @released(state).first_bytes(byte, move.next)
    :credit if @held is :opener => @gap_bytes(@keeps_gap_before_credit()) + ['/', '*', byte]
    :credit | :credit_break => @released_bytes(state) + [byte]
    else => @released_bytes(state)
  }
}

spec fn Reader.released_bytes(self, state: State) -> [u8] {
  if @held is :byte(first) { @first_bytes(first, state) } else { [] }
}

// What's kept of the gap before a token, and then the token's first byte.
spec fn Reader.first_bytes(self, first: u8, state: State) -> [u8] {
  @gap_bytes(@keeps_gap(first, state)) + [first]
}

spec fn Reader.gap_bytes(self, is_kept: Bool) -> [u8] {
  if not is_kept { return [] }
  [if @gap is :line_break { '\n' } else { ' ' }]
}

spec fn Reader.keeps_gap(self, first: u8, state: State) -> Bool {
  token = lexer.facts(state).token
  @gap is not :empty
    and (@would_join(first) or @meaning_of(@gap, token) != @meaning_of(@written_gap, token))
}

spec fn Reader.keeps_gap_before_credit(self) -> Bool { @gap is not :empty and @would_join('/') }

spec fn Reader.would_join(self, first: u8) -> Bool {
  @written_gap is :empty and lexer.move(@previous, first).role is not :start | :hold
}
