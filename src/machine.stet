// Copies a page's tokens and credits, and keeps one byte of each gap that's needed.
import ./gaps { Gap, Meaning }
import ./lexer { Held }
import ./nesting { Nesting }
import ./output { Output }
import ./reading { Reader, has_mistake, is_in_one_section, kept_so_far, reader_after, reading_of }
import ./tokens { Problem, Section, Token }

// All that has to be remembered of the page so far.
pub type Machine {
  state: lexer.State,
  previous: lexer.State,  // the state at the last byte of the last token that was written
  gap: Gap,               // what has been read since that token
  written_gap: Gap,       // what has been written since it, which is empty until there's a credit
  held: Held,
  nesting: Nesting,
  pub readonly page: ProofOnly<List<u8>> = proof_only([]),
}

// Whether the machine has followed `page` with no mistake, and is ready for more.
pub spec fn Machine.is_reading(self) -> Bool { @is_at(reader_after(@page)) }

spec fn Machine.is_at(self, reader: Reader) -> Bool {
  not reader.is_refused
    and (@state, @previous, @gap, @held) == (reader.state, reader.previous, reader.gap, reader.held)
    and (@written_gap, @nesting) == (reader.written_gap, reader.nesting)
    and (@gap is not :empty or @written_gap is :empty)
}

// `at` is the offset in the input of the byte at which the problem showed.
pub data Stopped { problem: Problem, at: Size }

pub fn Machine.new() -> Machine {
  claim result.is_reading() and result.page == []

  Machine {
    state: lexer.first_state,
    previous: lexer.first_state,
    gap: :empty,
    written_gap: :empty,
    held: :nothing,
    nesting: Nesting(),
  }
}

pub fn Machine.section(self) -> Section { lexer.section(@state) }

// The most that can be pending: one byte for a gap, and a `/*` that may turn out to open a credit.
pub const max_pending = 1 + Held.opener.size()

// How many of the bytes that were read may still have to be written.
pub fn Machine.pending(self) -> Int {
  claim result <= max_pending

  Int(@gap != @written_gap) + @held.size()
}

// Whether the output has grown by just what's kept of the bytes that the page has grown by.
pub spec fn has_kept(old_page: [u8], page: [u8], old_out: [u8], out: [u8]) -> Bool {
  old_out.is_prefix_of(out) and kept_so_far(page) == kept_so_far(old_page) + out[old_out.size..]
}

// Reads to the end of the input or of the current section, and returns how many bytes that was.
pub fn Machine.run(edit self, input: [u8], edit out: Output) -> Size fails Stopped {
  require @pending() + input.size <= out.room()
  claim if succeeds { result <= input.size and (result > 0 or input.is_empty()) }

  // Each byte that's written stands for one that was read.
  claim if succeeds {
    out.size + @pending() <= old out.size + old @pending() + result
  }

  claim if succeeds and old @is_reading() {
    @is_reading()
      and @page == old @page + input[..result]
      and has_kept(old @page, @page, old out.bytes(), out.bytes())
      and is_in_one_section(old @page, input[..result])
  }

  claim if fails and old @is_reading() { has_mistake(old @page + input) }

  // It stops at the first byte that shows the mistake.
  claim if fails Stopped { at, .. } {
    at < input.size
      and if old @is_reading() {
        not has_mistake(old @page + input[..at]) and has_mistake(old @page + input[..=at])
      }
  }

  claim never allocates
  claim never panics

  section = @section()
  for at, byte in input {
    invariant out.size + @pending() <= old out.size + old @pending() + at
    invariant @page == old @page + input[..at]
    invariant if old @is_reading() {
      @is_reading() and has_kept(old @page, @page, old out.bytes(), out.bytes())
    }

    // The run stops where the section changes, so its caller can count it all in one.
    invariant @section() == section
    invariant if old @is_reading() { is_in_one_section(old @page, input[..at]) }

    proof lexer.section_law(@state, byte)
    proof reading.one_more_byte(@page, byte)
    proof reading.mistakes_stay(@page + [byte], input[at + 1..])
    @step(byte, edit out) catch problem { fail Stopped { problem, at } }

    // Only a `>` can change the section, as `lexer.section_law` says. Testing for that first spares
    // every other byte a lookup in the lexer's tables.
    if byte == '>' and @section() != section { return at + 1 }
  }

  input.size
}

// Ends the page. A gap at its end is dropped.
pub fn Machine.finish(edit self, edit out: Output) fails Problem {
  require @pending() <= out.room()
  claim out.size <= old out.size + old @pending()
  claim @page == old @page
  claim if old @is_reading() { succeeds == (reading_of(@page) is not none) }
  claim if succeeds and old @is_reading() {
    kept_so_far(@page) + out.bytes()[old out.size..] == reading.shrunk(@page)
  }

  claim never allocates
  claim never panics

  if lexer.facts(@state).problem is some(problem) { fail problem }
  if replace(edit @held, :nothing) is :byte(first) { @start_token(first, @state, edit out) }
}

inline fn Machine.step(edit self, byte: u8, edit out: Output) fails Problem {
  spec reader = reader_after(old @page)
  proved require @pending() < out.room()
  claim if succeeds { out.size + @pending() <= old out.size + old @pending() + 1 }
  claim @page == old @page + [byte]
  claim if succeeds { @state == lexer.move(old @state, byte).next }
  claim if old @is_reading() { fails == reader.after(byte).is_refused }
  claim if succeeds and old @is_reading() { @is_at(reader.after(byte)) }
  claim if succeeds and old @is_reading() { out.bytes() == old out.bytes() + reader.kept(byte) }

  @page = proof_only(@page + [byte])
  move = lexer.move(@state, byte)
  if @held is not :nothing { @settle_held(move, edit out) }
  match move.role {
    :extend => {
      out.push(byte)
      @previous = move.next
    }
    :start => @start_token(byte, move.next, edit out)
    :hold => @held = :byte(byte)
    :open_comment => {}
    :blank => @gap = @gap.with_space()
    :line_break => @gap = :line_break
    :credit => out.push(byte)
    :credit_break => {
      out.push(byte)
      @gap = :line_break
      @written_gap = :line_break
    }
    :refuse(problem) => fail problem
  }

  @state = move.next
}

// Writes, drops or goes on holding what's held, as the next byte's move shows it to be.
inline fn Machine.settle_held(edit self, move: lexer.Move, edit out: Output) fails Problem {
  match (replace(edit @held, :nothing), move.role) {
    (:byte(_), :open_comment) => @held = :opener

    // The second byte can change the token's kind, as when `<` becomes `<b`.
    (:byte(first), :extend) => @start_token(first, move.next, edit out)
    (:byte(first), _) => @start_token(first, @state, edit out)
    (:opener, :credit) => @start_credit(edit out)
    else => {}
  }
}

// Writes a token's first byte, after whatever has to stay of the gap before it.
inline fn Machine.start_token(edit self, first: u8, state: lexer.State, edit out: Output)
    fails Problem {
  token = lexer.facts(state).token
  if @gap is not :empty {
    if @needs_blank(first, token) { @write_gap(edit out) }
    @gap = :empty
    @written_gap = :empty
  }

  out.push(first)
  @previous = state
  @nesting.follow(token)
}

// Writes a credit's `/*`. That needs a blank before it only where it would make a `</` or a `//`.
inline fn Machine.start_credit(edit self, edit out: Output) {
  if @gap is not :empty and @written_gap is :empty and @would_join('/') { @write_gap(edit out) }
  out.push('/')
  out.push('*')
  @gap = @gap.with_space()
  @written_gap = @written_gap.with_space()
}

// Credits keep two tokens apart, so then a blank is only needed for a meaning that they lack.
inline fn Machine.needs_blank(self, first: u8, next: Token) -> Bool {
  if @written_gap is :empty {
    return @would_join(first) or @meaning_of(@gap, next) is not :nothing
  }

  @meaning_of(@gap, next) != @meaning_of(@written_gap, next)
}

// Whether this byte would run together with the last token, if it came straight after it.
inline fn Machine.would_join(self, first: u8) -> Bool {
  lexer.move(@previous, first).role is not :start | :hold
}

inline fn Machine.meaning_of(self, gap: Gap, next: Token) -> Meaning {
  before = lexer.facts(@previous)
  gap.meaning(before.mode, before.token, next, @nesting.innermost())
}

inline fn Machine.write_gap(edit self, edit out: Output) {
  out.push(if @gap is :line_break { '\n' } else { ' ' })
  @written_gap = @gap
}
