// One reader follows the page, and its echo follows what's been written. After each byte, the echo
// is where the reader was at the end of the last token, or the last byte of a credit, that was
// written.
part of reading

spec fn are_in_step(reader: Reader, echo: Reader) -> Bool {
  reader.is_consistent() and has_caught_up(reader, echo)
}

// The echo may still be holding a `/` or a `<` that the reader already knows to be a token.
spec fn has_caught_up(reader: Reader, echo: Reader) -> Bool {
  written = Reader {
    ..reader,
    state: reader.written_state(),
    gap: reader.written_gap,
    held: :nothing,
  }

  echo.released(echo.state) == written
    and (echo.held is :nothing or lexer.phase(echo.state).is_held)
}

// The state at the last byte that was written.
spec fn Reader.written_state(self) -> State {
  if @written_gap is :empty { return @previous }
  if lexer.phase(@state).is_credit { @state } else { lexer.phase(@previous).blank else @state }
}

spec fn Reader.is_consistent(self) -> Bool {
  (now, before) = (lexer.phase(@state), lexer.phase(@previous))
  if before.is_gap or before.is_opened or before.is_credit { return false }
  if now.is_held != (@held is :byte(_)) or Int(@written_gap) > Int(@gap) { return false }
  if now.is_opened and @held is not :opener { return false }
  if now.is_credit and (@held is not :nothing or @written_gap is :empty) { return false }
  if @gap is :empty and @held is :nothing { return @state == @previous }
  if now.blank is none or now.blank != before.blank { return false }
  match @held {
    :nothing => now.is_gap
    :byte(first) => not now.is_gap and @leads_to(first, Move { role: :hold, next: @state })
    :opener =>
      lexer.is_in_comment(@state) and not (now.is_opened and @gap is :empty and @would_join('/'))
  }
}

// Whether this is the move that a byte makes, after the last token and its gap.
spec fn Reader.leads_to(self, first: u8, move: Move) -> Bool {
  if @gap is :empty { return lexer.move(@previous, first) == move }
  before = lexer.phase(@previous)
  not before.is_gap and before.blank is some(blank) and lexer.move(blank, first) == move
}

// Whether `first` can be written next, as the first byte of a token or the `/` of a credit.
spec fn Reader.can_begin(self, first: u8, move: Move) -> Bool {
  @leads_to(first, move) and move.role is :start | :hold and not lexer.phase(@state).is_credit
}

// Whether it's also known at once to start a token, with no need to hold it.
spec fn Reader.starts_token(self, first: u8, move: Move) -> Bool {
  @can_begin(first, move) and move.role is :start
}

// Whether this byte is the `!` that makes a credit of the `/*` that's held.
spec fn Reader.starts_credit(self, byte: u8) -> Bool {
  @held is :opener and lexer.move(@state, byte).role is :credit
}

// Whether keeping or dropping the gap, as `is_kept` says, keeps `first` apart from the last token.
// Only a gap that's there can be kept, and one can't be dropped if its neighbors would join.
spec fn Reader.stays_apart(self, first: u8, is_kept: Bool) -> Bool {
  if @gap is :empty { not is_kept } else { is_kept or not @would_join(first) }
}

spec fn Reader.accepts(self, byte: u8) -> Bool { not @after(byte).is_refused }

proof fn reads_on(page: [u8], more: [u8]) {
  claim reader_after(page + more) == reader_after(page).over(more)
}

// The reader as it would be if its gap were as it's written.
spec fn Reader.as_written(self, is_kept: Bool) -> Reader {
  Reader { ..self, held: :nothing, gap: if is_kept { @gap } else { @written_gap } }
}

// A gap is kept if its neighbors would join, so the echo sees the token or the credit begin in the
// same state.
proof fn echoes_first_bytes(reader: Reader, echo: Reader, first: u8, is_kept: Bool, move: Move) {
  require are_in_step(reader, echo), reader.can_begin(first, move)
  require reader.stays_apart(first, is_kept)
  claim echo.over(reader.gap_bytes(is_kept) + [first])
    == reader.as_written(is_kept).moved(move, first)

  lexer.laws(reader.previous, first)
}

proof fn echoes_a_start(reader: Reader, echo: Reader, first: u8, move: Move) {
  require are_in_step(reader, echo), reader.starts_token(first, move)
  claim echo.over(reader.first_bytes(first, move.next)) == reader.moved(move, first)

  is_kept = reader.keeps_gap(first, move.next)
  echoes_first_bytes(reader, echo, first, is_kept, move)

  // A gap is only dropped if it adds no meaning, so the token reads the same without it.
  prove reader.as_written(is_kept).started(first, move.next) == reader.started(first, move.next)
}

// The echo takes a credit's `/*` for an opener too, and finds that its gap is already as it's kept.
proof fn echoes_an_opener(reader: Reader, echo: Reader, byte: u8) {
  require are_in_step(reader, echo), reader.starts_credit(byte)
  claim has_caught_up(reader.after(byte), echo.over(reader.kept(byte)))

  lexer.laws(reader.state, byte)
  lexer.laws(reader.previous, '/')
  is_kept = reader.keeps_gap_before_credit()
  slash = lexer.move(lexer.phase(reader.state).blank else reader.state, '/')
  echoes_first_bytes(reader, echo, '/', is_kept, slash)
  opened = Reader { ..reader.as_written(is_kept), held: :opener }
  prove echo.over(reader.kept(byte)) == opened.after(byte)
}

proof fn stays_consistent(reader: Reader, byte: u8) {
  require reader.is_consistent(), reader.accepts(byte)
  claim reader.after(byte).is_consistent()

  lexer.laws(reader.state, byte)
}

proof fn steps_with_no_byte_held(reader: Reader, echo: Reader, byte: u8) {
  require are_in_step(reader, echo), reader.accepts(byte), reader.held is not :byte(_)
  claim has_caught_up(reader.after(byte), echo.over(reader.kept(byte)))

  move = lexer.move(reader.state, byte)
  lexer.laws(reader.state, byte)
  if move.role is :start { echoes_a_start(reader, echo, byte, move) }
  if move.role is :credit and reader.held is :opener { echoes_an_opener(reader, echo, byte) }
}

proof fn steps_with_a_byte_held(reader: Reader, echo: Reader, first: u8, byte: u8) {
  require are_in_step(reader, echo), reader.accepts(byte), reader.held == :byte(first)
  claim has_caught_up(reader.after(byte), echo.over(reader.kept(byte)))

  move = lexer.move(reader.state, byte)
  lexer.laws(reader.state, byte)
  if move.role is :open_comment { return }

  state = reader.held_as(move)
  released = reader.first_bytes(first, state)
  holding = echo.over(released)
  echoes_first_bytes(reader, echo, first, reader.keeps_gap(first, state), Move {
    role: :hold,
    next: reader.state,
  })

  prove holding.released(state) == reader.released(state)
  if move.role is :extend | :start { prove holding.after(byte) == reader.after(byte) }
}

proof fn stays_in_step(page: [u8]) {
  require not reader_after(page).is_refused
  claim are_in_step(reader_after(page), reader_after(kept_so_far(page)))

  if page.last() is some(byte) {
    earlier = page[..page.size - 1]
    reader = reader_after(earlier)
    echo = reader_after(kept_so_far(earlier))
    prove reader_after(page) == reader.after(byte)
    stays_in_step(earlier)
    stays_consistent(reader, byte)
    reads_on(kept_so_far(earlier), reader.kept(byte))
    if reader.held is :byte(first) {
      steps_with_a_byte_held(reader, echo, first, byte)
    } else {
      steps_with_no_byte_held(reader, echo, byte)
    }
  }
}

proof fn ends_in_step(reader: Reader, echo: Reader) {
  require are_in_step(reader, echo), reader.final_marks() is not none
  claim echo.over(reader.released_bytes(reader.state)).final_marks() == reader.final_marks()

  if reader.held is :byte(first) {
    echoes_first_bytes(reader, echo, first, reader.keeps_gap(first, reader.state), Move {
      role: :hold,
      next: reader.state,
    })
  } else {
    lexer.laws(reader.state, ' ')
    lexer.laws(reader.previous, ' ')
  }
}
