// One reader follows the page, and its echo follows what's been written. After each byte, the echo
// is where the reader was at the end of the last token that was written.
part of reading

spec fn are_in_step(reader: Reader, echo: Reader) -> Bool {
  reader.is_consistent() and has_caught_up(reader, echo)
}

// The echo may still be holding a `/` or a `<` that the reader already knows to be a token.
spec fn has_caught_up(reader: Reader, echo: Reader) -> Bool {
  echo.released(echo.state)
      == Reader { ..reader, state: reader.previous, gap: :empty, held: :nothing }
    and (echo.held is :nothing or lexer.phase(echo.state).is_held)
}

spec fn Reader.is_consistent(self) -> Bool {
  (now, before) = (lexer.phase(@state), lexer.phase(@previous))
  if before.is_gap or now.is_held != (@held is :byte(_)) { return false }
  if @gap is :empty and @held is :nothing { return @state == @previous }
  if now.blank is none or now.blank != before.blank { return false }
  :byte(first) = @held else return now.is_gap
  not now.is_gap and @leads_to(first, Move { role: :hold, next: @state })
}

// Whether this is the move that a byte makes, after the last token and its gap.
spec fn Reader.leads_to(self, first: u8, move: Move) -> Bool {
  if @gap is :empty { return lexer.move(@previous, first) == move }
  before = lexer.phase(@previous)
  not before.is_gap and before.blank is some(blank) and lexer.move(blank, first) == move
}

proof fn reads_on(page: [u8], more: [u8]) {
  claim reader_after(page + more) == reader_after(page).over(more)
}

// The reader as it would be if the gap before this token were as it's written.
spec fn Reader.as_written(self, first: u8, state: State) -> Reader {
  Reader { ..self, held: :nothing, gap: if @keeps_gap(first, state) { @gap } else { :empty } }
}

// A gap is kept if its neighbors would join, so the echo sees the token begin in the same state.
proof fn echoes_first_bytes(reader: Reader, echo: Reader, first: u8, state: State, move: Move) {
  require has_caught_up(reader, echo), reader.leads_to(first, move), move.role is :start | :hold
  claim echo.over(reader.first_bytes(first, state))
    == reader.as_written(first, state).moved(move, first)

  lexer.laws(reader.previous, first)
}

proof fn echoes_a_start(reader: Reader, echo: Reader, first: u8, move: Move) {
  require has_caught_up(reader, echo), reader.leads_to(first, move), move.role is :start
  claim echo.over(reader.first_bytes(first, move.next)) == reader.moved(move, first)

  echoes_first_bytes(reader, echo, first, move.next, move)

  // A gap is only dropped if it means nothing, so the token reads the same without it.
  as_written = reader.as_written(first, move.next)
  prove as_written.started(first, move.next) == reader.started(first, move.next)
}

proof fn stays_consistent(reader: Reader, byte: u8) {
  require reader.is_consistent(), not reader.after(byte).is_refused
  claim reader.after(byte).is_consistent()

  lexer.laws(reader.state, byte)
}

proof fn steps_with_nothing_held(reader: Reader, echo: Reader, byte: u8) {
  require are_in_step(reader, echo), not reader.after(byte).is_refused, reader.held is :nothing
  claim has_caught_up(reader.after(byte), echo.over(reader.kept(byte)))

  move = lexer.move(reader.state, byte)
  lexer.laws(reader.state, byte)
  if move.role is :start { echoes_a_start(reader, echo, byte, move) }
}

proof fn steps_with_a_byte_held(reader: Reader, echo: Reader, first: u8, byte: u8) {
  require are_in_step(reader, echo), not reader.after(byte).is_refused, reader.held == :byte(first)
  claim has_caught_up(reader.after(byte), echo.over(reader.kept(byte)))

  move = lexer.move(reader.state, byte)
  unfold reader.after(byte)
  if move.role is :open_comment { return }

  state = reader.held_as(move)
  released = reader.first_bytes(first, state)
  holding = echo.over(released)
  echoes_first_bytes(reader, echo, first, state, Move { role: :hold, next: reader.state })
  prove holding.released(state) == reader.released(state)
}

proof fn stays_in_step(page: [u8]) {
  require not reader_after(page).is_refused
  claim are_in_step(reader_after(page), reader_after(kept_so_far(page)))

  if page.last() is some(byte) {
    earlier = page[..page.size - 1]
    reader = reader_after(earlier)
    echo = reader_after(kept_so_far(earlier))
    prove reader_after(page) == reader.after(byte)
    stays_in_step(earlier)
    stays_consistent(reader, byte)
    reads_on(kept_so_far(earlier), reader.kept(byte))
    if reader.held is :byte(first) {
      steps_with_a_byte_held(reader, echo, first, byte)
    } else {
      steps_with_nothing_held(reader, echo, byte)
    }
  }
}

proof fn ends_in_step(reader: Reader, echo: Reader) {
  require are_in_step(reader, echo), reader.final_marks() is not none
  claim echo.over(reader.released_bytes(reader.state)).final_marks() == reader.final_marks()

  if reader.held is :byte(first) {
    echoes_first_bytes(reader, echo, first, reader.state, Move { role: :hold, next: reader.state })
  } else {
    lexer.laws(reader.state, ' ')
    lexer.laws(reader.previous, ' ')
  }
}
