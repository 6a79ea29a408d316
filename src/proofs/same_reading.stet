// One reader follows the page, and its echo follows what's been written. After each byte, the echo
// is where the reader was at the end of the last token that was written.
part of reading

spec fn are_in_step(reader: Reader, echo: Reader) -> Bool {
  reader.is_consistent() and has_caught_up(reader, echo)
}

// The echo may still be holding a `/` or a `<` that the reader already knows to be a token.
spec fn has_caught_up(reader: Reader, echo: Reader) -> Bool {
  echo.released(echo.state) == Reader { ..reader, state: reader.previous, gap: :empty, held: none }
    and (echo.held is none or lexer.phase(echo.state).is_held)
}

spec fn Reader.is_consistent(self) -> Bool {
  (now, before) = (lexer.phase(@state), lexer.phase(@previous))
  if before.is_gap or now.is_held != (@held is not none) { return false }
  if @gap is :empty and @held is none { return @state == @previous }
  if now.blank is none or now.blank != before.blank { return false }
  first = @held else return now.is_gap
  not now.is_gap and @leads_to(first, Move { role: :hold, next: @state })
}

// Whether this is the move that a byte makes, after the last token and its gap.
spec fn Reader.leads_to(self, first: u8, move: Move) -> Bool {
  if @gap is :empty { return lexer.move(@previous, first) == move }
  before = lexer.phase(@previous)
  not before.is_gap and before.blank is some(blank) and lexer.move(blank, first) == move
}

proof fn over_both(reader: Reader, first: [u8], second: [u8]) {
  decreases second.size
  claim reader.over(first + second) == reader.over(first).over(second)

  if second.size > 0 { over_both(reader, first, second[..second.size - 1]) }
}

proof fn reads_on(page: [u8], more: [u8]) {
  claim reader_after(page + more) == reader_after(page).over(more)

  over_both(Reader {}, page, more)
}

proof fn over_one(reader: Reader, byte: u8) { claim reader.over([byte]) == reader.after(byte) }

// The reader as it would be if the gap before this token were as it's written.
spec fn Reader.as_written(self, first: u8, state: State) -> Reader {
  Reader { ..self, held: none, gap: if @keeps_gap(first, state) { @gap } else { :empty } }
}

proof fn dropped_gap_means_nothing(reader: Reader, first: u8, state: State) {
  claim reader.as_written(first, state).started(first, state) == reader.started(first, state)
}

proof fn echoes_first_bytes(reader: Reader, echo: Reader, first: u8, state: State, move: Move) {
  require has_caught_up(reader, echo), reader.leads_to(first, move), move.role is :start | :hold
  claim echo.over(reader.first_bytes(first, state))
    == reader.as_written(first, state).moved(move, first)

  lexer.laws(reader.previous, first)
  if reader.keeps_gap(first, state) {
    blank: u8 = if reader.gap is :line_break { '\n' } else { ' ' }
    over_one(echo, blank)
    prove echo.over([blank, first]) == echo.after(blank).after(first)
    unfold echo.after(blank)
    unfold echo.after(blank).after(first)
  } else {
    over_one(echo, first)
    unfold echo.after(first)
  }
}

proof fn echoes_a_start(reader: Reader, echo: Reader, first: u8, move: Move) {
  require has_caught_up(reader, echo), reader.leads_to(first, move), move.role is :start
  claim echo.over(reader.first_bytes(first, move.next)) == reader.moved(move, first)

  echoes_first_bytes(reader, echo, first, move.next, move)
  dropped_gap_means_nothing(reader, first, move.next)
}

proof fn stays_consistent(reader: Reader, byte: u8) {
  require reader.is_consistent(), not reader.after(byte).is_refused
  claim reader.after(byte).is_consistent() by { cases lexer.move(reader.state, byte).role }

  lexer.laws(reader.state, byte)
  unfold reader.after(byte)
}

proof fn steps_with_nothing_held(reader: Reader, echo: Reader, byte: u8) {
  require are_in_step(reader, echo), not reader.after(byte).is_refused, reader.held is none
  claim has_caught_up(reader.after(byte), echo.over(reader.kept(byte)))

  move = lexer.move(reader.state, byte)
  lexer.laws(reader.state, byte)
  unfold reader.after(byte)
  unfold reader.kept(byte)
  if move.role is :start {
    echoes_a_start(reader, echo, byte, move)
    prove reader.kept(byte) == reader.first_bytes(byte, move.next)
  } else if move.role is :extend {
    prove echo == reader
    over_one(echo, byte)
    prove reader.kept(byte) == [byte]
  } else {
    prove reader.kept(byte) == []
  }
}

proof fn steps_with_a_byte_held(reader: Reader, echo: Reader, first: u8, byte: u8) {
  require are_in_step(reader, echo), not reader.after(byte).is_refused, reader.held == first
  claim has_caught_up(reader.after(byte), echo.over(reader.kept(byte)))

  move = lexer.move(reader.state, byte)
  lexer.laws(reader.state, byte)
  unfold reader.after(byte)
  unfold reader.kept(byte)
  if move.role is :open_comment { return }

  state = reader.held_as(move)
  released = reader.first_bytes(first, state)
  holding = echo.over(released)
  echoes_first_bytes(reader, echo, first, state, Move { role: :hold, next: reader.state })
  dropped_gap_means_nothing(reader, first, state)
  prove holding.released(state) == reader.released(state)
  if move.role is :extend {
    over_both(echo, released, [byte])
    over_one(holding, byte)
    unfold holding.after(byte)
    prove holding.after(byte) == reader.after(byte)
  } else if move.role is :start {
    over_both(echo, released, reader.released(state).first_bytes(byte, move.next))
    echoes_a_start(reader.released(state), holding, byte, move)
  } else {
    prove reader.kept(byte) == released
  }
}

proof fn refusal_is_final(reader: Reader, byte: u8) {
  claim if reader.is_refused { reader.after(byte).is_refused }

  unfold reader.after(byte)
}

proof fn stays_in_step(page: [u8]) {
  require not reader_after(page).is_refused
  claim are_in_step(reader_after(page), reader_after(kept_so_far(page)))

  if page.last() is some(byte) {
    earlier = page[..page.size - 1]
    reader = reader_after(earlier)
    echo = reader_after(kept_so_far(earlier))
    prove reader_after(page) == reader.after(byte)
    refusal_is_final(reader, byte)
    stays_in_step(earlier)
    stays_consistent(reader, byte)
    reads_on(kept_so_far(earlier), reader.kept(byte))
    if reader.held is some(first) {
      steps_with_a_byte_held(reader, echo, first, byte)
    } else {
      steps_with_nothing_held(reader, echo, byte)
    }
  }
}

proof fn ends_in_step(reader: Reader, echo: Reader) {
  require are_in_step(reader, echo), reader.final_marks() is not none
  claim echo.over(reader.released_bytes(reader.state)).final_marks() == reader.final_marks()

  if reader.held is some(first) {
    echoes_first_bytes(reader, echo, first, reader.state, Move { role: :hold, next: reader.state })
    dropped_gap_means_nothing(reader, first, reader.state)
  } else {
    lexer.laws(reader.state, ' ')
    lexer.laws(reader.previous, ' ')
  }
}
