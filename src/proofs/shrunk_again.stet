// The echo in same_reading.stet is a second shrinking of the page. It keeps all that it's given,
// though it may still be holding the last `/` or `<`. The lemmas there show where each kind of step
// leaves the echo, and those here show what it writes on the way.
part of reading

// What the reader writes as it reads these bytes.
spec fn Reader.kept_over(self, bytes: [u8]) -> [u8] {
  last = bytes.last() else return []
  earlier = bytes[..bytes.size - 1]
  @kept_over(earlier) + @over(earlier).kept(last)
}

// What it would still write if the page ended here.
spec fn Reader.owed(self) -> [u8] { @released_bytes(@state) }

spec fn Reader.keeps_all_of(self, bytes: [u8]) -> Bool {
  @kept_over(bytes) + @over(bytes).owed() == @owed() + bytes
}

proof fn keeps_on(page: [u8], more: [u8]) {
  decreases more.size
  claim kept_so_far(page + more) == kept_so_far(page) + reader_after(page).kept_over(more)

  if more.last() is some(byte) {
    earlier = more[..more.size - 1]
    keeps_on(page, earlier)
    reads_on(page, earlier)
  }
}

proof fn keeps_one_more(echo: Reader, bytes: [u8], byte: u8) {
  claim echo.kept_over(bytes + [byte]) == echo.kept_over(bytes) + echo.over(bytes).kept(byte)
  claim echo.over(bytes + [byte]) == echo.over(bytes).after(byte)
}

proof fn keeps_first_bytes(reader: Reader, echo: Reader, first: u8, is_kept: Bool, move: Move) {
  require are_in_step(reader, echo), reader.can_begin(first, move)
  require reader.stays_apart(first, is_kept)
  claim echo.kept_over(reader.gap_bytes(is_kept) + [first])
    == echo.owed()
      + if move.role is :start {
        reader.as_written(is_kept).first_bytes(first, move.next)
      } else {
        []
      }

  lexer.laws(reader.previous, first)
  keeps_one_more(echo, reader.gap_bytes(is_kept), first)
}

proof fn keeps_a_start(reader: Reader, echo: Reader, first: u8, move: Move) {
  require are_in_step(reader, echo), reader.starts_token(first, move)
  claim echo.keeps_all_of(reader.first_bytes(first, move.next))

  echoes_a_start(reader, echo, first, move)
  is_kept = reader.keeps_gap(first, move.next)
  keeps_first_bytes(reader, echo, first, is_kept, move)

  // A gap that was needed once is needed again.
  prove reader.as_written(is_kept).first_bytes(first, move.next)
    == reader.first_bytes(first, move.next)
}

proof fn keeps_an_opener(reader: Reader, echo: Reader, byte: u8) {
  require are_in_step(reader, echo), reader.starts_credit(byte)
  claim echo.keeps_all_of(reader.kept(byte))

  lexer.laws(reader.state, byte)
  lexer.laws(reader.previous, '/')
  is_kept = reader.keeps_gap_before_credit()
  slash = lexer.move(lexer.phase(reader.state).blank else reader.state, '/')
  echoes_first_bytes(reader, echo, '/', is_kept, slash)
  keeps_first_bytes(reader, echo, '/', is_kept, slash)
  held = reader.gap_bytes(is_kept) + ['/']
  keeps_one_more(echo, held, '*')
  keeps_one_more(echo, held + ['*'], byte)
  opened = Reader { ..reader.as_written(is_kept), held: :opener }
  prove echo.over(held + ['*']) == opened
  prove opened.after(byte).owed() == []
}

proof fn keeps_with_no_byte_held(reader: Reader, echo: Reader, byte: u8) {
  require are_in_step(reader, echo), reader.accepts(byte), reader.held is not :byte(_)
  claim echo.keeps_all_of(reader.kept(byte))

  move = lexer.move(reader.state, byte)
  lexer.laws(reader.state, byte)
  if move.role is :start { keeps_a_start(reader, echo, byte, move) }
  if move.role is :credit and reader.held is :opener { keeps_an_opener(reader, echo, byte) }
}

proof fn keeps_with_a_byte_held(reader: Reader, echo: Reader, first: u8, byte: u8) {
  require are_in_step(reader, echo), reader.accepts(byte), reader.held == :byte(first)
  claim echo.keeps_all_of(reader.kept(byte))

  move = lexer.move(reader.state, byte)
  lexer.laws(reader.state, byte)
  if move.role is :open_comment { return }

  state = reader.held_as(move)
  released = reader.first_bytes(first, state)
  holding = echo.over(released)
  hold = Move { role: :hold, next: reader.state }
  echoes_first_bytes(reader, echo, first, reader.keeps_gap(first, state), hold)
  keeps_first_bytes(reader, echo, first, reader.keeps_gap(first, state), hold)
  prove holding.released_bytes(state) == released
  prove holding.released(state) == reader.released(state)
  if move.role is :extend | :start {
    keeps_one_more(echo, released, byte)
    prove reader.kept(byte) == released + [byte]
  }
}

proof fn keeps_what_was_kept(page: [u8]) {
  require not reader_after(page).is_refused
  claim shrunk(kept_so_far(page)) == kept_so_far(page)

  if page.last() is some(byte) {
    earlier = page[..page.size - 1]
    reader = reader_after(earlier)
    echo = reader_after(kept_so_far(earlier))
    prove reader_after(page) == reader.after(byte)
    stays_in_step(earlier)
    keeps_what_was_kept(earlier)
    if reader.held is :byte(first) {
      keeps_with_a_byte_held(reader, echo, first, byte)
    } else {
      keeps_with_no_byte_held(reader, echo, byte)
    }

    stays_shrunk(kept_so_far(earlier), reader.kept(byte))
  }
}

proof fn stays_shrunk(page: [u8], more: [u8]) {
  require shrunk(page) == page, reader_after(page).keeps_all_of(more)
  claim shrunk(page + more) == page + more

  reads_on(page, more)
  keeps_on(page, more)
}

proof fn keeps_the_end(reader: Reader, echo: Reader) {
  require are_in_step(reader, echo)
  claim echo.keeps_all_of(reader.owed())

  if reader.held is :byte(first) {
    hold = Move { role: :hold, next: reader.state }
    echoes_first_bytes(reader, echo, first, reader.keeps_gap(first, reader.state), hold)
    keeps_first_bytes(reader, echo, first, reader.keeps_gap(first, reader.state), hold)
  }
}
