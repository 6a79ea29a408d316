// Whatever is written for a byte of the page lands in the same kind of section of the output.
// That's because only a `>` changes the section, and by then nothing is waiting to be written.
part of reading

spec fn Reader.pending(self) -> Int { Int(@gap != @written_gap) + @held.size() }

spec fn Reader.is_within_section(self) -> Bool {
  lexer.section(@previous) == @section()
    and @held != :byte('>')
    and (@section() is not :pre or @pending() == 0)
}

proof fn steps_within_section(reader: Reader, byte: u8) {
  require reader.is_within_section(), reader.accepts(byte)

  spec next = reader.after(byte)
  spec kept = reader.kept(byte)
  claim next.is_within_section()
  claim next.section() == reader.section() or next.pending() == 0
  claim kept.size + next.pending() <= reader.pending() + 1
  claim has_no_early_angle(kept)
  claim if reader.section() is :pre { kept == [byte] }

  lexer.section_law(reader.state, byte)
}

proof fn stays_within_section(page: [u8]) {
  require not has_mistake(page)
  claim reader_after(page).is_within_section()

  if page.last() is some(byte) {
    earlier = page[..page.size - 1]
    stays_within_section(earlier)
    steps_within_section(reader_after(earlier), byte)
  }
}

// Whether only the last of these bytes, if any, is a `>`.
spec fn has_no_early_angle(bytes: [u8]) -> Bool {
  every at in 0..bytes.size - 1 { bytes[at] != '>' }
}

proof fn only_an_angle_ends_a_section(start: [u8], more: [u8]) {
  require has_no_early_angle(more)
  decreases more.size
  claim is_in_one_section(start, more)
  claim if more.last() != '>' { section_after(start + more) == section_after(start) }

  if more.last() is some(byte) {
    earlier = more[..more.size - 1]
    only_an_angle_ends_a_section(start, earlier)
    lexer.section_law(reader_after(start + earlier).state, byte)
  }
}

// Whether `more` has gone into this kind of section, and the others are as they were.
spec fn adds_to(target: Section, start: [u8], more: [u8]) -> Bool {
  every section: Section {
    bytes_in(section, start + more)
      == bytes_in(section, start) + if section == target { more } else { [] }
  }
}

proof fn adds_to_one_section(start: [u8], more: [u8]) {
  require is_in_one_section(start, more)
  decreases more.size
  claim adds_to(section_after(start), start, more)

  if more.last() is some(byte) {
    earlier = more[..more.size - 1]
    adds_to_one_section(start, earlier)
  }
}

proof fn writes_to_the_same_section(page: [u8], bytes: [u8]) {
  require not has_mistake(page), has_no_early_angle(bytes)
  claim adds_to(section_after(page), kept_so_far(page), bytes)

  stays_in_step(page)
  stays_within_section(page)

  // The output so far ends in the section that the page so far does.
  prove section_after(kept_so_far(page)) == section_after(page)
  only_an_angle_ends_a_section(kept_so_far(page), bytes)
  adds_to_one_section(kept_so_far(page), bytes)
}

proof fn one_more_byte_in(page: [u8], byte: u8) {
  require not has_mistake(page + [byte])
  claim not has_mistake(page)
  claim adds_to(section_after(page), page, [byte])
  claim adds_to(section_after(page), kept_so_far(page), reader_after(page).kept(byte))

  stays_within_section(page)
  writes_to_the_same_section(page, reader_after(page).kept(byte))
}

// A run of bytes within one section adds to that section alone, in the page and in the output.
pub proof fn counts_in_one_section(start: [u8], more: [u8]) {
  require is_in_one_section(start, more), not has_mistake(start + more)
  decreases more.size
  claim grows_in(section_after(start), start, start + more)
  claim grows_in(section_after(start), kept_so_far(start), kept_so_far(start + more))

  if more.last() is some(byte) {
    earlier = more[..more.size - 1]
    one_more_byte_in(start + earlier, byte)
    counts_in_one_section(start, earlier)
  }
}

// Whether all that `longer` has over `shorter` counts in this kind of section.
pub spec fn grows_in(target: Section, shorter: [u8], longer: [u8]) -> Bool {
  every section: Section {
    bytes_in(section, longer).size - bytes_in(section, shorter).size
      == if section == target { longer.size - shorter.size } else { 0 }
  }
}

proof fn no_section_gets_ahead(page: [u8]) {
  require not has_mistake(page)

  spec reader = reader_after(page)
  claim every section: Section {
    pending = if section == reader.section() { reader.pending() } else { 0 }
    bytes_in(section, kept_so_far(page)).size + pending <= bytes_in(section, page).size
  }

  claim bytes_in(:pre, kept_so_far(page)) == bytes_in(:pre, page)

  if page.last() is some(byte) {
    earlier = page[..page.size - 1]
    one_more_byte_in(earlier, byte)
    no_section_gets_ahead(earlier)
    stays_within_section(earlier)
    steps_within_section(reader_after(earlier), byte)
  }
}

pub proof fn shrinking_keeps_the_sections(page: [u8]) {
  require not has_mistake(page)
  claim grows_in(section_after(page), kept_so_far(page), shrunk(page))
  claim every section: Section {
    bytes_in(section, shrunk(page)).size <= bytes_in(section, page).size
  }

  claim bytes_in(:pre, shrunk(page)) == bytes_in(:pre, page)

  reader = reader_after(page)
  no_section_gets_ahead(page)
  writes_to_the_same_section(page, reader.released_bytes(reader.state))
}
