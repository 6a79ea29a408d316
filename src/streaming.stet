// Reads a whole page a piece at a time, and writes each piece out as soon as it's shrunk.
import io
import system
import ./output { Output }
import ./reading { bytes_in, mistake_line, reading_of }
import ./savings { Savings }
import ./shrinker { Mistake, Shrinker }
import ./tokens { Section }

// `sent` is all that `write` was given, in order.
pub data Outcome { savings: Savings, sent: ProofOnly<List<u8>> }

// The claims are about any `page` that the input holds, however its reads are cut.
pub fn shrink(edit input: io.Reader, write: fn([u8]) fails io.Error) -> Outcome
    fails Mistake | io.Error {
  proved require input.position() == 0 and input.end == system.no_limit
  spec name = (old input).name
  claim every page: List<u8> {
    if succeeds and io.holds(name, page) { keeps_the_rules(page, result.sent, result.savings) }
  }

  // Even if the page changes meanwhile, the total is the number of bytes that were sent.
  claim if succeeds { result.savings.size_after() == result.sent.size }

  // Only a page that has a mistake is refused, and with that mistake's line.
  claim every page: List<u8> {
    if fails Mistake { line, .. } and io.holds(name, page) {
      reading_of(page) is none and line == mistake_line(page)
    }
  }

  // A change to the page between two reads would make `holds` false, and those claims empty.
  claim never uses files except [files.read, write]

  // The reader's buffer grows to fit what it's asked for, so it's never asked for more than a
  // piece.
  claim before io.Reader.fill(_, wanted) { wanted <= shrinker.max_piece_size }
  claim never panics except [Savings.add, shrinker.add_lines]

  var stream = Shrinker(), out = Output(), sent: ProofOnly<List<u8>> = proof_only([])
  while input.fill(1) > 0 {
    invariant input.name == name and input.end == system.no_limit
    invariant not stream.is_over and sent == stream.written
    invariant every page: List<u8> {
      if io.holds(name, page) {
        input.position() <= page.size and stream.page() == page[..input.position()]
      }
    }

    size = min(input.buffered().size, shrinker.max_piece_size)
    piece = input.buffered()[..size]
    prove every page: List<u8> {
      if io.holds(name, page) and reading.has_mistake(stream.page() + piece) {
        reading_of(page) is none and mistake_line(page) == mistake_line(stream.page() + piece)
      }
    } by {
      reading.mistakes_stay(stream.page() + piece, page[min(page.size, input.position() + size)..])
    }

    stream.feed(piece, edit out)
    send(out.bytes(), write, edit sent)
    input.skip(size)
  }

  stream.finish(edit out)
  send(out.bytes(), write, edit sent)
  Outcome { savings: stream.savings, sent }
}

spec fn keeps_the_rules(page: [u8], sent: [u8], savings: Savings) -> Bool {
  reading_of(page) is not none
    and sent == reading.shrunk(page)
    and reading_of(sent) == reading_of(page)
    and bytes_in(:pre, sent) == bytes_in(:pre, page)
    and sent.size <= page.size
    and (every section: Section { bytes_in(section, sent).size <= bytes_in(section, page).size })
    and savings.adds_up_to(page.size, sent.size)
    and savings.is_true_of(page, sent)
}

// A claim can't name the calls of a closure, so this has to be the only place that calls `write`.
fn send(bytes: [u8], write: fn([u8]) fails io.Error, edit sent: ProofOnly<List<u8>>) {
  write(bytes)
  sent = proof_only(sent + bytes)
}
