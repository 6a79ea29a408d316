// Shrinks a page that arrives in pieces, and counts its lines and its savings on the way.
import ./machine { Machine }
import ./output { Output }
import ./savings { Savings }
import ./tokens { Problem }

// A piece's output can begin with a gap and a held byte from earlier pieces.
pub const max_piece_size = output.capacity - 2

// `line` is none if the problem only shows at the end of the page.
pub data Mistake { problem: Problem, line: Int? }

// After `finish` or a Mistake, the page is over, and the Shrinker mustn't be fed again.
pub type Shrinker { machine: Machine, line: Int, pub readonly savings: Savings }

pub fn Shrinker.new() -> Shrinker { Shrinker { machine: Machine(), line: 1, savings: Savings() } }

// Replaces what's in `out` with the next part of the shrunk page. A piece may end anywhere.
pub fn Shrinker.feed(edit self, piece: [u8], edit out: Output) fails Mistake {
  require piece.size <= max_piece_size
  claim never allocates

  out.clear()
  var at: Size = 0
  while at < piece.size {
    section = @machine.section()
    size_before = out.size
    count = @machine.run(piece[at..], edit out) catch stopped {
      @line += count_lines(piece[..at + stopped.at])
      fail Mistake { problem: stopped.problem, line: @line }
    }

    @savings.add(section, count, out.size - size_before)
    at += count
  }

  @line += count_lines(piece)
}

// Replaces what's in `out` with the last part of the shrunk page.
pub fn Shrinker.finish(edit self, edit out: Output) fails Mistake {
  claim never allocates

  out.clear()
  @machine.finish(edit out) catch problem { fail Mistake { problem, line: none } }
  @savings.add(@machine.section(), 0, out.size)
}

simd fn count_lines(bytes: [u8]) -> Size { bytes.count(byte => byte == '\n') }
