// Shrinks a page that arrives in pieces, and counts its lines and its savings on the way.
import ./machine { Machine }
import ./output { Output }
import ./reading {
  bytes_in, has_mistake, kept_so_far, line_after, mistake_line, reading_of,
  shrinking_keeps_the_reading,
}
import ./savings { Savings }
import ./tokens { Problem, Section }

// A piece's output can begin with the bytes that earlier pieces left pending.
pub const max_piece_size = output.capacity - machine.max_pending

// `line` is none if the problem only shows at the end of the page.
pub data Mistake { problem: Problem, line: Int? }

pub type Shrinker {
  machine: Machine,
  line: Int = 1,
  pub readonly savings: Savings,
  pub readonly is_over: Bool = false,                          // after `finish` or a Mistake
  pub readonly written: ProofOnly<List<u8>> = proof_only([]),  // all of the output so far
}
  claim @is_over or is_accounted_for(@machine, @savings, @written)
  claim @is_over or @line == line_after(@machine.page)

spec fn is_accounted_for(progress: Machine, counted: Savings, written: [u8]) -> Bool {
  progress.is_reading()
    and written == kept_so_far(progress.page)
    and written.size + progress.pending() <= progress.page.size
    and counted.adds_up_to(progress.page.size, written.size)
    and counted.is_true_of(progress.page, written)
}

// All of the input so far.
pub spec fn Shrinker.page(self) -> [u8] { @machine.page }

pub fn Shrinker.new() -> Shrinker {
  claim result.page() == [] and result.written == [] and not result.is_over

  Shrinker { machine: Machine(), savings: Savings() }
}

// Replaces what's in `out` with the next part of the shrunk page. A piece may end anywhere.
pub fn Shrinker.feed(edit self, piece: [u8], edit out: Output) fails Mistake {
  require not @is_over, piece.size <= max_piece_size
  claim if succeeds {
    @page() == old @page() + piece and @written == old @written + out.bytes()
  }

  claim if fails { has_mistake(old @page() + piece) }
  claim if fails Mistake { line, .. } { line == mistake_line(old @page() + piece) }
  claim @is_over == fails
  claim never allocates
  claim terminates

  // Only a counter can overflow, which takes a page of 2^56 bytes.
  claim never panics except [Savings.add, add_lines]

  out.clear()
  var at: Size = 0
  while at < piece.size {
    invariant @machine.page == old @machine.page + piece[..at]

    // So the buffer always has room for the rest of the piece.
    invariant out.size + @machine.pending() <= at + machine.max_pending

    invariant @savings.is_true_of(@machine.page, kept_so_far(@machine.page))

    spec start = @machine.page
    section = @machine.section()
    size_before = out.size
    count = @machine.run(piece[at..], edit out) catch stopped {
      proof reading.mistakes_stay(
        old @page() + piece[..=at + stopped.at],
        piece[at + stopped.at + 1..],
      )
      @is_over = true
      add_lines(edit @line, piece[..at + stopped.at])
      fail Mistake { problem: stopped.problem, line: @line }
    }

    @savings.add(section, count, out.size - size_before)
    proof reading.counts_in_one_section(start, piece[at..at + count])
    at += count
  }

  add_lines(edit @line, piece)
  @written = proof_only(@written + out.bytes())
}

// Replaces what's in `out` with the last part of the shrunk page.
pub fn Shrinker.finish(edit self, edit out: Output) fails Mistake {
  require not @is_over
  claim @page() == old @page()
  claim if succeeds { @written == old @written + out.bytes() }

  // A page is refused just when it has a mistake.
  claim succeeds == (reading_of(@page()) is not none)
  claim if fails Mistake { line, .. } { line == mistake_line(@page()) }

  claim if succeeds { @written == reading.shrunk(@page()) }

  // The output has the same tokens and credits, byte for byte, and the same spaces and statement
  // endings.
  claim if succeeds { reading_of(@written) == reading_of(@page()) }

  // Preformatted text loses nothing.
  claim if succeeds { bytes_in(:pre, @written) == bytes_in(:pre, @page()) }

  // The page never gets larger, and nor does any kind of section.
  claim if succeeds { @written.size <= @page().size }
  claim if succeeds {
    every section: Section {
      bytes_in(section, @written).size <= bytes_in(section, @page()).size
    }
  }

  // The totals are the real sizes, and so are each kind of section's.
  claim if succeeds { @savings.adds_up_to(@page().size, @written.size) }
  claim if succeeds { @savings.is_true_of(@page(), @written) }
  claim never allocates
  claim terminates
  claim never panics except [Savings.add]

  @is_over = true
  out.clear()
  @machine.finish(edit out) catch problem { fail Mistake { problem, line: none } }
  @savings.add(@machine.section(), 0, out.size)
  @written = proof_only(@written + out.bytes())
  proof shrinking_keeps_the_reading(@machine.page)
  proof reading.shrinking_keeps_the_sections(@machine.page)
}

fn add_lines(edit line: Int, bytes: [u8]) { line += count_lines(bytes) }

simd fn count_lines(bytes: [u8]) -> Size { bytes.count(byte => byte == '\n') }
