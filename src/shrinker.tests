import ./tokens { Section }

data Shrunk { page: List<u8>, savings: Savings }

fn shrink(page: [u8], piece_size: Size = max_piece_size) -> Shrunk {
  var shrinker = Shrinker(), out = Output(), shrunk = List<u8>()
  for piece in page.chunks(piece_size) {
    shrinker.feed(piece, edit out)
    shrunk.extend(out.bytes())
  }

  shrinker.finish(edit out)
  shrunk.extend(out.bytes())
  Shrunk { page: shrunk, savings: shrinker.savings }
}

const sample: [u8] = embed "../examples/moths.fan"

test "it doesn't matter where the pieces end" {
  expect shrink(sample, each(1..10)) == shrink(sample)
}

test "a section's bytes run from after its opening tag to the end of its closing tag" {
  savings = shrink("<style > a </style> <pre> </pre><script>// b\n</script>  <").savings
  sizes = Section.all.map(section => (savings.of(section).before, savings.of(section).after))
  expect sizes == [(25, 23), (11, 9), (14, 9), (7, 7)]
}

test "a full piece fits after a pending gap and a held byte" {
  page = "a".repeat(max_piece_size - 2) + " <" + "3".repeat(max_piece_size)
  expect shrink(page).page == page.bytes
}

test "a mistake has its line, whichever piece it's in" {
  size = each(1, 5, 99)
  expect shrink("a\r\n<script>\n'b\nc'\n", size) fails Mistake {
    problem: :unclosed_string,
    line: some(3),
  }

  expect shrink("a\n<pre>\n", size) fails Mistake { problem: :unclosed_section, line: none }
}
