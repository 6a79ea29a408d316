import system { FakeDisk, FakeStdin }

with Fs, Disk, FileInfo, FileControl = FakeDisk.new(), Stdin = FakeStdin.new([])

fn shrunk_input() -> Text {
  var input = io.stdin(), written = List<u8>()
  _ = shrink(edit input, bytes => written.extend(bytes))
  written.utf8_lossy()
}

test "a page that arrives in two reads is shrunk whole" {
  page = "a <!-- b --> <script> c / /**/ d </script> <"
  cut = each(1..page.size)
  Stdin.after(1s, page[..cut])
  Stdin.after(2s, page[cut..])
  expect shrunk_input() == "a <script>c/d</script> <"
}

test "a read that's longer than a piece loses nothing" {
  Stdin.input = copy "ab  ".repeat(60_000).bytes
  expect shrunk_input() == "ab ".repeat(60_000).trim_end()
}

test "each piece is written before the next one is waited for" {
  Stdin.after(1s, "a  b")
  Stdin.after(10s, "  c")
  start = Clock.now()
  var input = io.stdin(), early = List<u8>()
  _ = shrink(edit input, bytes => if Clock.now() - start < 5s { early.extend(bytes) })
  expect early == "a b".bytes
}

test "a read that fails isn't taken for the end of the page" {
  Stdin.input = copy "a  b".bytes
  var input = io.stdin()
  expect shrink(edit input, _ => Stdin.read_into.answer_next(:failed(:denied))) fails io.Error {
    reason: :denied,
    ..,
  }
}

test "a write that fails is reported, whether it's of a piece or of the last byte" {
  lost = each("a", " <")
  Stdin.input = copy "a <".bytes
  var input = io.stdin()
  expect shrink(edit input, bytes => if bytes == lost {
    fail io.error("out", :full)
  }) fails io.Error { reason: :full, .. }
}
