import sim
import ./model
import ./routes
import ./tokens { Section }

data Shrunk { page: List<u8>, savings: Savings }

fn shrink(page: [u8], piece_size: Size = max_piece_size) -> Shrunk {
  var shrinker = Shrinker(), out = Output(), shrunk = List<u8>()
  for piece in page.chunks(piece_size) {
    shrinker.feed(piece, edit out)
    shrunk.extend(out.bytes())
  }

  shrinker.finish(edit out)
  shrunk.extend(out.bytes())
  Shrunk { page: shrunk, savings: shrinker.savings }
}

const sample: [u8] = embed "../examples/moths.fan"

test "it doesn't matter where the pieces end" {
  expect shrink(sample, each(1..10)) == shrink(sample)
}

test "a section's bytes run from after its opening tag to the end of its closing tag" {
  savings = shrink("<style > a </style> <pre> </pre><script>// b\n</script>  <").savings
  sizes = Section.all.map(section => (savings.of(section).before, savings.of(section).after))
  expect sizes == [(25, 23), (11, 9), (14, 9), (7, 7)]
}

test "a full piece fits after a pending gap and a held byte" {
  page = "a".repeat(max_piece_size - 2) + " <" + "3".repeat(max_piece_size)
  expect shrink(page).page == page.bytes
}

test "a full piece fits after a pending gap and a credit's first two bytes" {
  start = "<script>" + "a".repeat(max_piece_size - 12) + "/ /*"
  page = start + "!".repeat(max_piece_size) + "*/</script>"
  expect shrink(page).page == page.bytes
}

test "a mistake has its line, whichever piece it's in" {
  size = each(1, 5, 99)
  expect shrink("a\r\n<script>\n'b\nc'\n", size) fails Mistake {
    problem: :unclosed_string,
    line: some(3),
  }

  expect shrink("a\n<pre>\n", size) fails Mistake { problem: :unclosed_section, line: none }
}

fn mistake_in(page: [u8], piece_size: Size) -> Mistake? {
  _ = shrink(page, piece_size) catch mistake { return mistake }
  none
}

fn items_of(page: [u8]) -> List<model.Item>? {
  reading = model.read(page) catch _ { return none }
  reading.items
}

// Expects all of the rules to hold of a page, as the model reads it.
fn check_rules(page: [u8], piece_size: Size = max_piece_size) {
  model.Reading { items, pieces, sizes } = model.read(page) catch wrong {
    expect mistake_in(page, piece_size) == Mistake { problem: wrong.problem, line: wrong.line }
    return
  }

  Shrunk { page: shrunk, savings } = shrink(page, piece_size)
  reread = model.read(shrunk)
  expect reread.items == items
  expect shrunk.size <= page.size
  expect savings.total().before == page.size and savings.total().after == shrunk.size
  for section in Section.all {
    tally = savings.of(section)
    expect tally.before == sizes[section.name] and tally.after == reread.sizes[section.name]
    expect tally.after <= tally.before
  }

  expect shrink(shrunk).page == shrunk

  // Nothing is left between two tokens or credits but a single blank that the page can't do
  // without.
  var at = 0
  for piece in pieces {
    if not shrunk[at..].starts_with(piece.bytes) {
      expect piece.blank == shrunk[at]
      expect items_of(concat([shrunk[..at], shrunk[at + 1..]])) != items
      at += 1
    }

    at += piece.bytes.size
  }

  expect at == shrunk.size
}

test "the rules hold of the sample" { check_rules(sample) }

test "the rules hold of a damaged sample" (position: u16, new_byte: u8?) {
  var page = copy sample
  at = Int(position) % page.size
  if new_byte is some(byte) { page[at] = byte } else { page.truncate(at) }
  check_rules(page)
}

test "the rules hold wherever the sample is cut short" {
  for size in 0..sample.size { check_rules(sample[..size], 100) }
}

// Between them, these make each problem that has a line, apart from nesting too deep.
const slips = "<! <!- </ </b < ' \" ( ) ] \{ } @a"

test "the rules hold with a slip at the end of any line of the sample" {
  slip = each(slips.words().list())
  for at, byte in sample {
    if byte == '\n' { check_rules(concat([sample[..at], slip, sample[at..]]), 100) }
  }
}

// Each lexer table, with what goes around some input for it, and the fragments that it cares about.
table Setting | opening: Str | closing: Str    | fragments: Str {
  text        | ""           | ""              | `a é < 3 > / ! - ' <b> </b> <p> <!----> <!--- --> <pre></pre> /*!`
  tag         | "<a"         | ">"             | `a é = / "" '>' "\" /**/ pre`
  pre_tag     | "<pre"       | "> a  b </pre>" | `s = / ''`
  style       | "<style>"    | "</style>"      | `a .b @c : ; , + - * / < ! "" '\'' () [] {} /**/ /*!*/ //`
  script      | "<script>"   | "</script>"     | `a é 1 . + - * / = ! < > & | ; "" '\'' () {} /**/ /*!*/ //`
  pre         | "<pre>"      | "</pre>"        | `a < </ </pre </PRE > ' <!-- /*`
}

test "the rules hold of every pair of fragments, with every kind of gap" {
  setting = each(Setting.all)
  gap = each("", " ", "\n")
  for first in setting.fragments.words() {
    for second in setting.fragments.words() {
      check_rules("{setting.opening}{first}{gap}{second}{gap}{setting.closing}")
    }
  }
}

const gap_parts: List<Text> = ["", " ", "\n", "/*\n*/", "// /*!\n", "/*! > */", "/*!\r*/"]

test "the rules hold of gaps with credits, after each kind of token and wherever a piece ends" {
  tag = each("style", "script")
  (before, after) = each(
    ("", ""),
    ("a", "b"),
    ("a", ""),
    ("a +", "+"),
    ("a++", "()"),
    ("(a", "b)"),
    ("a /", "/"),
    ("a <", "/"),
    ("a <<", "*"),
    ("a *", "/"),
    ("a", ":b"),
    ("'a'", "<"),
  )

  for first in gap_parts {
    for second in gap_parts {
      for third in gap_parts {
        check_rules("<{tag}>{before}{first}{second}{third}{after}</{tag}>", piece_size: 1)
      }
    }
  }
}

test "the rules hold of every byte in every table" {
  setting = each(Setting.all)
  for number in 0..256 {
    byte = u8(number)
    check_rules(concat([setting.opening, ['a', ' ', byte, ' ', byte, '\n', '='], setting.closing]))
  }
}

// The proofs take the tables as they are, so it's this test that holds each entry to FORMAT.md.
test "the rules hold of every byte in every state, with or without a gap before it" {
  set_time_limit(120s)
  gap = each("", " ")
  endings = routes.endings()
  for _, start in routes.starts() {
    check_rules(start)
    for byte in 0..256 {
      page = concat([start, gap, [u8(byte)]])
      check_rules(concat([page, endings[routes.state_after(page)]]))
    }
  }
}

// An operator that's missing from the tables has no state for the test above to start from.
test "the rules hold of any two bytes of an operator, and a third after a gap" {
  signs = "+-*/%=!<>&|"
  for first in signs.chars {
    for second in signs.chars {
      for third in signs.chars { check_rules("<script>{first}{second} {third}\na</script>") }
    }
  }
}

fn any_content(setting: Setting, depth: Int) -> Text {
  var content = ""
  for _ in 0..Sim.below(7) {
    content.add(sim.one_of(["", "", " ", " \t", "\n", " \r\n ", "\r", "/*\n*/", "/*!\n*/"]))
    if depth > 0 and Sim.below(4) == 0 {
      (open, close) = sim.one_of([("(", ")"), ("[", "]"), (`{`, `}`), (` @m {`, `}`), ("`", "`")])
      content.add("{open}{any_content(setting, depth - 1)}{sim.one_of(["", " ", "\n"])}{close}")
    } else {
      content.add(sim.one_of(setting.fragments.words().list()))
    }
  }

  content
}

test "the rules hold of generated pages" (first: Setting, second: Setting, piece_size: u8) {
  for _ in 0..10 {
    parts =
      [first, second].map(setting => "{setting.opening}{any_content(setting, 2)}{setting.closing}")
    check_rules(parts.join(sim.one_of(["", " ", "\n"])), Int(piece_size) + 1)
  }
}

test "the rules hold of generated pages with a slip" (setting: Setting, piece_size: u8) {
  for _ in 0..10 {
    content = any_content(setting, 1) + sim.one_of(slips.words().list()) + any_content(setting, 1)
    lines = sim.one_of(["\n", "\r\n", "\r", "<!--\n-->", "<pre>\n</pre>"]).repeat(Sim.below(40))
    check_rules("{lines}{setting.opening}{content}{setting.closing}", Int(piece_size) + 1)
  }
}

test "the rules hold at the limit of nesting" {
  depth = each(255, 256, 257)
  check_rules("<script>" + "[\n".repeat(depth) + "]".repeat(depth) + "</script>")
  check_rules("<script>" + "( ".repeat(depth) + ")\n".repeat(depth) + "</script>")
  check_rules("<style>" + `@a { `.repeat(depth) + `} `.repeat(depth) + "</style>")
}
