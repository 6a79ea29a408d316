// The bytes that the host allows, and the line that says whether a total is within them.

type Limit = Int where 0 <= it <= 1_000_000_000_000

pub data Allowance { bytes: Limit }

Allowance is Shown {
  fn text(self) -> Text { "{@bytes}" }
}

pub Allowance is FromText {
  misfit = "must be digits, with an optional K or M, from 0 to 1000000M"

  fn read(text: Str) -> Allowance? {
    (digits, unit) = split_unit(text)
    bytes = try (try digits.parse_digits(10)).checked_mul(unit)
    Allowance { bytes: try Limit.of(bytes) }
  }
}

fn split_unit(text: Str) -> (Str, Int) {
  match text.bytes.last() {
    some('K' | 'k') => (text[..text.size - 1], 1000)
    some('M' | 'm') => (text[..text.size - 1], 1_000_000)
    else => (text, 1)
  }
}

pub fn Allowance.fits(self, total: Size) -> Bool { total <= @bytes }

pub fn Allowance.verdict(self, total: Size) -> Text {
  claim result.starts_with("fits") == (total <= @bytes)

  sizes = "{total.with_commas()} of {@bytes.with_commas()} bytes"
  if @fits(total) {
    "fits: {sizes}, {(@bytes - total).with_commas()} to spare"
  } else {
    "too big: {sizes}, {(total - @bytes).with_commas()} over"
  }
}
