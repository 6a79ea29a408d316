// The bytes that each file of a site had before and after, and the report that shows them.
import printf
import ./savings { Savings, Tally, format_table }
import ./tokens { Section }

pub data FileTally { path: Text, tally: Tally }

// `files` are in the order that they were added.
pub type SiteSavings { pub readonly files: List<FileTally> = [], pages: Savings, other: Tally }
  claim @pages.adds_up_to(
    @files.sum(file => file.tally.before) - @other.before,
    @files.sum(file => file.tally.after) - @other.after,
  )

pub fn SiteSavings.new() -> SiteSavings {
  SiteSavings { pages: Savings(), other: Tally.unchanged(0) }
}

pub fn SiteSavings.add_page(edit self, path: Str, savings: Savings) {
  claim @files == old @files + [FileTally { path, tally: savings.total() }]

  for section in Section.all {
    tally = savings.of(section)
    @pages.add(section, tally.before, tally.after)
  }

  @files.push(FileTally { path, tally: savings.total() })
}

pub fn SiteSavings.add_other(edit self, path: Str, size: Size) {
  tally = Tally.unchanged(size)
  @other.add(tally)
  @files.push(FileTally { path, tally })
}

pub fn SiteSavings.total(self) -> Tally {
  claim result.before == @files.sum(file => file.tally.before)
  claim result.after == @files.sum(file => file.tally.after)

  var total = @pages.total()
  total.add(@other)
  total
}

// Files of one size stay in the order that they were added.
pub fn SiteSavings.report(self) -> Text {
  file_rows = @files
    .sorted_by(file => -file.tally.after)
    .map(file => file.tally.row(printf.replace_control_chars(file.path)))
  section_rows = @pages.section_rows() + [@other.row("other"), @total().row("total")]
  "{format_table("file", file_rows)}\n{format_table("section", section_rows)}"
}
