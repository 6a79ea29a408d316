// The bytes that each kind of section had before and after, and the report that shows them.
import unicode
import ./reading { bytes_in }
import ./tokens { Section }

pub type Tally { pub readonly before: Size = 0, pub readonly after: Size = 0 }

pub type Savings { tallies: [Tally; 4] }

pub spec fn Savings.adds_up_to(self, before: Int, after: Int) -> Bool {
  @tallies.sum(tally => tally.before) == before and @tallies.sum(tally => tally.after) == after
}

pub spec fn Savings.size_after(self) -> Int { @tallies.sum(tally => tally.after) }

// Whether each kind of section's counts are its real sizes, in the page and in the output.
pub spec fn Savings.is_true_of(self, page: [u8], written: [u8]) -> Bool {
  every section: Section {
    @of(section).before == bytes_in(section, page).size
      and @of(section).after == bytes_in(section, written).size
  }
}

pub fn Savings.new() -> Savings { Savings { tallies: [Tally {}; 4] } }

pub fn Savings.add(edit self, section: Section, before: Size, after: Size) {
  edit tally = @tallies[Int(section)]
  tally.before += before
  tally.after += after
}

pub fn Savings.of(self, section: Section) -> Tally { @tallies[Int(section)] }

pub fn Savings.total(self) -> Tally {
  claim @adds_up_to(result.before, result.after)

  var total = Tally {}
  for tally in @tallies { total.add(tally) }
  total
}

pub fn Savings.report(self) -> Text {
  format_table("section", @section_rows() + [@total().row("total")])
}

pub fn Savings.section_rows(self) -> List<List<Text>> {
  Section.all.map(section => @of(section).row(section.name))
}

// Lays out rows that `Tally.row` made.
pub fn format_table(heading: Str, rows: [List<Text>]) -> Text {
  var lines: List<List<Text>> = [[heading, "before", "after", "saved"]]
  lines.extend(rows)
  unicode.format_table(lines, [:left, :right, :right, :right, :right])
}

pub fn Tally.unchanged(size: Size) -> Tally { Tally { before: size, after: size } }

pub fn Tally.add(edit self, more: Tally) {
  @before += more.before
  @after += more.after
}

pub fn Tally.row(self, title: Str) -> List<Text> {
  saved = @before - @after
  percent = if @before == 0 { "-" } else { "{saved * 100 / @before}%" }
  [title, @before.with_commas(), @after.with_commas(), saved.with_commas(), percent]
}
