import system

fn page_of(section: Section, before: Size, after: Size) -> Savings {
  var savings = Savings()
  savings.add(section, before, after)
  savings
}

test "the largest file after shrinking comes first, and the sections are summed" {
  var site = SiteSavings()
  site.add_page("a.fan", page_of(:markup, 3000, 40))
  site.add_other("b.txt", 40)
  site.add_page("c.fan", page_of(:markup, 50, 40))
  site.add_other("empty", 0)
  site.add_other("pics/moth.gif", 1000)
  site.add_page("z.fan", page_of(:script, 100, 41))
  expect site.report().lines() == [
    "file           before  after  saved",
    "pics/moth.gif   1,000  1,000      0   0%",
    "z.fan             100     41     59  59%",
    "a.fan           3,000     40  2,960  98%",
    "b.txt              40     40      0   0%",
    "c.fan              50     40     10  20%",
    "empty               0      0      0    -",
    "",
    "section  before  after  saved",
    "markup    3,050     80  2,970  97%",
    "style         0      0      0    -",
    "script      100     41     59  59%",
    "pre           0      0      0    -",
    "other     1,040  1,040      0   0%",
    "total     4,190  1,161  3,029  72%",
  ]
}

test "an empty site gets both tables" {
  expect SiteSavings().report().lines() == [
    "file  before  after  saved",
    "",
    "section  before  after  saved",
    "markup        0      0      0  -",
    "style         0      0      0  -",
    "script        0      0      0  -",
    "pre           0      0      0  -",
    "other         0      0      0  -",
    "total         0      0      0  -",
  ]
}

test "a file's name can't add a line to the report, or show bytes that aren't text" {
  var site = SiteSavings()
  site.add_other(system.decode_file_name(concat(["a\nfits", [0xff]])), 1)
  expect site.report().lines()[1] == "a�fits�       1      1      0  0%"
}
