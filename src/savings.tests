test "the report adds up each kind of section, and rounds its percentages down" {
  var savings = Savings()
  savings.add(:markup, 1000, 900)
  savings.add(:script, 3, 1)
  savings.add(:markup, 1000, 600)
  savings.add(:pre, 40, 40)
  expect savings.report().lines() == [
    "section  before  after  saved",
    "markup    2,000  1,500    500  25%",
    "style         0      0      0    -",
    "script        3      1      2  66%",
    "pre          40     40      0   0%",
    "total     2,043  1,541    502  24%",
  ]
}
