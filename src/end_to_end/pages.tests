// Shrinking a single page, and refusing one that has a mistake.
import server/scenarios { CommandResult, read_file, run_command, write_file }
import ../main { sample_page, shrunk_sample, with_tool }
import ./helpers { expect_shrunk }

test "the page goes to standard output, and the savings to standard error" with scenarios {
  report = """
    section  before  after  saved
    markup       29     26      3  10%
    style        21     14      7  33%
    script       23     13     10  43%
    pre           0      0      0    -
    total        73     53     20  27%

    """
  with_tool(() => {
    expect run_command("page") == CommandResult { stdout: shrunk_sample, stderr: report }
  })
}

test "it reads standard input, and saves to a file" with scenarios {
  with_tool(() => {
    expect run_command("-q", input: sample_page) == CommandResult { stdout: shrunk_sample }
    expect run_command("-q", input: "") == CommandResult {}
    expect run_command("- -q -o out", input: sample_page) == CommandResult {}
    expect read_file("out") == shrunk_sample
  })
}

test "the gaps and line breaks that carry meaning are kept" with scenarios {
  with_tool(() => {
    expect_shrunk(
      "<style>\n@media screen and ( min-width: 40em ) \{\n"
        + "  nav  a :hover , h1 + p \{ width : calc( 1em  +  2px ) ; content : \"a  b\" }\n"
        + "}\n</style>\n",
      `<style>@media screen and (min-width:40em){`
        + `nav a :hover,h1+p{width:calc(1em + 2px);content:"a  b"}}</style>`,
    )
    expect_shrunk(
      "I  <3 <b>moths</b>  <i>too</i>\r\n<PRE class = art > \\o/  <!-- --> </pre>\n"
        + "<script>\nn = a + + b\nn ++\nf( 1 ,\n  `x\n  y` ) ; m = n -\n  1\n</script>",
      "I <3 <b>moths</b> <i>too</i><PRE class=art> \\o/  <!-- --> </pre>"
        + "<script>n=a+ +b\nn++\nf(1,`x\n  y`);m=n-1\n</script>",
    )
  })
}

test "a page of many pieces is shrunk and counted whole" with scenarios {
  report = """
    section   before    after   saved
    markup    87,000   78,000   9,000  10%
    style     63,000   42,000  21,000  33%
    script    69,000   39,000  30,000  43%
    pre            0        0       0    -
    total    219,000  159,000  60,000  27%

    """
  with_tool(() => {
    write_file("long", sample_page.repeat(3000))
    expect run_command("long -o out") == CommandResult { stderr: report }
    expect read_file("out") == shrunk_sample.repeat(3000)
  })
}

test "a page with a mistake is refused, and the old output stays" with scenarios {
  with_tool(() => {
    write_file("long", "word\n".repeat(20_000) + "<script>)")
    expect run_command("long -o out") == CommandResult {
      exit_code: 1,
      stderr: "shrink: line 20001: a closing bracket doesn't match what's open\n",
    }

    expect run_command("-o out", input: "a <!-- b") == CommandResult {
      exit_code: 1,
      stderr: "shrink: at the end of the page: a comment is never closed\n",
    }

    expect read_file("out") == "old"
  })
}

// Expects exit code 1 for this page, with no output.
fn expect_mistake(input: Str, message: Str) {
  expect run_command("-o new", input)
    == CommandResult { exit_code: 1, stderr: "shrink: {message}\n" }
  expect read_file("new") is none
}

test "each problem has its own message, and leaves no file behind" with scenarios {
  with_tool(() => {
    expect_mistake("<!doctype>", "line 1: a comment has to start with <!--")
    expect_mistake("\n</3", "line 2: </ has to be followed by a tag's name")
    expect_mistake("<style></b>", "line 1: </ has to start this section's own closing tag")
    expect_mistake("<b\n<i>", "line 2: a tag is missing its >")
    expect_mistake("<a b='\n'>", "line 1: a string is missing its closing quote")
    expect_mistake("<script>/*", "at the end of the page: a comment is never closed")
    expect_mistake(
      "<pre>",
      "at the end of the page: a style, script or pre section is missing its closing tag",
    )
    expect_mistake(
      "<style>(\n</style>",
      "line 2: a bracket or an at-rule is still open at the end of its section",
    )
    expect_mistake("<script>(]", "line 1: a closing bracket doesn't match what's open")
    expect_mistake(
      `<style>a{b{`,
      "line 1: a style rule can't start inside declarations or brackets",
    )
    expect_mistake(
      "<script>" + "(\n".repeat(257),
      "line 257: brackets are nested more than 256 deep",
    )
  })
}
