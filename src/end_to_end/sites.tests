// Measuring and writing a whole site, and refusing one that has a mistake.
import io
import server/scenarios { CommandResult, main_host, run_command, write_file }
import ../main { with_tool }
import ./helpers { files_in, run_expecting_no_change, set_mode, size_of, write_files }
import ./made_up_files { Contents, Name, Place, is_hidden, path_of }

fn write_moth_site() {
  write_files("site", [
    ("index.fan", "<h1>  Moths  </h1>\n<!-- hi -->\n<style> a \{ color : red } </style>\n"),
    ("tour/MAY.FAN", "<script>\n  go( 1 ) // soon\n</script>\n<pre> \\o/ </pre>\n"),
    ("pics/moth.gif", "GIF89a  <!x  " + "m".repeat(987)),
    ("b.txt", "a  b"),
    ("a.fan", "a   bc\n"),
    (".draft.fan", "<!x"),
    (".old/index.fan", "<pre>"),
  ])
}

fn shrunk_moth_site() -> Map<Text, Text> {
  Map.of_pairs([
    ("index.fan", "<h1> Moths </h1><style>a\{color:red}</style>"),
    ("tour/MAY.FAN", "<script>go(1)\n</script><pre> \\o/ </pre>"),
    ("pics/moth.gif", "GIF89a  <!x  " + "m".repeat(987)),
    ("b.txt", "a  b"),
    ("a.fan", "a bc"),
  ])
}

const moth_report = """
  file           before  after  saved
  pics/moth.gif   1,000  1,000      0   0%
  index.fan          66     43     23  34%
  tour/MAY.FAN       54     39     15  27%
  a.fan               7      4      3  42%
  b.txt               4      4      0   0%

  section  before  after  saved
  markup       61     40     21  34%
  style        27     20      7  25%
  script       28     15     13  46%
  pre          11     11      0   0%
  other     1,004  1,004      0   0%
  total     1,131  1,090     41   3%

  """

test "a site is measured, and its report and verdict go to standard output" with scenarios {
  with_tool(() => {
    write_moth_site()
    expect run_command("site") == CommandResult { stdout: moth_report }
    expect run_command("site/ --allowance 1089") == CommandResult {
      exit_code: 3,
      stdout: "{moth_report}too big: 1,090 of 1,089 bytes, 1 over\n",
    }

    expect run_command("site -q --allowance 1090") == CommandResult {}
  })
}

test "a site's pages are shrunk and its other files copied, to the same paths" with scenarios {
  shrunk_report = """
    file           before  after  saved
    pics/moth.gif   1,000  1,000      0  0%
    index.fan          43     43      0  0%
    tour/MAY.FAN       39     39      0  0%
    a.fan               4      4      0  0%
    b.txt               4      4      0  0%

    section  before  after  saved
    markup       40     40      0  0%
    style        20     20      0  0%
    script       15     15      0  0%
    pre          11     11      0  0%
    other     1,004  1,004      0  0%
    total     1,090  1,090      0  0%
    fits: 1,090 of 1,090 bytes, 0 to spare

    """
  with_tool(() => {
    write_moth_site()
    expect run_command("site -o upload --allowance 2K")
      == CommandResult { stdout: "{moth_report}fits: 1,090 of 2,000 bytes, 910 to spare\n" }
    expect files_in("upload") == shrunk_moth_site()
    expect run_expecting_no_change("upload --allowance 1090")
      == CommandResult { stdout: shrunk_report }
  })
}

test "a site that's too big still replaces the old output, and deletes nothing" with scenarios {
  with_tool(() => {
    write_moth_site()
    write_files("upload", [("a.fan", "old"), ("pics/moth.gif", "old"), (".git/HEAD", "mine")])
    expect run_command("site -o upload -q --allowance 1k")
      == CommandResult { exit_code: 3, stdout: "too big: 1,090 of 1,000 bytes, 90 over\n" }
    var expected = shrunk_moth_site()
    expected[".git/HEAD"] = "mine"
    expect files_in("upload") == expected
  })
}

test "the output folder is made even for an empty site, but its empty folders aren't"
    with scenarios {
  with_tool(() => {
    write_file("site/drafts/.a.fan", "")
    expect run_command("site -o new/upload -q --allowance 0") == CommandResult {}
    expect main_host().run_function(() => io.list_names("new/upload")) == []
  })
}

test "an empty page has a row, a hidden file has none, and an exact fit fits" with scenarios {
  report = """
    file       before  after  saved
    a.fan.bak       3      3      0   0%
    b.Fan           6      3      3  50%
    empty.fan       0      0      0    -

    section  before  after  saved
    markup        6      3      3  50%
    style         0      0      0    -
    script        0      0      0    -
    pre           0      0      0    -
    other         3      3      0   0%
    total         9      6      3  33%
    fits: 6 of 6 bytes, 0 to spare

    """
  with_tool(() => {
    write_files("site", [
      ("b.Fan", "a   b\n"),
      ("a.fan.bak", "x y"),
      ("empty.fan", ""),
      (".git/HEAD", "main"),
    ])
    expect run_command("site --allowance 6") == CommandResult { stdout: report }
  })
}

test "only a name that ends in .fan is a page" with scenarios {
  with_tool(() => {
    for name in ["a.Fan", "é.fan", "fan", "afan", "a.fans", "a.fan.gif", "b.fan/c", "éééx"] {
      write_file("site/{name}", "<!x")
    }

    refused = run_command("site").stderr.lines().map(line => line.split(':').get(1))
    expect refused == [some(" a.Fan"), some(" é.fan")]
  })
}

test "every page with a mistake is named, in path order, with no report" with scenarios {
  with_tool(() => {
    write_files("site", [
      ("tour/may.fan", "a\n<script>\nf(\n</script>"),
      ("tour.fan", "<pre>"),
      ("a.fan", "fine"),
      ("my\nb.fan", "<!x"),
    ])
    expect run_command("site --allowance 0") == CommandResult {
      exit_code: 1,
      stderr: """
        shrink: my\\x0ab.fan: line 1: a comment has to start with <!--
        shrink: tour.fan: at the end of the page: a style, script or pre section is missing its closing tag
        shrink: tour/may.fan: line 4: a bracket or an at-rule is still open at the end of its section

        """,
    }
  })
}

test "one page with a mistake creates and changes nothing" with scenarios {
  with_tool(() => {
    write_files("site", [("a.fan", "new   words"), ("tour/may.fan", "a\n<script>\nf(\n</script>")])
    if each(true, false) { write_file("site/b.fan", "<!x") }
    write_file("upload/a.fan", "old")
    result = run_expecting_no_change("site -o {each("upload", "new")}")
    expect result.exit_code == 1 and result.stdout == ""
    expect result.stderr.contains("shrink: tour/may.fan: line 4: ")
  })
}

test "a file that can't be read stops a site with 2" with scenarios {
  with_tool(() => {
    write_moth_site()
    path = each("site/index.fan", "site/pics/moth.gif", "site/pics")
    set_mode(path, 0)
    expect run_command("site --allowance 1M")
      == CommandResult { exit_code: 2, stderr: "shrink: \"{path}\": access is denied\n" }
  })
}

data Draft { place: Place, name: Name, contents: Contents }

test "a site comes out as its files do, one by one" (drafts: List<Draft>, limit: u8)
    with scenarios {
  with_tool(() => {
    write_file("site/.keep", "")
    var visible = Map<Text, Draft>()
    for draft in drafts {
      path = path_of(draft.place, draft.name)
      write_file("site/{path}", draft.contents.text)
      if not is_hidden(draft.place, draft.name) { visible[path] = draft }
    }

    var expected = Map<Text, Text>(), messages = ""
    for path in visible.keys().sorted() {
      expected[path] = visible[path].contents.text
      if visible[path].name.is_page {
        alone = run_command("site/{path} -q")
        expected[path] = alone.stdout
        messages.add(alone.stderr.replace("shrink:", "shrink: {path}:"))
      }
    }

    command = "site -o upload --allowance {limit}"
    if messages != "" {
      expect run_expecting_no_change(command) == CommandResult { exit_code: 1, stderr: messages }
      return
    }

    result = run_command(command)
    total = size_of(expected)
    expect files_in("upload") == expected
    expect result.exit_code == if total <= limit { 0 } else { 3 }
    expect result.stdout.contains(": {total.with_commas()} of {limit} bytes")

    rows = result.stdout.lines()[1..=expected.size].map(row => copy row.words().list()[0])
    expect rows == expected.keys().sorted_by(path => (-expected[path].size, path[..]))
  })
}
