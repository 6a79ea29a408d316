// These tests run the real main on a simulated machine.
import file_details
import sim
import tasks
import server/scenarios {
  CommandResult, check_all_or_nothing, check_concurrent, main_host, read_file, run_command,
  write_file,
}
import ./end_to_end/helpers {
  expect_output_refused, files_in, run_expecting_no_change, set_mode, size_of, write_files,
}

const page = "<p> hi  </p>\n<style> a \{ b : c \} </style><script> x = 1 // one\n</script>\n"
const shrunk_page = "<p> hi </p><style>a\{b:c\}</style><script>x=1\n</script>"

pub fn with_tool(scene: fn()) {
  scenarios.run(
    main,
    autostart: false,
    files: [("page", page), ("other", "a  b"), ("out", "old")],
    scene,
  )
}

test "the page goes to standard output, and the savings to standard error" with scenarios {
  report = """
    section  before  after  saved
    markup       29     26      3  10%
    style        21     14      7  33%
    script       23     13     10  43%
    pre           0      0      0    -
    total        73     53     20  27%

    """
  with_tool(() => {
    expect run_command("page") == CommandResult { stdout: shrunk_page, stderr: report }
  })
}

test "it reads standard input, and saves to a file" with scenarios {
  with_tool(() => {
    expect run_command("-q", input: page) == CommandResult { stdout: shrunk_page }
    expect run_command("-q", input: "") == CommandResult {}
    expect run_command("- -q -o out", input: page) == CommandResult {}
    expect read_file("out") == shrunk_page
  })
}

test "a page of many pieces is shrunk and counted whole" with scenarios {
  report = """
    section   before    after   saved
    markup    87,000   78,000   9,000  10%
    style     63,000   42,000  21,000  33%
    script    69,000   39,000  30,000  43%
    pre            0        0       0    -
    total    219,000  159,000  60,000  27%

    """
  with_tool(() => {
    write_file("long", page.repeat(3000))
    expect run_command("long -o out") == CommandResult { stderr: report }
    expect read_file("out") == shrunk_page.repeat(3000)
  })
}

test "a page with a mistake is refused, and the old output stays" with scenarios {
  with_tool(() => {
    write_file("long", "word\n".repeat(20_000) + "<script>)")
    expect run_command("long -o out") == CommandResult {
      exit_code: 1,
      stderr: "shrink: line 20001: a closing bracket doesn't match what's open\n",
    }

    expect run_command("-o out", input: "a <!-- b") == CommandResult {
      exit_code: 1,
      stderr: "shrink: at the end of the page: a comment is never closed\n",
    }

    expect read_file("out") == "old"
  })
}

// Expects exit code 1 for this page, with no output.
fn expect_mistake(input: Str, message: Str) {
  expect run_command("-o new", input)
    == CommandResult { exit_code: 1, stderr: "shrink: {message}\n" }
  expect read_file("new") is none
}

test "each problem has its own message, and leaves no file behind" with scenarios {
  with_tool(() => {
    expect_mistake("<!doctype>", "line 1: a comment has to start with <!--")
    expect_mistake("\n</3", "line 2: </ has to be followed by a tag's name")
    expect_mistake("<style></b>", "line 1: </ has to start this section's own closing tag")
    expect_mistake("<b\n<i>", "line 2: a tag is missing its >")
    expect_mistake("<a b='\n'>", "line 1: a string is missing its closing quote")
    expect_mistake("<script>/*", "at the end of the page: a comment is never closed")
    expect_mistake(
      "<pre>",
      "at the end of the page: a style, script or pre section is missing its closing tag",
    )
    expect_mistake(
      "<style>(\n</style>",
      "line 2: a bracket or an at-rule is still open at the end of its section",
    )
    expect_mistake("<script>(]", "line 1: a closing bracket doesn't match what's open")
    expect_mistake(
      `<style>a{b{`,
      "line 1: a style rule can't start inside declarations or brackets",
    )
    expect_mistake(
      "<script>" + "(\n".repeat(257),
      "line 257: brackets are nested more than 256 deep",
    )
  })
}

test "the page itself is never overwritten" with scenarios {
  with_tool(() => {
    write_file("page", each(page, "a b"))
    expect_output_refused(
      "page -o ./page",
      "--out is the page itself, whose comments would be lost (see --help)",
    )
  })
}

test "a page that's saved during a run is shrunk as one version, or not at all" with scenarios {
  with_tool(() => {
    // Each version takes several reads.
    first = "a  ".repeat(5000)
    second = "b  ".repeat(each(2000, 5000, 8000))
    write_file("page", first)
    MeddledRun { result, is_meddled } =
      run_meddling_anywhere("page -q -o out", () => write_file("page", second))
    out = read_file("out") else panic("the output is never removed")
    if result.exit_code == 0 {
      expect [first, second].any(version => out.words().list() == version.words().list())
    } else {
      expect is_meddled and result.exit_code == 2 and out == "old"
    }
  })
}

test "a missing page or a wrong option exits with 2" with scenarios {
  with_tool(() => {
    expect run_command("x -o out")
      == CommandResult { exit_code: 2, stderr: "shrink: \"x\": no such file or folder\n" }
    expect read_file("out") == "old"
    expect run_command("--fast").exit_code == 2
  })
}

test "a page's allowance is compared with its shrunk size, after the report" with scenarios {
  with_tool(() => {
    report = run_command("page").stderr
    expect run_command("page --allowance 53")
      == CommandResult { stdout: shrunk_page, stderr: "{report}fits: 53 of 53 bytes, 0 to spare\n" }

    expect run_command("page -o out --allowance 52")
      == CommandResult { exit_code: 3, stderr: "{report}too big: 53 of 52 bytes, 1 over\n" }
    expect read_file("out") == shrunk_page
  })
}

test "-q only says that a page is too big" with scenarios {
  with_tool(() => {
    expect run_command("-q --allowance 0", input: " ") == CommandResult {}
    expect run_command("out -q --allowance 2")
      == CommandResult { exit_code: 3, stdout: "old", stderr: "too big: 3 of 2 bytes, 1 over\n" }
  })
}

test "a refused page isn't compared with the allowance" with scenarios {
  with_tool(() => {
    expect run_command("-o out --allowance {each("0", "1M")}", input: "a <!x") == CommandResult {
      exit_code: 1,
      stderr: "shrink: line 1: a comment has to start with <!--\n",
    }
  })
}

test "an allowance that isn't a size exits with 2" with scenarios {
  with_tool(() => {
    result = run_command("--allowance {each("1.5M", "1000001M", "-1", "''", "")}", input: "a  b")
    expect result.exit_code == 2 and result.stdout == "" and result.stderr.contains("--allowance")
  })
}

test "whatever fails, the output is the old one or the new one" with scenarios {
  with_tool(() => check_all_or_nothing("page -q -o out"))
}

test "two runs with one output act as if one ran after the other" with scenarios {
  with_tool(() => check_concurrent("page -q -o out", "other -q -o out"))
}

fn write_moth_site() {
  write_files("site", [
    ("index.fan", "<h1>  Moths  </h1>\n<!-- hi -->\n<style> a \{ color : red } </style>\n"),
    ("tour/MAY.FAN", "<script>\n  go( 1 ) // soon\n</script>\n<pre> \\o/ </pre>\n"),
    ("pics/moth.gif", "GIF89a  <!x  " + "m".repeat(987)),
    ("b.txt", "a  b"),
    ("a.fan", "a   bc\n"),
    (".draft.fan", "<!x"),
    (".old/index.fan", "<pre>"),
  ])
}

const moth_report = """
  file           before  after  saved
  pics/moth.gif   1,000  1,000      0   0%
  index.fan          66     43     23  34%
  tour/MAY.FAN       54     39     15  27%
  a.fan               7      4      3  42%
  b.txt               4      4      0   0%

  section  before  after  saved
  markup       61     40     21  34%
  style        27     20      7  25%
  script       28     15     13  46%
  pre          11     11      0   0%
  other     1,004  1,004      0   0%
  total     1,131  1,090     41   3%

  """

test "a site is measured, and its report and verdict go to standard output" with scenarios {
  with_tool(() => {
    write_moth_site()
    expect run_command("site") == CommandResult { stdout: moth_report }
    expect run_command("site/ --allowance 1089") == CommandResult {
      exit_code: 3,
      stdout: "{moth_report}too big: 1,090 of 1,089 bytes, 1 over\n",
    }

    expect run_command("site -q --allowance 1090") == CommandResult {}
  })
}

test "only a name that ends in .fan is a page" with scenarios {
  with_tool(() => {
    for name in ["a.Fan", "é.fan", "fan", "afan", "a.fans", "a.fan.gif", "b.fan/c", "éééx"] {
      write_file("site/{name}", "<!x")
    }

    refused = run_command("site").stderr.lines().map(line => line.split(':').get(1))
    expect refused == [some(" a.Fan"), some(" é.fan")]
  })
}

test "every page with a mistake is named, in path order, with no report" with scenarios {
  with_tool(() => {
    write_files("site", [
      ("tour/may.fan", "a\n<script>\nf(\n</script>"),
      ("tour.fan", "<pre>"),
      ("a.fan", "fine"),
      ("my\nb.fan", "<!x"),
    ])
    expect run_command("site --allowance 0") == CommandResult {
      exit_code: 1,
      stderr: """
        shrink: my\\x0ab.fan: line 1: a comment has to start with <!--
        shrink: tour.fan: at the end of the page: a style, script or pre section is missing its closing tag
        shrink: tour/may.fan: line 4: a bracket or an at-rule is still open at the end of its section

        """,
    }
  })
}

test "a file that can't be read stops a site with 2" with scenarios {
  with_tool(() => {
    write_moth_site()
    path = each("site/index.fan", "site/pics/moth.gif", "site/pics")
    set_mode(path, 0)
    expect run_command("site --allowance 1M")
      == CommandResult { exit_code: 2, stderr: "shrink: \"{path}\": access is denied\n" }
  })
}

fn shrunk_moth_site() -> Map<Text, Text> {
  Map.of_pairs([
    ("index.fan", "<h1> Moths </h1><style>a\{color:red}</style>"),
    ("tour/MAY.FAN", "<script>go(1)\n</script><pre> \\o/ </pre>"),
    ("pics/moth.gif", "GIF89a  <!x  " + "m".repeat(987)),
    ("b.txt", "a  b"),
    ("a.fan", "a bc"),
  ])
}

test "a site's pages are shrunk and its other files copied, to the same paths" with scenarios {
  shrunk_report = """
    file           before  after  saved
    pics/moth.gif   1,000  1,000      0  0%
    index.fan          43     43      0  0%
    tour/MAY.FAN       39     39      0  0%
    a.fan               4      4      0  0%
    b.txt               4      4      0  0%

    section  before  after  saved
    markup       40     40      0  0%
    style        20     20      0  0%
    script       15     15      0  0%
    pre          11     11      0  0%
    other     1,004  1,004      0  0%
    total     1,090  1,090      0  0%
    fits: 1,090 of 1,090 bytes, 0 to spare

    """
  with_tool(() => {
    write_moth_site()
    expect run_command("site -o upload --allowance 2K")
      == CommandResult { stdout: "{moth_report}fits: 1,090 of 2,000 bytes, 910 to spare\n" }
    expect files_in("upload") == shrunk_moth_site()
    expect run_expecting_no_change("upload --allowance 1090")
      == CommandResult { stdout: shrunk_report }
  })
}

test "a site that's too big still replaces the old output, and deletes nothing" with scenarios {
  with_tool(() => {
    write_moth_site()
    write_files("upload", [("a.fan", "old"), ("pics/moth.gif", "old"), (".git/HEAD", "mine")])
    expect run_command("site -o upload -q --allowance 1k")
      == CommandResult { exit_code: 3, stdout: "too big: 1,090 of 1,000 bytes, 90 over\n" }
    var expected = shrunk_moth_site()
    expected[".git/HEAD"] = "mine"
    expect files_in("upload") == expected
  })
}

test "the output folder is made even for an empty site, but its empty folders aren't"
    with scenarios {
  with_tool(() => {
    write_file("site/drafts/.a.fan", "")
    expect run_command("site -o new/upload -q --allowance 0") == CommandResult {}
    expect main_host().run_function(() => io.list_names("new/upload")) == []
  })
}

test "one page with a mistake creates and changes nothing" with scenarios {
  with_tool(() => {
    write_files("site", [("a.fan", "new   words"), ("tour/may.fan", "a\n<script>\nf(\n</script>")])
    if each(true, false) { write_file("site/b.fan", "<!x") }
    write_file("upload/a.fan", "old")
    result = run_expecting_no_change("site -o {each("upload", "new")}")
    expect result.exit_code == 1 and result.stdout == ""
    expect result.stderr.contains("shrink: tour/may.fan: line 4: ")
  })
}

test "an output that isn't safe exits with 2, mistake or not, and is named" with scenarios {
  with_tool(() => {
    write_file("top/site/a.fan", each("a  b", "<!x"))
    write_files("upload", [("a.fan", "a"), ("pics/stale.gif", "GIF")])
    write_file("nested/a.fan/.keep", "")
    expect_output_refused(
      "top/site -o upload",
      "upload/pics/stale.gif: the site has no such file, so it would be uploaded by accident",
    )
    expect_output_refused(
      "top/site -o top/site/upload",
      "top/site/upload: the output can't be the site's folder, or inside it",
    )
    expect_output_refused("top/site -o top", "top/site: the site can't be inside the output folder")
    expect_output_refused(
      "top/site -o nested",
      "nested/a.fan: this is a folder, but the site has a file there",
    )
  })
}

test "an output that's unsafe in several ways is refused for the first" with scenarios {
  with_tool(() => {
    write_files("top/site", [("a.fan", "<!x"), ("zz.gif", "GIF")])
    write_files("upload", [("a.fan", "my  <!-- own --> page"), ("z.gif", "GIF")])
    expect_output_refused(
      "top/site -o upload",
      "upload/z.gif: the site has no such file, so it would be uploaded by accident",
    )

    write_file("upload/zz.gif/.keep", "")
    expect_output_refused(
      "top/site -o upload",
      "upload/zz.gif: this is a folder, but the site has a file there",
    )

    // This folder holds all of those files too.
    expect_output_refused("top/site -o .", "top/site: the site can't be inside the output folder")
  })
}

// `is_meddled` is false if the run ended before the chosen file operation.
data MeddledRun { result: CommandResult, is_meddled: Bool }

// Runs a command, and calls `meddle` just before its file operation of this number, from 1.
fn run_meddling_at(operation: Int, arguments: Str, meddle: concurrent fn()) -> MeddledRun {
  (result, meddled) =
    sim.pause_at_file_operation(operation, 1m, () => run_command(arguments), _ => meddle())
  MeddledRun { result, is_meddled: meddled is not none }
}

// The same, at every operation: the test runs again for each. The clock moves on first, so a file
// that `meddle` saves gets a new time.
fn run_meddling_anywhere(arguments: Str, meddle: concurrent fn()) -> MeddledRun {
  past_the_end = 150
  operation = each(1..=past_the_end)
  run = run_meddling_at(operation, arguments, () => {
    _ = tasks.sleep(1s)
    meddle()
  })

  if operation == past_the_end { expect not run.is_meddled }  // So no operation was left out.
  run
}

fn count_file_operations(arguments: Str) -> Int {
  before = sim.file_operations()
  _ = run_command(arguments)
  sim.file_operations() - before
}

test "a site's file that's saved during a run is written as one version, or not at all"
    with scenarios {
  with_tool(() => {
    // Each version takes several reads.
    name = each("a.fan", "a.gif")
    first = "a ".repeat(7000) + "a"
    second = "b ".repeat(each(3000, 7000, 9000)) + "b"
    write_file("site/{name}", first)
    write_file("upload/{name}", "old")
    result = run_meddling_anywhere("site -o upload -q --allowance 0", () => {
      write_file("site/{name}", second)
    }).result

    out = read_file("upload/{name}") else panic("the output is never removed")
    if result.exit_code == 3 {
      expect out == first or out == second
      expect result.stdout.starts_with("too big: {out.size.with_commas()} of")
    } else {
      expect result.exit_code == 2 and result.stdout == "" and result.stderr.contains(name)
      expect out == "old"
    }
  })
}

test "a mistake that's saved during a run never reaches the output" with scenarios {
  with_tool(() => {
    write_files("site", [("a.fan", "a  a"), ("b.fan", "b  b")])
    write_files("upload", [("a.fan", "old"), ("b.fan", "old")])
    result =
      run_meddling_anywhere("site -o upload -q", () => write_file("site/b.fan", "b<!x")).result
    out = (read_file("upload/a.fan"), read_file("upload/b.fan"))
    match result.exit_code {
      0 => expect out == (some("a a"), some("b b"))
      1 => expect out == (some("old"), some("old"))
      else => expect result.exit_code == 2 and out.1 == "old"
    }
  })
}

test "an output that's swapped for a link to the site mid-run doesn't lead into it" with scenarios {
  with_tool(() => {
    write_file("site/a.fan", "a  <!-- mine --> b")
    _ = run_meddling_anywhere("site -o upload -q", () => main_host().run_function(() => {
      if not io.exists("upload") { file_details.make_symlink("site", "upload") }
    }))

    expect files_in("site") == Map.of_pairs([("a.fan", "a  <!-- mine --> b")])
  })
}

test "a run isn't told that it fits if another one has added to its output" with scenarios {
  with_tool(() => {
    write_files("site", [("a.fan", "a  a"), ("b.fan", "b  b")])
    write_files("larger", [("a.fan", each("a  a", "a longer page")), ("b.fan", "b"), ("c", "more")])
    result = run_meddling_anywhere("site -o upload -q --allowance 6", () => {
      has_saved_all = read_file("upload/b.fan") is not none
      if not has_saved_all { _ = run_command("larger -o upload") }
    }).result

    if result.exit_code == 0 {
      expect size_of(files_in("upload")) == 6
    } else {
      expect result.exit_code == 2 and result.stdout == ""
    }
  })
}

test "whatever fails, each file of a site's output is the old one or the new one" with scenarios {
  with_tool(() => {
    write_files("site", [("a.fan", "a  b"), ("pics/b.gif", "GIF  89")])
    write_file("upload/a.fan", "old")
    site_files = files_in("site")
    simulate(() => {
      result = run_command("site -o upload --allowance 10")
      out = (read_file("upload/a.fan"), read_file("upload/pics/b.gif"))
      expect (out.0 == "old" or out.0 == "a b") and (out.1 is none or out.1 == "GIF  89")
      if result.exit_code == 0 or result.stdout != "" {
        expect out == (some("a b"), some("GIF  89"))
      }
    })

    expect files_in("site") == site_files
    expect run_command("site -o upload -q --allowance 10") == CommandResult {}
    expect files_in("upload") == Map.of_pairs([("a.fan", "a b"), ("pics/b.gif", "GIF  89")])
  })
}

test "two runs of one site act as if one ran after the other" with scenarios {
  with_tool(() => {
    write_files("site", [("a.fan", "a  b"), ("pics/b.gif", "GIF  89")])
    check_concurrent("site -o upload", "site -o upload --allowance 9")
  })
}

table Place | path: Str {
  top       | ""
  tour      | "tour/"
  deep      | "tour/a.fan.d/"
  hidden    | "tour/.old/"
}

table Name | text: Str  | is_page: Bool {
  page     | "a.fan"    | true
  capitals | "B.FAN"    | true
  draft    | ".a.fan"   | true
  picture  | "tour.gif" | false
}

table Contents | text: Str                    | is_original: Bool {
  empty        | ""                           | false
  words        | "a  b\n"                     | true
  tight        | "a b"                        | false
  sections     | page                         | true
  broken       | "a\n<!x"                     | true
  unfinished   | "<pre>"                      | true
  one_spare    | "a b\n"                      | true
  same_size    | "a\tb"                       | false
  credited     | "<style>/*! a  b */</style>" | false
}

fn path_of(place: Place, name: Name) -> Text { place.path + name.text }

fn is_hidden(place: Place, name: Name) -> Bool { place is :hidden or name is :draft }

data Draft { place: Place, name: Name, contents: Contents }

test "a site comes out as its files do, one by one" (drafts: List<Draft>, limit: u8)
    with scenarios {
  with_tool(() => {
    write_file("site/.keep", "")
    var visible = Map<Text, Draft>()
    for draft in drafts {
      path = path_of(draft.place, draft.name)
      write_file("site/{path}", draft.contents.text)
      if not is_hidden(draft.place, draft.name) { visible[path] = draft }
    }

    var expected = Map<Text, Text>(), messages = ""
    for path in visible.keys().sorted() {
      expected[path] = visible[path].contents.text
      if visible[path].name.is_page {
        alone = run_command("site/{path} -q")
        expected[path] = alone.stdout
        messages.add(alone.stderr.replace("shrink:", "shrink: {path}:"))
      }
    }

    command = "site -o upload --allowance {limit}"
    if messages != "" {
      expect run_expecting_no_change(command) == CommandResult { exit_code: 1, stderr: messages }
      return
    }

    result = run_command(command)
    total = size_of(expected)
    expect files_in("upload") == expected
    expect result.exit_code == if total <= limit { 0 } else { 3 }
    expect result.stdout.contains(": {total.with_commas()} of {limit} bytes")

    rows = result.stdout.lines()[1..=expected.size].map(row => copy row.words().list()[0])
    expect rows == expected.keys().sorted_by(path => (-expected[path].size, path[..]))
  })
}

fn expect_original_kept(arguments: Str, path: Str) {
  advice = "so delete it first if you do want it replaced"
  expect_output_refused(arguments, "{path}: this looks like an original page, {advice}")
}

test "swapping the two folders doesn't cost the originals" with scenarios {
  report = """
    file       before  after  saved
    index.fan      33     16     17  51%
    moth.gif        6      6      0   0%
    a.fan           2      2      0   0%

    section  before  after  saved
    markup       35     18     17  48%
    style         0      0      0    -
    script        0      0      0    -
    pre           0      0      0    -
    other         6      6      0   0%
    total        41     24     17  41%

    """
  with_tool(() => {
    write_files("site", [
      ("a.fan", "hi"),
      ("index.fan", "<h1>  Moths  </h1>\n<!-- mine -->\n"),
      ("moth.gif", "GIF  a"),
    ])
    expect run_command("site -o upload -q") == CommandResult {}
    expect_original_kept("upload -o site", "site/index.fan")
    expect run_command("site -o upload") == CommandResult { stdout: report }
  })
}

test "forgetting the input doesn't empty the page" with scenarios {
  with_tool(() => {
    write_file("page.fan", "a <!-- mine --> b\n")
    expect_original_kept("-o page.fan", "page.fan")
    expect run_command("page.fan -q") == CommandResult { stdout: "a b" }
  })
}

test "a draft with a mistake is an original, which outranks a mistake in the input" with scenarios {
  with_tool(() => {
    write_file("draft.fan", "<script>f(")
    write_file("other.fan", "<!x")
    expect_original_kept("-o draft.fan other.fan", "draft.fan")
  })
}

test "earlier outputs, empty files and a site's other files are still replaced" with scenarios {
  with_tool(() => {
    write_files("site", [("a.fan", "new   words"), ("b.txt", "a  b"), ("c.fan", "")])
    write_files("upload", [
      ("a.fan", "<script>/*! Juno  2 */go(1)\n</script>"),
      ("b.txt", "old   <!x\n"),
      ("c.fan", ""),
    ])
    expect run_command("site -o upload -q --allowance 5")
      == CommandResult { exit_code: 3, stdout: "too big: 13 of 5 bytes, 8 over\n" }
    expect run_command("-o upload/a.fan -q", input: "newer   words") == CommandResult {}
    expect files_in("upload")
      == Map.of_pairs([("a.fan", "newer words"), ("b.txt", "a  b"), ("c.fan", "")])
  })
}

// A file that both folders have, with what each of them holds there.
data Pair { place: Place, name: Name, left: Contents, right: Contents }

// A run that reads one of the folders, or one file of it, and writes to the other.
data Run { is_leftward: Bool, file: u8? }

fn is_original(contents: Str) -> Bool {
  Contents.all.any(kind => kind.is_original and kind.text == contents)
}

test "a run is refused just when it would replace an original" (
  first: Pair,
  more: List<Pair>,
  runs: [Run; 3],
) with scenarios {
  with_tool(() => {
    pairs = [first] + more
    var pages = Set<Text>()
    for pair in pairs {
      path = path_of(pair.place, pair.name)
      write_file("left/{path}", pair.left.text)
      write_file("right/{path}", pair.right.text)
      if not is_hidden(pair.place, pair.name) and pair.name.is_page { pages.add(path) }
    }

    for run in runs {
      (from, to) = if run.is_leftward { ("right", "left") } else { ("left", "right") }
      var command = "{from} -o {to}", replaced = pages.keys().sorted().map(path => "{to}/{path}")
      if run.file is some(number) {
        pair = pairs[Int(number) % pairs.size]
        path = path_of(pair.place, pair.name)
        command = "{from}/{path} -o {to}/{path}"
        replaced = ["{to}/{path}"]
      }

      if replaced.first_where(path => is_original(read_file(path) else "")) is some(original) {
        expect_original_kept(command, original)
      } else {
        result = run_command(command)
        expect result.exit_code is 0 | 1
        expect run_command(command) == result
      }
    }
  })
}

fn move_file(from: Str, to: Str) {
  main_host().run_function(() => io.rename(system.any_path(from), system.any_path(to)))
}

test "a page that's renamed to the output's name while it's read stays whole" with scenarios {
  with_tool(() => {
    long = "<!--" + "y\n".repeat(1_000_000) + "-->"
    write_file("page.fan", long)

    // Most of a run's file operations are reads of so long a page, so the middle one is too.
    middle = count_file_operations("page.fan -o trial.fan -q") / 2
    run = run_meddling_at(middle, "page.fan -o out.fan -q", () => move_file("page.fan", "out.fan"))
    expect run.result == CommandResult {
      exit_code: 2,
      stderr: "shrink: out.fan: the page itself has been moved here, so it isn't replaced\n",
    }

    expect read_file("out.fan") == long
  })
}

// What's moved onto the output is either an original, or the page that the run reads, with nothing
// to strip.
table Move     | from: Str    | text: Str {
  page         | "site/a.fan" | "a  "
  tight_page   | "site/a.fan" | "a\ta"
  other        | "mine"       | "b  "
  other_broken | "mine"       | "<!x"
}

// Returns how many of a run's file operations are too late a time for this move to be noticed.
fn unguarded_operations(source: Str, target: Str, move: Move, has_old_output: Bool) -> Int {
  var unguarded = 0, operation = 0
  loop {
    // Each try has its own folder, and each page takes several reads.
    operation += 1
    top = "try{operation}"
    mine = move.text.repeat(10_000)
    write_files(top, [("site/a.fan", "c  ".repeat(10_000)), ("site/b.fan", "b"), (move.from, mine)])
    write_file("{top}/upload/{if has_old_output { "a.fan" } else { ".keep" }}", "old")
    output = "{top}/upload/a.fan"
    run = run_meddling_at(operation, "{top}/{source} -o {top}/{target} -q", () => {
      move_file("{top}/{move.from}", output)
    })

    if not run.is_meddled { return unguarded }
    if read_file(output) != mine { unguarded += 1 }
  }
}

test "a page that's moved onto the output is only lost in the run's last instant" with scenarios {
  with_tool(() => {
    (source, target) = each(("site/a.fan", "upload/a.fan"), ("site", "upload"))

    // Those are the last write of the finished output, its sync and its rename.
    expect unguarded_operations(source, target, each(Move.all), each(true, false)) <= 3
  })
}

fn script_of(lines: Int) -> Text { "<script>\n{"go( 1 ) ;\n".repeat(lines)}</script>" }

test "a run answers for one version of a page, or says that it has changed" with scenarios {
  set_time_limit(120s)
  with_tool(() => {
    // Each version takes several reads, and the last has a mistake of its own.
    first = script_of(1500)
    second = each(script_of(500), script_of(2500), " " + script_of(1500), script_of(1000) + "<!x")
    command = each("site/a.fan", "site/a.fan -o out", "site", "site -o upload")
    answers = [second, first].map(version => {
      write_file("site/a.fan", version)
      run_command(command)
    })

    result = run_meddling_anywhere(command, () => write_file("site/a.fan", second)).result
    if not answers.has(result) {
      expect result.exit_code == 2
      expect result.stderr == "shrink: \"site/a.fan\": it has changed since it was read\n"
    }
  })
}

type Edit = emptied | grown | renamed_over | removed

fn edit_file(path: Str, how: Edit) {
  match how {
    :emptied => write_file(path, "")
    :grown => write_file(path, "g".repeat(200_000))
    :renamed_over => {
      write_file("draft", "r".repeat(200_000))
      move_file("draft", path)
    }
    :removed => scenarios.remove_file(path)
  }
}

test "a site that's only measured is reported as it is when the run ends" with scenarios {
  with_tool(() => {
    // The files come before and after a page that takes many reads.
    long = "m  ".repeat(30_000)
    files = [("a.fan", "a  a"), ("b.gif", "GIF"), ("m.fan", long[..]), ("z.gif", "GIF")]
    name = each("a.fan", "b.gif", "m.fan", "z.gif")
    how = each(Edit.emptied, :grown, :renamed_over, :removed)
    var unnoticed = 0, operation = 0
    loop {
      operation += 1
      write_files("site", files)
      MeddledRun { result, is_meddled } =
        run_meddling_at(operation, "site --allowance 100K", () => edit_file("site/{name}", how))
      if not is_meddled { break }
      if result.exit_code == 2 {
        expect result.stdout == "" and result.stderr.contains("site/{name}")
        expect how is :removed or result.stderr.contains("has changed")
      } else if result != run_command("site --allowance 100K") {
        unnoticed += 1
      }
    }

    // An edit can still come between the last looks at two files.
    expect unnoticed < files.size
  })
}

test "an output that can't be read may be an original, so it's only replaced if it's empty"
    with scenarios {
  with_tool(() => {
    command = each("site/a.fan -o upload/a.fan -q", "site -o upload -q")
    write_file("site/a.fan", "a  b")
    write_file("upload/a.fan", "my  page")
    set_mode("upload/a.fan", 0o200)
    expect_output_refused(command, "\"upload/a.fan\": access is denied")

    main_host().run_function(() => io.open_to_write("upload/a.fan").resize(0))
    expect run_command(command) == CommandResult {}
  })
}
