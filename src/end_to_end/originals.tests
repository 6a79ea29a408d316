// `-o` never replaces a file that shrinking would make smaller, or would find a mistake in.
import io
import server/scenarios { CommandResult, main_host, read_file, run_command, write_file }
import ../main { with_tool }
import ./helpers { expect_output_refused, files_in, set_mode, write_files }
import ./made_up_files { Contents, Name, Place, is_hidden, path_of }

fn expect_original_kept(arguments: Str, path: Str) {
  advice = "so delete it first if you do want it replaced"
  expect_output_refused(arguments, "{path}: this looks like an original page, {advice}")
}

test "swapping the two folders doesn't cost the originals" with scenarios {
  report = """
    file       before  after  saved
    index.fan      33     16     17  51%
    moth.gif        6      6      0   0%
    a.fan           2      2      0   0%

    section  before  after  saved
    markup       35     18     17  48%
    style         0      0      0    -
    script        0      0      0    -
    pre           0      0      0    -
    other         6      6      0   0%
    total        41     24     17  41%

    """
  with_tool(() => {
    write_files("site", [
      ("a.fan", "hi"),
      ("index.fan", "<h1>  Moths  </h1>\n<!-- mine -->\n"),
      ("moth.gif", "GIF  a"),
    ])
    expect run_command("site -o upload -q") == CommandResult {}
    expect_original_kept("upload -o site", "site/index.fan")
    expect run_command("site -o upload") == CommandResult { stdout: report }
  })
}

test "forgetting the input doesn't empty the page" with scenarios {
  with_tool(() => {
    write_file("page.fan", "a <!-- mine --> b\n")
    expect_original_kept("-o page.fan", "page.fan")
    expect run_command("page.fan -q") == CommandResult { stdout: "a b" }
  })
}

test "a draft with a mistake is an original, which outranks a mistake in the input" with scenarios {
  with_tool(() => {
    write_file("draft.fan", "<script>f(")
    write_file("other.fan", "<!x")
    expect_original_kept("-o draft.fan other.fan", "draft.fan")
  })
}

test "earlier outputs, empty files and a site's other files are still replaced" with scenarios {
  with_tool(() => {
    write_files("site", [("a.fan", "new   words"), ("b.txt", "a  b"), ("c.fan", "")])
    write_files("upload", [
      ("a.fan", "<script>/*! Juno  2 */go(1)\n</script>"),
      ("b.txt", "old   <!x\n"),
      ("c.fan", ""),
    ])
    expect run_command("site -o upload -q --allowance 5")
      == CommandResult { exit_code: 3, stdout: "too big: 13 of 5 bytes, 8 over\n" }
    expect run_command("-o upload/a.fan -q", input: "newer   words") == CommandResult {}
    expect files_in("upload")
      == Map.of_pairs([("a.fan", "newer words"), ("b.txt", "a  b"), ("c.fan", "")])
  })
}

test "a file that shrinking would change, but not make smaller, is replaced" with scenarios {
  with_tool(() => {
    write_file("page.fan", "new   words\n")
    write_file("out.fan", "a\tb")
    result = run_command("page.fan -o out.fan --allowance 9")
    expect result.exit_code == 0 and result.stdout == ""
    expect result.stderr.ends_with("\nfits: 9 of 9 bytes, 0 to spare\n")
    expect read_file("out.fan") == "new words"
    expect run_command("out.fan -q") == CommandResult { stdout: "new words" }
  })
}

test "an output that can't be read may be an original, so it's only replaced if it's empty"
    with scenarios {
  with_tool(() => {
    command = each("site/a.fan -o upload/a.fan -q", "site -o upload -q")
    write_file("site/a.fan", "a  b")
    write_file("upload/a.fan", "my  page")
    set_mode("upload/a.fan", 0o200)
    expect_output_refused(command, "\"upload/a.fan\": access is denied")

    main_host().run_function(() => io.open_to_write("upload/a.fan").resize(0))
    expect run_command(command) == CommandResult {}
  })
}

// A file that both folders have, with what each of them holds there.
data Pair { place: Place, name: Name, left: Contents, right: Contents }

// A run that reads one of the folders, or one file of it, and writes to the other.
data Run { is_leftward: Bool, file: u8? }

fn is_original(contents: Str) -> Bool {
  Contents.all.any(kind => kind.is_original and kind.text == contents)
}

test "a run is refused just when it would replace an original" (
  first: Pair,
  more: List<Pair>,
  runs: [Run; 3],
) with scenarios {
  with_tool(() => {
    pairs = [first] + more
    var pages = Set<Text>()
    for pair in pairs {
      path = path_of(pair.place, pair.name)
      write_file("left/{path}", pair.left.text)
      write_file("right/{path}", pair.right.text)
      if not is_hidden(pair.place, pair.name) and pair.name.is_page { pages.add(path) }
    }

    for run in runs {
      (from, to) = if run.is_leftward { ("right", "left") } else { ("left", "right") }
      var command = "{from} -o {to}", replaced = pages.keys().sorted().map(path => "{to}/{path}")
      if run.file is some(number) {
        pair = pairs[Int(number) % pairs.size]
        path = path_of(pair.place, pair.name)
        command = "{from}/{path} -o {to}/{path}"
        replaced = ["{to}/{path}"]
      }

      if replaced.first_where(path => is_original(read_file(path) else "")) is some(original) {
        expect_original_kept(command, original)
      } else {
        result = run_command(command)
        expect result.exit_code is 0 | 1
        expect run_command(command) == result
      }
    }
  })
}
