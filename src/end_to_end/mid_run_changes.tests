// Another program saves, moves or removes a file in the middle of a run.
import file_details
import io
import sim
import system
import tasks
import server/scenarios {
  CommandResult, main_host, read_file, remove_file, run_command, write_file,
}
import ../main { with_tool }
import ./helpers { files_in, size_of, write_files }

// `is_meddled` is false if the run ended before the chosen file operation.
data MeddledRun { result: CommandResult, is_meddled: Bool }

// Runs a command, and calls `meddle` just before its file operation of this number, from 1.
fn run_meddling_at(operation: Int, arguments: Str, meddle: concurrent fn()) -> MeddledRun {
  (result, meddled) =
    sim.pause_at_file_operation(operation, 1m, () => run_command(arguments), _ => meddle())
  MeddledRun { result, is_meddled: meddled is not none }
}

// The same, at every operation: the test runs again for each. The clock moves on first, so a file
// that `meddle` saves gets a new time.
fn run_meddling_anywhere(arguments: Str, meddle: concurrent fn()) -> MeddledRun {
  past_the_end = 150
  operation = each(1..=past_the_end)
  run = run_meddling_at(operation, arguments, () => {
    _ = tasks.sleep(1s)
    meddle()
  })

  if operation == past_the_end { expect not run.is_meddled }  // So no operation was left out.
  run
}

fn count_file_operations(arguments: Str) -> Int {
  before = sim.file_operations()
  _ = run_command(arguments)
  sim.file_operations() - before
}

fn move_file(from: Str, to: Str) {
  main_host().run_function(() => io.rename(system.any_path(from), system.any_path(to)))
}

test "a page that's saved during a run is shrunk as one version, or not at all" with scenarios {
  with_tool(() => {
    // Each version takes several reads.
    first = "a  ".repeat(5000)
    second = "b  ".repeat(each(2000, 5000, 8000))
    write_file("page", first)
    MeddledRun { result, is_meddled } =
      run_meddling_anywhere("page -q -o out", () => write_file("page", second))
    out = read_file("out") else panic("the output is never removed")
    if result.exit_code == 0 {
      expect [first, second].any(version => out.words().list() == version.words().list())
    } else {
      expect is_meddled and result.exit_code == 2 and out == "old"
    }
  })
}

test "a site's file that's saved during a run is written as one version, or not at all"
    with scenarios {
  with_tool(() => {
    // Each version takes several reads.
    name = each("a.fan", "a.gif")
    first = "a ".repeat(7000) + "a"
    second = "b ".repeat(each(3000, 7000, 9000)) + "b"
    write_file("site/{name}", first)
    write_file("upload/{name}", "old")
    result = run_meddling_anywhere("site -o upload -q --allowance 0", () => {
      write_file("site/{name}", second)
    }).result

    out = read_file("upload/{name}") else panic("the output is never removed")
    if result.exit_code == 3 {
      expect out == first or out == second
      expect result.stdout.starts_with("too big: {out.size.with_commas()} of")
    } else {
      expect result.exit_code == 2 and result.stdout == "" and result.stderr.contains(name)
      expect out == "old"
    }
  })
}

test "a mistake that's saved during a run never reaches the output" with scenarios {
  with_tool(() => {
    write_files("site", [("a.fan", "a  a"), ("b.fan", "b  b")])
    write_files("upload", [("a.fan", "old"), ("b.fan", "old")])
    result =
      run_meddling_anywhere("site -o upload -q", () => write_file("site/b.fan", "b<!x")).result
    out = (read_file("upload/a.fan"), read_file("upload/b.fan"))
    match result.exit_code {
      0 => expect out == (some("a a"), some("b b"))
      1 => expect out == (some("old"), some("old"))
      else => expect result.exit_code == 2 and out.1 == "old"
    }
  })
}

fn script_of(lines: Int) -> Text { "<script>\n{"go( 1 ) ;\n".repeat(lines)}</script>" }

test "a run answers for one version of a page, or says that it has changed" with scenarios {
  set_time_limit(120s)
  with_tool(() => {
    // Each version takes several reads, and the last has a mistake of its own.
    first = script_of(1500)
    second = each(script_of(500), script_of(2500), " " + script_of(1500), script_of(1000) + "<!x")
    command = each("site/a.fan", "site/a.fan -o out", "site", "site -o upload")
    answers = [second, first].map(version => {
      write_file("site/a.fan", version)
      run_command(command)
    })

    result = run_meddling_anywhere(command, () => write_file("site/a.fan", second)).result
    if not answers.has(result) {
      expect result.exit_code == 2
      expect result.stderr == "shrink: \"site/a.fan\": it has changed since it was read\n"
    }
  })
}

type Edit = emptied | grown | renamed_over | removed

fn edit_file(path: Str, how: Edit) {
  match how {
    :emptied => write_file(path, "")
    :grown => write_file(path, "g".repeat(200_000))
    :renamed_over => {
      write_file("draft", "r".repeat(200_000))
      move_file("draft", path)
    }
    :removed => remove_file(path)
  }
}

test "a site that's only measured is reported as it is when the run ends" with scenarios {
  with_tool(() => {
    // The files come before and after a page that takes many reads.
    long = "m  ".repeat(30_000)
    files = [("a.fan", "a  a"), ("b.gif", "GIF"), ("m.fan", long[..]), ("z.gif", "GIF")]
    name = each("a.fan", "b.gif", "m.fan", "z.gif")
    how = each(Edit.emptied, :grown, :renamed_over, :removed)
    var unnoticed = 0, operation = 0
    loop {
      operation += 1
      write_files("site", files)
      MeddledRun { result, is_meddled } =
        run_meddling_at(operation, "site --allowance 100K", () => edit_file("site/{name}", how))
      if not is_meddled { break }
      if result.exit_code == 2 {
        expect result.stdout == "" and result.stderr.contains("site/{name}")
        expect how is :removed or result.stderr.contains("has changed")
      } else if result != run_command("site --allowance 100K") {
        unnoticed += 1
      }
    }

    // An edit can still come between the last looks at two files.
    expect unnoticed < files.size
  })
}

test "a page that's renamed to the output's name while it's read stays whole" with scenarios {
  with_tool(() => {
    long = "<!--" + "y\n".repeat(1_000_000) + "-->"
    write_file("page.fan", long)

    // Most of a run's file operations are reads of so long a page, so the middle one is too.
    middle = count_file_operations("page.fan -o trial.fan -q") / 2
    run = run_meddling_at(middle, "page.fan -o out.fan -q", () => move_file("page.fan", "out.fan"))
    expect run.result == CommandResult {
      exit_code: 2,
      stderr: "shrink: out.fan: the page itself has been moved here, so it isn't replaced\n",
    }

    expect read_file("out.fan") == long
  })
}

// What's moved onto the output is either an original, or the page that the run reads, with nothing
// to strip.
table Move     | from: Str    | text: Str {
  page         | "site/a.fan" | "a  "
  tight_page   | "site/a.fan" | "a\ta"
  other        | "mine"       | "b  "
  other_broken | "mine"       | "<!x"
}

// Returns how many of a run's file operations are too late a time for this move to be noticed.
fn unguarded_operations(source: Str, target: Str, move: Move, has_old_output: Bool) -> Int {
  var unguarded = 0, operation = 0
  loop {
    // Each try has its own folder, and each page takes several reads.
    operation += 1
    top = "try{operation}"
    mine = move.text.repeat(10_000)
    write_files(top, [("site/a.fan", "c  ".repeat(10_000)), ("site/b.fan", "b"), (move.from, mine)])
    write_file("{top}/upload/{if has_old_output { "a.fan" } else { ".keep" }}", "old")
    output = "{top}/upload/a.fan"
    run = run_meddling_at(operation, "{top}/{source} -o {top}/{target} -q", () => {
      move_file("{top}/{move.from}", output)
    })

    if not run.is_meddled { return unguarded }
    if read_file(output) != mine { unguarded += 1 }
  }
}

test "a page that's moved onto the output is only lost in the run's last instant" with scenarios {
  with_tool(() => {
    (source, target) = each(("site/a.fan", "upload/a.fan"), ("site", "upload"))

    // Those are the last write of the finished output, its sync and its rename.
    expect unguarded_operations(source, target, each(Move.all), each(true, false)) <= 3
  })
}

test "an output that's swapped for a link to the site mid-run doesn't lead into it" with scenarios {
  with_tool(() => {
    write_file("site/a.fan", "a  <!-- mine --> b")
    _ = run_meddling_anywhere("site -o upload -q", () => main_host().run_function(() => {
      if not io.exists("upload") { file_details.make_symlink("site", "upload") }
    }))

    expect files_in("site") == Map.of_pairs([("a.fan", "a  <!-- mine --> b")])
  })
}

test "a run isn't told that it fits if another one has added to its output" with scenarios {
  with_tool(() => {
    write_files("site", [("a.fan", "a  a"), ("b.fan", "b  b")])
    write_files("larger", [("a.fan", each("a  a", "a longer page")), ("b.fan", "b"), ("c", "more")])
    result = run_meddling_anywhere("site -o upload -q --allowance 6", () => {
      has_saved_all = read_file("upload/b.fan") is not none
      if not has_saved_all { _ = run_command("larger -o upload") }
    }).result

    if result.exit_code == 0 {
      expect size_of(files_in("upload")) == 6
    } else {
      expect result.exit_code == 2 and result.stdout == ""
    }
  })
}
