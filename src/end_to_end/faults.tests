// What's left of the output after a crash, a power loss or a failing disk, or two runs at once.
import server/scenarios {
  CommandResult, check_all_or_nothing, check_concurrent, read_file, run_command, write_file,
}
import ../main { with_tool }
import ./helpers { files_in, write_files }

test "whatever fails, the output is the old one or the new one" with scenarios {
  with_tool(() => check_all_or_nothing("page -q -o out"))
}

test "whatever fails, each file of a site's output is the old one or the new one" with scenarios {
  with_tool(() => {
    write_files("site", [("a.fan", "a  b"), ("pics/b.gif", "GIF  89")])
    write_file("upload/a.fan", "old")
    site_files = files_in("site")
    simulate(() => {
      result = run_command("site -o upload --allowance 10")
      out = (read_file("upload/a.fan"), read_file("upload/pics/b.gif"))
      expect (out.0 == "old" or out.0 == "a b") and (out.1 is none or out.1 == "GIF  89")
      if result.exit_code == 0 or result.stdout != "" {
        expect out == (some("a b"), some("GIF  89"))
      }
    })

    expect files_in("site") == site_files
    expect run_command("site -o upload -q --allowance 10") == CommandResult {}
    expect files_in("upload") == Map.of_pairs([("a.fan", "a b"), ("pics/b.gif", "GIF  89")])
  })
}

test "two runs with one output act as if one ran after the other" with scenarios {
  with_tool(() => check_concurrent("page -q -o out", "other -q -o out"))
}

test "two runs of one site act as if one ran after the other" with scenarios {
  with_tool(() => {
    write_files("site", [("a.fan", "a  b"), ("pics/b.gif", "GIF  89")])
    check_concurrent("site -o upload", "site -o upload --allowance 9")
  })
}
