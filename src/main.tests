// These tests run the real main on a simulated machine, to try its options and the allowance.
// end_to_end/ has a file of such tests for each other subject.
import server/scenarios { CommandResult, read_file, run_command }

pub const sample_page =
  "<p> hi  </p>\n<style> a \{ b : c \} </style><script> x = 1 // one\n</script>\n"

pub const shrunk_sample = "<p> hi </p><style>a\{b:c\}</style><script>x=1\n</script>"

// Runs `scene` where `run_command` starts the tool, beside two pages and an earlier output.
pub fn with_tool(scene: fn()) {
  scenarios.run(
    main,
    autostart: false,
    files: [("page", sample_page), ("other", "a  b"), ("out", "old")],
    scene,
  )
}

test "a missing page or a wrong option exits with 2" with scenarios {
  with_tool(() => {
    expect run_command("x -o out")
      == CommandResult { exit_code: 2, stderr: "shrink: \"x\": no such file or folder\n" }
    expect read_file("out") == "old"
    expect run_command("--fast").exit_code == 2
  })
}

test "a page's allowance is compared with its shrunk size, after the report" with scenarios {
  with_tool(() => {
    report = run_command("page").stderr
    expect run_command("page --allowance 53") == CommandResult {
      stdout: shrunk_sample,
      stderr: "{report}fits: 53 of 53 bytes, 0 to spare\n",
    }

    expect run_command("page -o out --allowance 52")
      == CommandResult { exit_code: 3, stderr: "{report}too big: 53 of 52 bytes, 1 over\n" }
    expect read_file("out") == shrunk_sample
  })
}

test "-q only says that a page is too big" with scenarios {
  with_tool(() => {
    expect run_command("-q --allowance 0", input: " ") == CommandResult {}
    expect run_command("out -q --allowance 2")
      == CommandResult { exit_code: 3, stdout: "old", stderr: "too big: 3 of 2 bytes, 1 over\n" }
  })
}

test "a refused page isn't compared with the allowance" with scenarios {
  with_tool(() => {
    expect run_command("-o out --allowance {each("0", "1M")}", input: "a <!x") == CommandResult {
      exit_code: 1,
      stderr: "shrink: line 1: a comment has to start with <!--\n",
    }
  })
}

test "an allowance that isn't a size exits with 2" with scenarios {
  with_tool(() => {
    result = run_command("--allowance {each("1.5M", "1000001M", "-1", "''", "")}", input: "a  b")
    expect result.exit_code == 2 and result.stdout == "" and result.stderr.contains("--allowance")
  })
}
