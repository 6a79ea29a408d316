// Comments that start with `/*!` are kept.
import server/scenarios { CommandResult, read_file, run_command, write_file }
import ../main { with_tool }
import ./helpers { expect_shrunk, write_files }

test "credits are kept, and other comments aren't" with scenarios {
  with_tool(() => {
    expect_shrunk(
      "<style>\n  /*! Moth theme  by Juno */\n  /* purple */\n  a \{ color : red }\n</style>\n"
        + "<script>\n  /*! Sparkles v2\n      Keep this notice. */\n"
        + "  go( 1 ) ; // soon\n</script>\n",
      "<style>/*! Moth theme  by Juno */a\{color:red}</style>"
        + "<script>/*! Sparkles v2\n      Keep this notice. */go(1);</script>",
    )
    expect_shrunk(
      "<style>nav /*! a */ a , p\n/*! b */\n\{ margin : 0/*!*/auto }</style>"
        + "<script>let /*! c */ /* x */ /*! d */ n = m + /*! e */ +1</script>",
      "<style>nav/*! a */a,p/*! b */\{margin:0/*!*/auto}</style>"
        + "<script>let/*! c *//*! d */n=m+/*! e */+1</script>",
    )
    expect_shrunk(
      "<script>a = 1\n/*! one */ /*! two */ b = 2 /*! three\n  lines\n*/\n"
        + "c( 1\n  /*! four */\n, 2 ) /*! five */ // bye\n</script>",
      "<script>a=1/*! one *//*! two */\nb=2/*! three\n  lines\n*/"
        + "c(1/*! four */,2)/*! five */\n</script>",
    )
    expect_shrunk(
      "<!--! no -->/*!  just   text  */<script>/* ! no */ /* /*! no */ //! no /*! no */\n"
        + "f( \"/*!  text  */\" ) /*! it's ( not </script> yet **/ </script>",
      "/*! just text */<script>f(\"/*!  text  */\")/*! it's ( not </script> yet **/</script>",
    )
  })
}

test "a credit counts in its section's row, and against the allowance" with scenarios {
  report = """
    file       before  after  saved
    index.fan      63     46     17  26%
    notes.txt      10     10      0   0%

    section  before  after  saved
    markup        9      8      1  11%
    style         0      0      0    -
    script       54     38     16  29%
    pre           0      0      0    -
    other        10     10      0   0%
    total        73     56     17  23%
    too big: 56 of 50 bytes, 6 over

    """
  with_tool(() => {
    write_files("site", [
      ("index.fan", "<script>\n/*! Sparkles by Juno */\n/* mine */\ngo( 1 );\n</script>\n"),
      ("notes.txt", "/* a */  b"),
    ])
    expect run_command("site -o upload --allowance 50")
      == CommandResult { exit_code: 3, stdout: report }
    shrunk = "<script>/*! Sparkles by Juno */go(1);</script>"
    expect read_file("upload/index.fan") == shrunk
    expect run_command("upload/index.fan -q") == CommandResult { stdout: shrunk }
    expect run_command("site/index.fan -q --allowance 45")
      == CommandResult { exit_code: 3, stdout: shrunk, stderr: "too big: 46 of 45 bytes, 1 over\n" }
  })
}

test "a credit that's never closed is a mistake" with scenarios {
  with_tool(() => {
    write_file("page.fan", `<style>a{} /*!/ by Juno </style>`)
    expect run_command("page.fan -o out.fan") == CommandResult {
      exit_code: 1,
      stderr: "shrink: at the end of the page: a comment is never closed\n",
    }

    expect read_file("out.fan") is none
  })
}
