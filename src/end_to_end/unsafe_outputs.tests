// Outputs that are refused for where they are or what they hold, apart from originals.
import server/scenarios { write_file }
import ../main { sample_page, with_tool }
import ./helpers { expect_output_refused, write_files }

test "the page itself is never overwritten" with scenarios {
  with_tool(() => {
    write_file("page", each(sample_page, "a b"))
    expect_output_refused(
      "page -o ./page",
      "--out is the page itself, whose comments would be lost (see --help)",
    )
  })
}

test "an output that isn't safe exits with 2, mistake or not, and is named" with scenarios {
  with_tool(() => {
    write_file("top/site/a.fan", each("a  b", "<!x"))
    write_files("upload", [("a.fan", "a"), ("pics/stale.gif", "GIF")])
    write_file("nested/a.fan/.keep", "")
    expect_output_refused(
      "top/site -o upload",
      "upload/pics/stale.gif: the site has no such file, so it would be uploaded by accident",
    )
    expect_output_refused(
      "top/site -o top/site/upload",
      "top/site/upload: the output can't be the site's folder, or inside it",
    )
    expect_output_refused("top/site -o top", "top/site: the site can't be inside the output folder")
    expect_output_refused(
      "top/site -o nested",
      "nested/a.fan: this is a folder, but the site has a file there",
    )
  })
}

test "an output that's unsafe in several ways is refused for the first" with scenarios {
  with_tool(() => {
    write_files("top/site", [("a.fan", "<!x"), ("zz.gif", "GIF")])
    write_files("upload", [("a.fan", "my  <!-- own --> page"), ("z.gif", "GIF")])
    expect_output_refused(
      "top/site -o upload",
      "upload/z.gif: the site has no such file, so it would be uploaded by accident",
    )

    write_file("upload/zz.gif/.keep", "")
    expect_output_refused(
      "top/site -o upload",
      "upload/zz.gif: this is a folder, but the site has a file there",
    )

    // This folder holds all of those files too.
    expect_output_refused("top/site -o .", "top/site: the site can't be inside the output folder")
  })
}
