// What the command line may say. The comments on Options and its fields are the text of `--help`.
import cli
import ./allowance { Allowance }

// Strips the comments and the spare blanks from a fan page or a site, and shows the bytes saved.
pub data Options {
  source: cli.FileOrDash?,  // the page or the site's folder to read, in place of standard input
  out: cli.File?,  // the file to write in place of standard output, or for a site, a folder
  quiet: Bool,  // don't show the bytes saved
  allowance: Allowance?,  // say whether the result fits in this many bytes, as in 500K or 2M
}

Options is cli.Cli {
  source as "PAGE", out as "-o --out OUTPUT", quiet as "-q --quiet", allowance as "--allowance SIZE"
}
