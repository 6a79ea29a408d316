# shrink
Makes a fan page small enough for a free host. It strips the comments and the spare blanks from a page's markup, styles and scripts, and keeps the gaps and line breaks that carry meaning.

[FORMAT.md](FORMAT.md) describes the pages that it reads. They only look like HTML, so don't use it on real HTML or JavaScript.

    stet build -o tmp/shrink
    tmp/shrink examples/moths.fan -o tmp/moths.fan

That shows the bytes saved, on standard error:

    section  before  after  saved
    markup      290    193     97  33%
    style       299    181    118  39%
    script      279    160    119  42%
    pre         102    102      0   0%
    total       970    636    334  34%

With no page it reads standard input, and with no `-o` it writes to standard output. `-q` leaves out the report.

    $ echo '<script> a = b + +c /* why */ </script>' | tmp/shrink -q
    <script>a=b+ +c</script>

It exits with 1 if the page has a mistake, and with 2 for a wrong option or a file that can't be read or written. A file named by `-o` is replaced whole or not at all, and can't be the page itself. Standard output may already have a part of a page that's then refused.

It has been measured at about 150 MB a second, in about 1 MB of memory, on pages of up to 5 GB.

## What's proved
These hold for every page, wherever it's cut into pieces. The claims are on `feed` and `finish` in src/shrinker.stet.
- The output reads as the same tokens, byte for byte, with the same spaces and statement endings between them. Strings and preformatted text are tokens too.
- A page is refused just when it can't be read.
- The output is never larger than the page.
- The sections' counts add up to the real sizes of the page and of the output.
- Apart from reading, writing and the report, shrinking allocates no memory, and its loop over the bytes can't crash.

"Reads" there means by the program's own lexer tables, nesting stack and gap rules (src/reading.stet). The proof rests on a few laws of those tables, which each build checks for every entry.

## What's only tested
- That those tables and rules are FORMAT.md's, such as where a string or a statement ends. Generated and damaged pages are compared with a separate plain reader, src/model.tests.
- That no comment or spare blank is left.
- Which section a byte is counted in, the report's text, and a mistake's message and line.
- Reading and writing files, including crashes and two runs at once. The whole program's memory is measured by hand.

The counters are checked for overflow at run time, which takes a page of 2^56 bytes.

## Where things are
| In src/ | Its job |
|-|-|
| tokens.stet | The kinds of token, and what each means for the gaps beside it |
| grammar.stet, grammar/ | How the tokens of each section are spelled |
| lexer.stet | Turns the grammar into tables at build time |
| nesting.stet, gaps.stet | The bounded stack, and what a gap means |
| machine.stet, output.stet | The loop over the bytes, and its fixed buffer |
| shrinker.stet, savings.stet | A whole page, its lines and its savings |
| reading.stet, proofs/ | What a page reads as, and why shrinking keeps that |
| main.stet | The command |
