# shrink
Makes a fan page, or a whole site, small enough for a free host. It strips the comments and the spare blanks from a page's markup, styles and scripts, and keeps the gaps and line breaks that carry meaning.

[FORMAT.md](FORMAT.md) describes the pages that it reads.

    stet build -o tmp/shrink
    tmp/shrink examples/moths.fan -o tmp/moths.fan

That shows the bytes saved, on standard error:

    section  before  after  saved
    markup      290    193     97  33%
    style       299    181    118  39%
    script      279    160    119  42%
    pre         102    102      0   0%
    total       970    636    334  34%

With no page it reads standard input, and with no `-o` it writes to standard output. `-q` leaves out the report.

    $ echo '<script> a = b + +c /* why */ </script>' | tmp/shrink -q
    <script>a=b+ +c</script>

In a style or a script, a comment that starts with `/*!` is a [credit](FORMAT.md#credits), and is kept byte for byte. It counts in its section's row, and against any allowance.

    $ echo '<style> /*! Theme by Juno */ /* mine */ a { } </style>' | tmp/shrink -q
    <style>/*! Theme by Juno */a{}</style>

It exits with 1 if the page has a mistake, and with 2 for a wrong option, a file that can't be read or written, or a page that changes while it's being read. A file named by `-o` is replaced whole or not at all. It refuses to write onto the page itself, by `-o` or by standard output.

It has been measured at about 150 MB a second, in about 1 MB of memory, on pages of up to 5 GB.

## A whole site
    tmp/shrink site -o upload --allowance 500K

A folder in place of a page is a site, subfolders included. Each file whose name ends in `.fan`, in either case, is shrunk, and every other file is copied. Names that start with `.` are ignored, in both folders, and empty folders aren't copied. The output folder is made if it's missing. Each file there is replaced whole or not at all, and none is ever deleted. Without `-o`, the site is only measured.

The report goes to standard output. It has a row for each file, with the largest after shrinking first, and then the sections summed over the pages, with the copied files as `other`.

If any page has a mistake, each such page is named, nothing is written, and it exits with 1. It exits with 2 before writing anything if:
- the two folders are the same, or one is inside the other
- the output holds a file that the site doesn't have
- either holds a symbolic link, or anything else that's neither a file nor a folder

A site of 7 GB has been measured in under 2 MB of memory, and one of 100,000 files in 70 MB. With `-o`, each page is shrunk twice: once to check it, and once to write it.

## The allowance
`--allowance SIZE` works for a site or a page. SIZE is digits with an optional K (1,000) or M (1,000,000), up to 1000000M. One of these lines follows the report:

    fits: 1,200 of 2,000 bytes, 800 to spare
    too big: 2,300 of 2,000 bytes, 300 over

When it's too big, the output is still written, and it exits with 3. `-q` leaves out the `fits` line, but never the `too big` one.

## Limits
- Its pages only look like HTML, so don't use it on real HTML or JavaScript.
- The report has a row for each kind of section, so two scripts share a row.
- A page that's malformed, or nested more than 256 deep, is refused, since a guess at where a string or a statement ends could change it.
- `-o` replaces its file even when the page comes from a pipe, which doesn't say where its bytes came from. So `cat page | shrink -o page` loses the page's comments, and `cat typo | shrink -o out` empties out.
- Standard output doesn't wait until the whole page is accepted, so `shrink broken > out` leaves a part of a page there.
- `shrink page > page` is refused too late, since the shell has emptied the file by then.
- Ctrl-C leaves the old output whole, and a hidden `.NAME.….saving~` beside it until the next save to that name. Take care not to upload that: a site's total doesn't count hidden files.
- A site's files are replaced one by one, so a run that's stopped, or exits with 2, may leave some old and some new.
- Standard error goes wherever you send it, even into the site. So `2>> site/log` adds any messages to a file of the site.
- A folder that's mounted in two places is only recognized if the output folder exists already, and isn't in a hidden folder of the site. So don't name a new output folder through a second mount of the site.

## What's proved
These hold of the shrinking of any page, as long as nothing changes the page meanwhile (`shrink` in src/streaming.stet).
- The output reads as the same tokens, byte for byte, with the same spaces and statement endings between them. Strings are tokens too, and preformatted text loses no byte.
- The output has the page's credits, byte for byte, in order and between the same tokens.
- The output is never larger than the page, and nor is any kind of section.
- The counts for each kind of section are its real sizes in the page and in the output, and they add up to the real totals.
- A page is refused just when it has a mistake, unless reading or writing fails first. The line that's given is the one where the first mistake shows.
- No page under 2^56 bytes can crash the shrinking. The page is asked for in pieces of at most 64 KB, and shrinking a piece always ends, and allocates no memory.

These hold of the command on a single page (src/main.stet).
- Apart from printing, it saves at most one file, and only replaces it once the whole page has been accepted.
- The report is made from those counts, and is only shown once the output has been written. Without `-q`, a run that succeeds always shows it.
- The size that's compared with the allowance is the output's.

These hold of the command on a site.
- Apart from printing, it changes nothing without `-o`. With `-o`, it changes nothing until every page has been accepted, and it has checked that neither folder is inside the other. So a run that's refused for a mistake changes nothing.
- After that it only makes folders, and saves files in the output folder.
- Each file is counted once, and the total is the sum of those counts. The report is only shown once any output has been written.

These hold of both.
- Apart from `--help` and the like, it only exits with 0 once every page has been accepted and any output written, with a total that's within any allowance. A run that finishes with a larger total exits with 3.
- A run that stops for a mistake exits with 1. One that stops for an unsafe output folder, or for a failure to read or write, exits with 2.

### Where the proofs stop
- "Token", "credit", "section" and "mistake" mean what the program itself takes them to be (src/reading.stet). That it agrees with FORMAT.md, as in telling a credit from other comments, is only tested.
- "The output" is the bytes that the shrinking hands over to be written (`send` in src/streaming.stet). That those bytes, and no others, reach the file or standard output is only tested.
- For a site, "every page" and "each file" mean the ones that it found. Finding them, telling a page by its name, and giving each file its own contents and its real size are only tested.
- The command is proved not to succeed when it shouldn't. That it does succeed on a good page or site, and otherwise stops for the right reason, is only tested. [REVIEWS.md](REVIEWS.md) has a case where the reason is wrong.
- The proofs take the standard library's claims as given, and rest on a few laws of the token tables, which each build checks for every entry.

## What's only tested
- That the program's token tables and gap rules are FORMAT.md's, such as where a string, a credit, a statement or a section ends. Every byte in every state of the lexer is compared with a separate plain reader, src/model.tests, and so are generated, damaged and truncated pages. That compares their tokens and credits, each section's counts, and a mistake's problem and line.
- That no ordinary comment or spare blank is left, which blank a kept gap becomes, and that a second shrinking changes nothing. The plain reader fixes every byte of the output, which is how a page with no credit is held to shrinking as it did before credits were kept.
- Which problem a mistake is said to be, and the text of the messages and of the report: which count goes where, and its subtractions, percentages and order.
- How an allowance is read, and that its line is shown, with the right numbers.
- That each of a site's files is counted at its real size, and comes out as it would alone, or byte for byte. Generated sites are compared with runs on their single files.
- That the site is never changed, through symbolic or hard links, `..` or standard output. REVIEWS.md has one exception, for a hidden file. A second mount is only tested with made-up listings.
- That every page with a mistake is named, and that a link or a pipe is refused.
- The whole command's memory. test/memory.sh compares its peak on pages of about 1 MB and 120 MB, through files and pipes and in a site, so it would miss growth of under 4 MB. It's skipped without GNU time.
- That a page or a site's file which changes during a run is noticed. That goes by its file's size and time, so it misses a change that keeps both, or one behind a pipe.
- That the files it opens are the ones that were named, that the output isn't the page, and that a save is whole or not at all, through crashes and two runs at once.

## What's checked at run time
The counters are checked for overflow, which takes a page or a site of 2^56 bytes. The limits in package.stet keep it to reading the page or the site, to changing what `-o` names, and to the standard streams.

After a site is written, the output folder is listed again. The run only succeeds if that has just the measured files, at their measured sizes. That check skips names that start with `.`, so the total is what's there to upload only if you leave those out.

## Where things are
| In src/ | Its job |
|-|-|
| tokens.stet | The kinds of token, and what each means for the gaps beside it |
| grammar.stet, grammar/ | How the tokens of each section are spelled |
| lexer.stet | Turns the grammar into tables at build time |
| nesting.stet, gaps.stet | The bounded stack, and what a gap means |
| machine.stet, output.stet | The loop over the bytes, and its fixed buffer |
| shrinker.stet, savings.stet | A whole page, its lines and its savings |
| streaming.stet | The loop that reads the pieces and writes them out |
| reading.stet, proofs/ | What a page reads as, and why shrinking keeps that |
| listing.stet, site.stet | What a folder holds, and reading a site's files |
| upload.stet | What the output folder may hold, and writing it |
| site_savings.stet, allowance.stet | A site's report, and whether a total fits |
| main.stet | The command |
