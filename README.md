# shrink
`shrink` makes a fan site small enough for a free host's allowance. It strips the comments and the spare blanks from each page's markup, styles and scripts, and keeps the gaps and line breaks that carry meaning. Then it shows what was saved, and whether the site fits.

The pages are in a small format of their own, which [FORMAT.md](FORMAT.md) describes. It's proved that a shrunk page reads the same as yours and is never larger. Much of the handling of files is only tested. [What's proved](#whats-proved) and [What's only tested](#whats-only-tested) have the details.

## Getting a site under an allowance
Build the program, from the top of this project.

    stet build -o tmp/shrink

The example site has 592 bytes. This writes a smaller copy of it to tmp/upload, for a host that allows 500.

    $ tmp/shrink examples/site -o tmp/upload --allowance 500
    file          before  after  saved
    index.fan        329    206    123  37%
    tour/may.fan     173    113     60  34%
    moth.svg          90     90      0   0%

    section  before  after  saved
    markup      245    166     79  32%
    style       125     72     53  42%
    script      102     51     51  50%
    pre          30     30      0   0%
    other        90     90      0   0%
    total       592    409    183  30%
    fits: 409 of 500 bytes, 91 to spare

The folder tmp/upload is now ready to upload, and the site itself hasn't been touched. After you edit the site, run the same command again.

The report has a row for each file, with the largest after shrinking first. Then it sums the sections over the pages, and counts the copied files as `other`.

Without `-o`, the site is only measured. `-q` leaves out the report and the `fits` line, but you're always told if it's too big.

    $ tmp/shrink examples/site -q --allowance 400
    too big: 409 of 400 bytes, 9 over

An allowance is digits with an optional K (1,000) or M (1,000,000), as in `500K`, up to `1000000M`.

## Shrinking a single page
Name a page in place of a folder. The report and any allowance's line then go to standard error, where a site's go to standard output.

    $ tmp/shrink examples/moths.fan -o tmp/moths.fan
    section  before  after  saved
    markup      290    193     97  33%
    style       299    181    118  39%
    script      279    160    119  42%
    pre         102    102      0   0%
    total       970    636    334  34%

With no page it reads standard input, and with no `-o` it writes to standard output.

    $ echo '<script> a = b + +c /* why */ </script>' | tmp/shrink -q
    <script>a=b+ +c</script>

A file named by `-o` is replaced whole or not at all. The program refuses to write onto the page itself, by `-o` or by standard output.

## The finer points
### Exit codes
| Code | What it means |
|-|-|
| 0 | The run succeeded, and the result is within any allowance. |
| 1 | A page has a mistake. In a site, each such page is named, and nothing is written. |
| 2 | An option is wrong, a file can't be read or written, the output isn't safe to write, or a file changed while it was being read. |
| 3 | The result is too big for the allowance. The output is still written. |

### Credits
In a style or a script, a comment that starts with `/*!` is a [credit](FORMAT.md#credits), and is kept byte for byte. It counts in its section's row, and against any allowance.

    $ echo '<style> /*! Theme by Juno */ /* mine */ a { } </style>' | tmp/shrink -q
    <style>/*! Theme by Juno */a{}</style>

### Your originals
A file is an *original* if shrinking it would make it smaller, or would find a mistake in it. If `-o` would replace one, the run exits with 2 before writing anything, even if its input has a mistake. Here the two folders have been swapped by accident.

    $ tmp/shrink tmp/upload -o examples/site
    shrink: examples/site/index.fan: this looks like an original page, so delete it first if you do want it replaced

For a single page, that covers any file that `-o` names, but not a pipe or a device. For a site, it covers the output folder's pages, and the first in path order is named. Empty files and earlier outputs are replaced, and so are a site's other files.

### A site's files
A site includes its subfolders. Each file whose name ends in `.fan`, in either case, is shrunk, and every other file is copied. Names that start with `.` are ignored, in both folders, and empty folders aren't copied. The output folder is made if it's missing. Each file there is replaced whole or not at all, and none is ever deleted.

A run exits with 2 before writing anything in any of these cases.
- The two folders are the same, or one is inside the other.
- The output holds a file that the site doesn't have.
- One of the output's pages is an original.
- Either folder holds a symbolic link, or anything else that's neither a file nor a folder.
- Standard output is a file in the site, even a hidden one or through a hard link.
- One of the site's files changes while the site is being measured.

### Speed and memory
The program has been measured at about 150 MB a second, in about 1 MB of memory, on pages of up to 5 GB. A site of 7 GB took under 2 MB of memory, and one of 100,000 files took 70 MB.

With `-o`, each page of a site is shrunk twice: once to check it, and once to write it. An old output is shrunk too, to tell whether it's an original, so replacing one takes up to twice as long as making it.

## Limits
The ones that you're likeliest to meet come first.

### Writing pages
- Its pages only look like HTML, so don't use it on real HTML or JavaScript. `x = /a  b/` becomes `x=/a b/`, for example.
- A line break between two tags is dropped, so `<b>Paper</b>` and `<i>Moths</i>` on two lines show as "PaperMoths".
- A mistyped tag or comment isn't always a mistake, and can cost text. `<pre/>` opens no section, so the art after it loses its blanks, and a comment that ends with `->` runs on to the next `-->`.
- A page has to be in UTF-8 or a one-byte encoding. One that's saved as UTF-16 may be garbled, with no warning.
- A page that's malformed, or nested more than 256 deep, is refused, since a guess at where a string or a statement ends could change it.
- The report has a row for each kind of section, so two scripts share a row.

### Uploading
- Ctrl-C leaves the old output whole, and a hidden `.NAME.….saving~` beside it until the next save to that name. Take care not to upload that: a site's total doesn't count hidden files.
- A site's files are replaced one by one, so a run that's stopped, or exits with 2, may leave some old and some new.
- New files and folders get the usual permissions, and not those of the site's. So a private file may come out readable by all.

### Keeping your files safe
- `shrink page > page` is refused too late, since the shell has emptied the file by then. Nor does anything protect another original from `>`.
- A page with nothing to strip isn't protected, since it can't be told from an earlier output. `-o` replaces it.
- Standard output doesn't wait until the whole page is accepted, so `shrink broken > out` leaves a part of a page there.
- A pipe doesn't say whether its writer failed, so `cat typo | shrink -o out` empties an earlier output.
- Standard error goes wherever you send it, even into the site. So `2>> site/log` adds any messages to a file of the site, and `2>> page` adds the report to the page.

### Files that change during a run
- A change during a run is noticed by the file's size and time. So one that keeps both, as `cp -p` can, is missed, and the output may be a mixture. A save that's paused for the whole run is missed too, and the part that's there is shrunk.
- The output's name is looked at again just before each save ends, but the last instant can't be guarded. A page that's moved or saved there while the finished output is being synced and renamed is lost. For a large output on a slow disk, that can take seconds.

### Unusual links and mounts
- A hard link from standard output to a file of the site is missed if that file is in a hidden folder that can't be read, or if the link's own path is too long to look up.
- A folder that's mounted in two places is only recognized if the output folder exists already, and isn't in a hidden folder of the site. So don't name a new output folder through a second mount of the site.

## What's proved
These hold of the shrinking of any page, as long as nothing changes the page meanwhile (`shrink` in src/streaming.stet).
- The output reads as the same tokens, byte for byte, with the same spaces and statement endings between them. Strings are tokens too, and preformatted text loses no byte.
- The output has the page's credits, byte for byte, in order and between the same tokens.
- The output is never larger than the page, and nor is any kind of section.
- The output is never an original: it has no mistake, and shrinking it again changes nothing.
- The counts for each kind of section are its real sizes in the page and in the output, and they add up to the real totals.
- A page is refused just when it has a mistake, unless reading or writing fails first. The line that's given is the one where the first mistake shows.
- No page under 2^56 bytes can crash the shrinking. The page is asked for in pieces of at most 64 KB, and shrinking a piece always ends, and allocates no memory.

These hold of the command on a single page (src/page_command.stet).
- Apart from printing, it saves at most one file, and only replaces it once the whole page has been accepted.
- That file's name has passed the check for originals before the save begins, and again after the page has been read.
- The report is made from those counts, and is only shown once the output has been written. Without `-q`, a run that succeeds always shows it.
- The size that's compared with the allowance is the output's.

These hold of the command on a site (src/site_command.stet).
- Apart from printing, it changes nothing without `-o`. With `-o`, it changes nothing until every page has been accepted, and it has checked that neither folder is inside the other. So a run that's refused for a mistake changes nothing.
- Nor does it change anything until each page that's in the output folder has passed the check for originals.
- After that it only makes folders, and saves files in the output folder.
- Neither counts nor mistakes are given unless, after the last page has been read, each file has the size, time and identity that it was listed with.
- Each file is counted once, and the total is the sum of those counts. The report is only shown once any output has been written.

These hold of both.
- When the check for originals reads a file, it refuses just those that are originals, unless reading fails or the file changes meanwhile.
- Apart from `--help` and the like, it only exits with 0 once every page has been accepted and any output written, with a total that's within any allowance. A run that finishes with a larger total exits with 3.
- A run that stops for a mistake exits with 1. One that stops for an original or an unsafe output, or for a failure to read or write, exits with 2.

### Where the proofs stop
- "Token", "credit", "section" and "mistake" mean what the program itself takes them to be (src/reading.stet). That it agrees with FORMAT.md, as in telling a credit from other comments, is only tested.
- "The output" is the bytes that the shrinking hands over to be written (`send` in src/streaming.stet). That those bytes, and no others, reach the file or standard output is only tested.
- For a site, "every page" and "each file" mean the ones that it found. Finding them, telling a page by its name, and giving each file its own contents and its real size are only tested.
- The command is proved not to succeed when it shouldn't. That it does succeed on a good page or site, and otherwise stops for the right reason, is only tested.
- That the check for originals reads the file that a save would replace, and only skips one that's empty or that it has read already, is only tested.
- The proofs take the standard library's claims as given, and rest on a few laws of the token tables, which each build checks for every entry.

## What's only tested
The tests check the following, but nothing proves it.
- That the program's token tables and gap rules are FORMAT.md's, such as where a string, a credit, a statement or a section ends. Every byte in every state of the lexer is compared with a separate plain reader, src/model.tests, and so are generated, damaged and truncated pages. That compares their tokens and credits, each section's counts, and a mistake's problem and line.
- That no ordinary comment or spare blank is left, and which blank a kept gap becomes. The plain reader fixes every byte of the output.
- Which problem a mistake is said to be, and the text of the messages and of the report: which count goes where, and its subtractions, percentages and order.
- How an allowance is read, and that its line is shown, with the right numbers.
- That each of a site's files is counted at its real size, and comes out as it would alone, or byte for byte. Generated sites are compared with runs on their single files.
- That the site is never changed, through symbolic or hard links, `..` or standard output. A second mount is only tested with made-up listings.
- That every page with a mistake is named, and that a link or a pipe is refused.
- The whole command's memory. test/memory.sh compares its peak on pages of about 1 MB and 120 MB, through files and pipes and in a site, so it would miss growth of under 4 MB. It's skipped without GNU time.
- That a run is refused just when it would replace an original, and that a second run isn't. Generated runs go back and forth between two folders.
- That a page or a site's file which changes while it's read is reported as changed, and that a page which is moved onto the output is kept. These are tried at each file operation of a run. A change behind a pipe can't be noticed.
- That the files it opens are the ones that were named, that the output isn't the page, and that a save is whole or not at all, through crashes and two runs at once.

## What's checked at run time
The counters are checked for overflow, which takes a page or a site of 2^56 bytes. The limits in package.stet keep it to reading the page or the site, to changing what `-o` names, and to the standard streams.

After a site is written, the output folder is listed again. The run exits with 2 unless that has just the measured files, at their measured sizes. That check skips names that start with `.`, so the total is what's there to upload only if you leave those out.

## Where things are
| In src/ | Its job |
|-|-|
| main.stet, options.stet | The command line, the choice of a command, and the exit code |
| page_command.stet, site_command.stet | The command for a single page, and the one for a site |
| refusal.stet | Every reason to refuse an output, in order |
| originals.stet | What `-o` mustn't replace |
| standard_streams.stet | Which files lie behind standard input and output |
| listing.stet, site.stet | What a folder holds, and reading a site's files |
| upload.stet | What the output folder may hold, and writing it |
| savings.stet, site_savings.stet, allowance.stet | A page's report, a site's, and whether a total fits |
| open_page.stet, versions.stet | Shrinking one version of a page, and noticing that a file has changed |
| streaming.stet | The loop that reads the pieces and writes them out |
| shrinker.stet | A whole page, its lines and its counts |
| machine.stet, output.stet | The loop over the bytes, and its fixed buffer |
| nesting.stet, gaps.stet | The bounded stack, and what a gap means |
| tokens.stet | The kinds of token, and what each means for the gaps beside it |
| grammar.stet, grammar/ | How the tokens of each section are spelled |
| lexer.stet | Turning the grammar into tables at build time |
| reading.stet, proofs/ | What a page reads as, and why shrinking keeps that |
| model.tests | A plain reader of pages, which the tests compare the program with |
| main.tests, end_to_end/ | Tests of the whole command on a simulated machine, by subject |

A module's own tests are beside it, in a .tests file. reading.stet and model.tests resemble the code that they check, but have to stay separate from it and from each other, or one slip would change both.

The scripts in test/ try the built program on real files, one subject each, and share test/helpers.sh. The proofs/ folder at the top holds the results of the prover's longer searches. [NOTES.md](NOTES.md) has the rules that must always hold.

To check a change, run `stet prove --thorough` and then `stet test --thorough --scripts`.
