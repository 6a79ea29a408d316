# Reviews
The four bugs below have been fixed since, and `-o` no longer replaces an original. The other gaps are in README.md's limits.

## 2027-01-08, of 3e9aa1d
Two small bugs, both in the command's handling of files. None was found in the shrinking itself.

### Bugs
**1. A single page that's saved during a run is blamed for a mistake that it doesn't have.**

    version() { echo "<script>$1"; yes 'go( 1 ) ;' | head -n 200000; echo '</script>'; }
    version '' > page.fan; version '/* new */' > new.fan
    { shrink page.fan -q; echo "exit $?" >&2; } | { sleep 1; cp new.fan page.fan; cat > /dev/null; }

- Right: exit 2, saying that the page has changed. Each version is accepted alone, and README.md gives 1 for a page with a mistake, and 2 for "a page that changes while it's being read".
- Got: exit 1, and `at the end of the page: a style, script or pre section is missing its closing tag`.
- It's the same with `< page.fan`, and with `-o` on a 100 MB page that's overwritten in place, where the old output does stay. That same page and edit in a site give exit 2 and `it has changed since it was read`.

**2. The report can land in a hidden file of the site, through a hard link.** This is unlikely to happen by accident.

    mkdir site; echo a > site/a.fan; echo keep > site/.notes; ln site/.notes twin
    shrink site >> twin

- Right: exit 2, with site/.notes unchanged. NOTES.md refuses a site "if standard output is a file in its folder", and its rule 10 excepts only messages on standard error.
- Got: exit 0, with the report added to site/.notes.

### For the owner to decide
Each of these was seen, and no rule forbids it. The first two aren't in README.md's limits.
- **Swapping the two folders destroys the originals.** After `shrink site -o upload`, `shrink upload -o site` replaces every page with its shrunk copy and exits with 0. The comments are gone for good.
- **A page saved as UTF-16 is garbled, with exit 0.** `<pre>“hi” to me</pre>` loses one byte, so all that follows the `”` is nonsense. FORMAT.md only promises UTF-8 and one-byte encodings, but such a page isn't refused.
- **"Fits" leaves out hidden files, even the program's own.** After Ctrl-C, with that page then taken out of the site, the next run said `fits: 3 of 1,000 bytes` of an output folder that still held a 19 MB `.p.fan.….saving~`.
- **A pipe or a redirection can cost a file.** `cat typo | shrink -o out --allowance 1K` empties out and exits with 0. `cat page | shrink -o page` loses the comments, `shrink page > page` empties the page, and `shrink page -o out 2>> page` adds the report to it. `shrink broken > out` left 383 KB of a refused page in out.
- **An edit that keeps the size and the time is missed.** After `cp -p` of such a version during a run, the output was a mixture of the two, with exit 0.
- **Real JavaScript can change its meaning, with exit 0.** `x = /a  b/` becomes `x=/a b/`.

### What was tried, and was right
- 60,000 generated pages, a third of them with a mistake, against a new reader written from FORMAT.md: every output byte, which pages are refused, and the sections' totals. They were thick with credits and look-alikes, CRs, and `/` or `<` beside comments.
- Credits across the edges of the 64 KB pieces, a page fed a byte at a time, nesting 255 to 257 deep, and a 4.4 GB credit (19 s, 1 MB).
- About 40 odd names for files and folders, some not UTF-8 and some of 255 bytes. Links, `..`, one folder inside the other, closed streams, a full disk, piping it into itself, and 24 spellings of an allowance.
- A site's files rewritten, replaced, added and removed during a run, Ctrl-C and a kill with a rerun, and four runs at once.
- Sites of up to 16,000 files, whose time grows in step with their number. The one slow input was hundreds of nested folders with a path of over 4,096 bytes (19 s at 900 deep, over 6 minutes at 1,500), which no real site has.

Not tried: a folder that's mounted twice, a disk that ignores case, and files that the user may not read.

## 2027-01-08, second review, of 8d35cac
Two more small bugs, each of which needs a file to change during a run. Again none was found in the shrinking itself. The code hasn't changed since the review above, so its bugs and gaps still stand.

### Bugs
Both use a page that takes a second or so to read, only to make the timing easy.

    mkdir site; { echo '<!--'; yes | head -c 300M; echo '-->'; } > site/a.fan

**1. Without `-o`, a picture that's saved during a run isn't noticed, and a site that's too big is told that it fits.**

    head -c 900000 /dev/zero > site/pic.gif
    { sleep 0.3; { sleep 3; head -c 900000 /dev/zero; } > site/pic.gif; } &
    shrink site --allowance 500K; echo "exit $?"; wait

- Right: exit 2 and no report. NOTES.md counts a file as changed from the listing of the site onwards, and README.md says that such a change is noticed unless it keeps the size and the time. The picture has 900,000 bytes both before and after it's saved, so "fits" also breaks rule 9.
- Got: exit 0, a row that gives pic.gif 0 bytes, and `fits: 0 of 500,000 bytes, 500,000 to spare`.
- With `-o upload`, the same edit gives exit 2 and `it has changed since it was read`.

**2. A page that's renamed to the output's name during a run is replaced by its shrunk copy.** This is unlikely to happen by accident.

    cp site/a.fan page.fan
    { sleep 0.3; mv page.fan out.fan; } &
    shrink page.fan -o out.fan -q; echo "exit $?"; wait

- Right: exit 2, with the original still in out.fan. NOTES.md's rule 7 is that the output never lands on the file that the page is being read from.
- Got: exit 0, and the original is gone. out.fan is empty, since this page is all comment.

### For the owner to decide
Each of these was seen, with exit 0 and no warning, and no rule forbids it. None is in README.md's limits.
- **A slip in the command can cost an original page.** `shrink -o page.fan`, with the input forgotten, waits at the terminal, and Ctrl-D then empties page.fan. With `< /dev/null` it does so at once. In a folder of two pages, `shrink -o *.fan` replaces the first with the second's shrunk copy.
- **Two words can be joined.** `<b>Paper</b>`, a line break and `<i>Moths</i>` become `<b>Paper</b><i>Moths</i>`. That's FORMAT.md's rule, but a browser would show "PaperMoths".
- **A mistyped tag or comment can cost text art or text.** `<pre/>` opens no section, and the `</pre>` that follows isn't refused, so the art between them loses its blanks. `<p>a <!-- oops -> my story <!-- x --> b` becomes `<p>a b`.
- **A save that's paused for the whole of a run is missed.** Half of the page was shrunk, and replaced the old output. The program has no sure way to tell.
- **Private files come out readable by all.** With the usual umask, a site's file of mode 600 gets 644 in a new output, and a folder of 700 gets 755. A file of 755 gets 644 too.

### What was tried, and was right
- About 550,000 pages, which were all the runs of up to five pieces from sets of ten, in markup, styles and scripts. A second shrinking changed none. The 330,000 from the sets with no credit had the same output, report and messages as a build of bb21c55, from before credits (rule 13).
- About 4,000 runs with one failed system call each: every file call in turn, in seven kinds of run. Each ended as it would have without the failure, or with exit 2, and none left a part of a file under its real name.
- Files and folders that may not be read or written, low limits on open files and on a file's size, and 11 signals.
- Slow and non-blocking pipes and sockets on each stream, a terminal and its hang-up, and 20,000 mistakes sent to a slow reader.
- About 65 more spellings of `-o`, such as `missing/../page`, `page/.` and dangling links. Repeated and mistyped options, and 20 odd names given as arguments.
- File times from 1901 to 2446, a sparse file of 16 TB, and wide and right-to-left names in the report.
- A site of 100,000 files with `-o` (30 s, 70 MB), and a page of 20 million sections (1 s, 1 MB).

Still not tried: a folder that's mounted twice, and a disk that ignores case. Both need a mount.
