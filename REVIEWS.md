# Reviews

## 2027-01-08, of 3e9aa1d
Two small bugs, both in the command's handling of files. None was found in the shrinking itself.

### Bugs
**1. A single page that's saved during a run is blamed for a mistake that it doesn't have.**

    version() { echo "<script>$1"; yes 'go( 1 ) ;' | head -n 200000; echo '</script>'; }
    version '' > page.fan; version '/* new */' > new.fan
    { shrink page.fan -q; echo "exit $?" >&2; } | { sleep 1; cp new.fan page.fan; cat > /dev/null; }

- Right: exit 2, saying that the page has changed. Each version is accepted alone, and README.md gives 1 for a page with a mistake, and 2 for "a page that changes while it's being read".
- Got: exit 1, and `at the end of the page: a style, script or pre section is missing its closing tag`.
- It's the same with `< page.fan`, and with `-o` on a 100 MB page that's overwritten in place, where the old output does stay. That same page and edit in a site give exit 2 and `it has changed since it was read`.

**2. The report can land in a hidden file of the site, through a hard link.** This is unlikely to happen by accident.

    mkdir site; echo a > site/a.fan; echo keep > site/.notes; ln site/.notes twin
    shrink site >> twin

- Right: exit 2, with site/.notes unchanged. NOTES.md refuses a site "if standard output is a file in its folder", and its rule 10 excepts only messages on standard error.
- Got: exit 0, with the report added to site/.notes.

### For the owner to decide
Each of these was seen, and no rule forbids it. The first two aren't in README.md's limits.
- **Swapping the two folders destroys the originals.** After `shrink site -o upload`, `shrink upload -o site` replaces every page with its shrunk copy and exits with 0. The comments are gone for good.
- **A page saved as UTF-16 is garbled, with exit 0.** `<pre>“hi” to me</pre>` loses one byte, so all that follows the `”` is nonsense. FORMAT.md only promises UTF-8 and one-byte encodings, but such a page isn't refused.
- **"Fits" leaves out hidden files, even the program's own.** After Ctrl-C, with that page then taken out of the site, the next run said `fits: 3 of 1,000 bytes` of an output folder that still held a 19 MB `.p.fan.….saving~`.
- **A pipe or a redirection can cost a file.** `cat typo | shrink -o out --allowance 1K` empties out and exits with 0. `cat page | shrink -o page` loses the comments, `shrink page > page` empties the page, and `shrink page -o out 2>> page` adds the report to it. `shrink broken > out` left 383 KB of a refused page in out.
- **An edit that keeps the size and the time is missed.** After `cp -p` of such a version during a run, the output was a mixture of the two, with exit 0.
- **Real JavaScript can change its meaning, with exit 0.** `x = /a  b/` becomes `x=/a b/`.

### What was tried, and was right
- 60,000 generated pages, a third of them with a mistake, against a new reader written from FORMAT.md: every output byte, which pages are refused, and the sections' totals. They were thick with credits and look-alikes, CRs, and `/` or `<` beside comments.
- Credits across the edges of the 64 KB pieces, a page fed a byte at a time, nesting 255 to 257 deep, and a 4.4 GB credit (19 s, 1 MB).
- About 40 odd names for files and folders, some not UTF-8 and some of 255 bytes. Links, `..`, one folder inside the other, closed streams, a full disk, piping it into itself, and 24 spellings of an allowance.
- A site's files rewritten, replaced, added and removed during a run, Ctrl-C and a kill with a rerun, and four runs at once.
- Sites of up to 16,000 files, whose time grows in step with their number. The one slow input was hundreds of nested folders with a path of over 4,096 bytes (19 s at 900 deep, over 6 minutes at 1,500), which no real site has.

Not tried: a folder that's mounted twice, a disk that ignores case, and files that the user may not read.
