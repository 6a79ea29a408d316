# Notes

## Rules that must always hold
1. My shrunk page reads as exactly the same tokens and statement endings as the one I wrote, apart from comments.
2. My strings and my preformatted text, text art included, stay byte for byte.
3. My page never gets larger.
4. However long my page is, shrinking it takes the same memory. A site's memory may grow with the number of its files, but not with their sizes.
5. The savings that I'm shown are the real ones.
6. A page with a mistake in it is refused, and never costs me a file that I already have, unless my shell has emptied it for `>`.
7. The output never lands on the file that my page is being read from, even if I rename it during the run, short of the save's last instant.
8. If I save my page during a run, the run stops or shrinks one whole version, never a mixture, and isn't blamed for a mixture's mistake.
9. I'm told that it fits only if it does: the total is exactly the bytes that I'd upload, and with an allowance, exit 0 means that they're within it.
10. Nothing in my site's own folder is ever created, changed or removed, except by messages that I send there myself, as with `2>> site/log`.
11. One page with a mistake leaves my whole output folder as it was.
12. Every credit that I wrote is in my shrunk page, byte for byte and in order, however long it is.
13. Keeping credits makes no difference to how a page with no credit shrinks.
14. `-o` never replaces an original that was there when the run began, and a run that's refused for one changes nothing.
15. Running the same successful command again, with nothing else changed, is never refused for an original.

## Other rules
- Shrinking a page that's already shrunk changes nothing.
- A section's bytes are counted from after its opening tag to the end of its closing tag. The opening tag counts as markup.
- Percentages are rounded down, and a kind of section that the page doesn't have shows `-`.
- A mistake's line is the one where it's noticed, counting LFs, even in a page whose lines end with CR alone. So a bracket that's left open is reported at its section's closing tag. A page that just stops too soon is reported "at the end of the page", with no line.
- A refused page gets no report of savings.
- "Either case" includes a mixture, so `a.Fan` is a page.
- A link or a pipe whose name starts with `.` is ignored like any other such name. The site and the output folder may themselves be named through links.
- The output folder may hold empty folders that the site doesn't have, but not a folder where the site has a file.
- A site is refused with 2 if standard output is a file in its folder, as with `> site/report`, or is a hard link to one, hidden or not, even under `-q`.
- A site's file counts as changed if that happens at any time between the listing of the site and the end of its measuring, or with `-o`, the file's last reading. A file that's added meanwhile is left out. Some of the output may have been replaced by then, even if the change was a mistake.
- A run exits with 2 if the output folder doesn't end up with just the measured files, at their measured sizes, as when another program writes there meanwhile.
- An output that's unsafe in another way, as when it's the page itself or holds a file that the site doesn't have, is refused for that before any original is named.
- An original that comes to the output during a run is refused too, though some of a site's output may have been replaced by then.
- A file that `-o` would replace has to be readable unless it's empty, since it may be an original. Otherwise the run exits with 2.
- `-o /dev/stdout`, `-o /dev/stderr` and links to those streams replace nothing, so they work even if the stream goes to an original.
- If a site has both a mistake and a reason to exit with 2, only that reason is given.
