# Notes

## Rules that must always hold
1. My shrunk page reads as exactly the same tokens and statement endings as the one I wrote, apart from comments.
2. My strings, my preformatted text (text art included) and every credit that I wrote stay byte for byte and in order, however long they are.
3. My page never gets larger.
4. However long my page is, shrinking it takes the same memory. A site's memory may grow with the number of its files, but not with their sizes.
5. The savings that I'm shown are the real ones, and the total is exactly the bytes that I'd upload. I'm told that it fits only if it does, so with an allowance, exit 0 means that those bytes are within it.
6. A page with a mistake in it is refused, and never costs me a file that I already have, unless my shell has emptied it for `>`. In a site, one such page leaves my whole output folder as it was.
7. The output never costs me a page that I wrote. It never lands on the file that my page is being read from, even if I rename that during the run, short of the save's last instant. Nor does `-o` replace an original that was there when the run began, and a run that's refused for one changes nothing.
8. Running the same successful command again, with nothing else changed, is never refused for an original.
9. If I save my page during a run, the run stops or shrinks one whole version, never a mixture, and isn't blamed for a mixture's mistake.
10. Nothing in my site's own folder is ever created, changed or removed, except by messages that I send there myself, as with `2>> site/log`.

## Other rules
### Reports and mistakes
- A section's bytes are counted from after its opening tag to the end of its closing tag. The opening tag counts as markup.
- Percentages are rounded down, and a kind of section that the page doesn't have shows `-`.
- A mistake's line is the one where it's noticed, counting LFs, even in a page whose lines end with CR alone. So a bracket that's left open is reported at its section's closing tag. A page that just stops too soon is reported "at the end of the page", with no line.
- A refused page gets no report of savings.
- If a site has both a mistake and a reason to exit with 2, only that reason is given.

### Sites
- A page's `.fan` may be in a mixture of cases, so `a.Fan` is a page.
- A link or a pipe whose name starts with `.` is ignored like any other such name. The site and the output folder may themselves be named through links.
- The output folder may hold empty folders that the site doesn't have, but not a folder where the site has a file.
- `-q` makes no difference to the refusal of a standard output that's a file in the site.

### Originals
- An output that's unsafe in another way, as when it's the page itself or holds a file that the site doesn't have, is refused for that before any original is named.
- A file that `-o` would replace has to be readable unless it's empty, since it may be an original. Otherwise the run exits with 2.
- `-o /dev/stdout`, `-o /dev/stderr` and links to those streams replace nothing, so they work even if the stream goes to an original.

### Changes during a run
- A site's file counts as changed if that happens at any time between the listing of the site and the end of its measuring, or with `-o`, the file's last reading. A file that's added meanwhile is left out. Some of the output may have been replaced by then, even if the change was a mistake.
- An original that comes to the output during a run is refused too, though some of a site's output may have been replaced by then.
