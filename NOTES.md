# Notes

## Open questions
- SPEC.md calls the page format invented, and doesn't give it. FORMAT.md is the one that this program reads. It looks like HTML but isn't: is that close enough to what the owner had in mind?
- Is "per section" each kind of section, or each single one? The report has a row for each kind, so two scripts share a row.
- What should happen to a page that's malformed, or nested deeper than the stack? It's refused, since a guess at where a string or a statement ends could change the page.
- Should `-o` refuse to replace a file when the page comes from a pipe? Today it replaces it, so `cat page | shrink -o page` loses the page's comments, and `cat typo | shrink -o out` empties out. Refusing would also stop a pipeline from being run twice.
- Should standard output wait until the whole page is accepted? Today it doesn't, so `shrink broken > out` leaves a part of a page there. Waiting would take a temporary file.
- Should Ctrl-C clean up? Today it leaves the old output whole, and a hidden `.NAME.….saving~` beside it until the next save to that name. That could be uploaded with the site.

## Rules that must always hold
1. My shrunk page reads as exactly the same tokens and statement endings as the one I wrote, apart from comments.
2. My strings and my preformatted text, text art included, stay byte for byte.
3. My page never gets larger.
4. However long my page is, shrinking it takes the same memory.
5. The savings that I'm shown are the real ones.
6. A page with a mistake in it is refused, and never costs me a file that I already have, unless my shell has emptied it for `>`.
7. The output never lands on the file that my page is being read from.
8. If I save my page during a run, the run stops or shrinks one whole version, never a mixture.

## Other rules
- Shrinking a page that's already shrunk changes nothing.
- A section's bytes are counted from after its opening tag to the end of its closing tag. The opening tag counts as markup.
- Percentages are rounded down, and a kind of section that the page doesn't have shows `-`.
- A mistake's line is the one where it's noticed, counting LFs, even in a page whose lines end with CR alone. So a bracket that's left open is reported at its section's closing tag. A page that just stops too soon is reported "at the end of the page", with no line.
- A refused page gets no report of savings.
