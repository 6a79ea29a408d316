# Notes

## Open questions
- SPEC.md calls the page format invented, and doesn't give it. FORMAT.md is the one that this program reads. It looks like HTML but isn't: is that close enough to what the owner had in mind?
- Is "per section" each kind of section, or each single one? The report has a row for each kind, so two scripts share a row.
- What should happen to a page that's malformed, or nested deeper than the stack? It's refused, since a guess at where a string or a statement ends could change the page.

## Rules that must always hold
1. My shrunk page reads as exactly the same tokens and statement endings as the one I wrote, apart from comments.
2. My strings and my preformatted text, text art included, stay byte for byte.
3. My page never gets larger.
4. However long my page is, shrinking it takes the same memory.
5. The savings that I'm shown are the real ones.
6. A page with a mistake in it is refused, and never costs me a file that I already have.

## Other rules
- Shrinking a page that's already shrunk changes nothing.
- A section's bytes are counted from after its opening tag to the end of its closing tag. The opening tag counts as markup.
- Percentages are rounded down, and a kind of section that the page doesn't have shows `-`.
- A mistake's line is the one where it's noticed, counting LFs. So a bracket that's left open is reported at its section's closing tag. A page that just stops too soon is reported "at the end of the page", with no line.
- A refused page gets no report of savings.
