# The fan page format
A page is markup, with style, script and preformatted sections in it. It borrows its looks from HTML, CSS and JavaScript, but has its own smaller rules. Scripts have no regular expression literals, for example.

A page is read as bytes, so UTF-8 and one-byte encodings such as Latin-1 pass through.

## Gaps
A *blank* is a space, a tab or a line break, and a *line break* is LF or CR. A *gap* is a run of blanks and comments between two tokens. A comment by itself is a gap too, and a line break inside a comment counts.

Each section below says when a gap *reads as a space* or *ends a statement*. Such a gap is kept, and so is one whose neighbors would run together without it. A kept gap becomes one byte: LF if it had a line break, and otherwise a space. Every other gap is dropped, including those at the page's two ends. A gap with a [credit](#credits) in it is treated differently.

## Markup
- A comment runs from `<!--` to the next `-->`. Any other `<!` is a mistake.
- A tag starts with `<` or `</` and then a letter. Any other `</` is a mistake.
- Any other `<`, as in `I <3 you`, is a word by itself. Other words run up to a blank or a `<`.
- A gap reads as a space, unless it's between two tags and has a line break.

Inside a tag, the tokens are `=`, strings, words and the `>` that ends it. A string is in `"` or `'`, stays on one line and has no escapes. A word, including the tag's name, runs up to a blank or one of `" ' = < >`. A `<` is a mistake. Gaps mean nothing.

A tag named `style`, `script` or `pre` opens that section, and may have attributes. The section ends at `</style>`, `</script>` or `</pre>`, written without gaps. These names may be in either case. Other tags needn't be paired.

## Preformatted text
Everything up to the first `</pre>` is kept as it is.

## Styles and scripts
- A comment runs from `/*` to the next `*/`.
- A string is in `"` or `'`. A backslash escapes the next byte, and a line break that isn't escaped is a mistake. An escaped CR LF counts as one line break.
- A token that starts with `</` has to be the section's closing tag. Inside a string or a comment, that tag is only text.
- `( )`, `[ ]` and `{ }` have to pair up within the section, at most 256 deep.

### Credits
A comment that starts with exactly `/*!` is a *credit*, and is kept byte for byte, where it stood. `/*!*/` is one too. `/* !`, `//!` and `<!--!` start ordinary comments, and `/*!` inside another comment, a string, markup or preformatted text is nothing special.

A credit is still a comment, so it's a part of a gap, it ends at the next `*/`, and one that's never closed is a mistake. It keeps its neighbors apart and can read as a space, so the blanks and ordinary comments in its gap are dropped:

    nav /*! a */ a                    becomes  nav/*! a */a
    let /*! a */ /* x */ /*! b */ n   becomes  let/*! a *//*! b */n

There are two exceptions.
- If the gap ends a statement, and none of its credits has a line break in it, one LF follows the last of them.
- After the token `<`, or a script's `/`, a credit's own `/` would make a `</` or a `//`. So what's between that token and the credit becomes one byte, as a kept gap does: `a / /*! b */ c` becomes `a/ /*! b */c`.

### Styles
Each of `( ) [ ] { } : ; , + > ~ / ! = <` is a token. A word is a run of any other bytes but blanks and quotes, such as `.fan-club`, `#f0f` or `-1.5em`.

*Selectors* stand at the top of the section, and directly inside a group. A word there that starts with `@` begins an *at-rule*, which counts as a level of nesting, and ends at a `;` or at the `{` that opens its *group*. Any other `{` after a selector opens *declarations*. A `{` anywhere else is a mistake.

A gap reads as a space if it's both:
- after a word, a string, `)` or `]`, and
- before a word, a string, `(` or `[`, or before a `:` that isn't directly in declarations.

For both, `+` counts as a word except where selectors stand. So `nav a`, `a :hover`, `0 auto` and `calc(1em + 2px)` keep their gaps, while `h1 + p` and `color : red` lose them.

### Scripts
- `//` starts a comment too, which runs to the end of its line.
- A string may also be in backticks, and can then hold line breaks.
- A word is a run of letters, digits, `_`, `$` and bytes above 127. One that starts with a digit may also hold `.`.
- An operator is the longest that fits of `++ -- += -= *= /= %= == === != !== <= >= << >> && || =>`.
- Any other byte is a token by itself.

A gap ends a statement if all of these hold:
- It has a line break.
- It's after a word, a string, `)`, `]`, `}`, `++` or `--`.
- The innermost open bracket, if there is one, is `{`.
