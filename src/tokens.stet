// The terms of FORMAT.md that the lexer, the nesting stack and the gap rules share.

// Apart from markup, each is named as the tag that opens it.
pub type Section = markup | style | script | pre

// Which lexer table is in use. Markup has one for its text, and one for the inside of a tag.
pub type Mode = text | tag(opens: Section) | style | script | pre

pub fn Mode.section(self) -> Section {
  match self {
    :text | :tag(_) => :markup
    :style => :style
    :script => :script
    :pre => :pre
  }
}

// The kinds of token, told apart only as far as gaps and nesting depend on them.
// - ends_statement: in a script, a line break after it can end a statement.
// - starts_term, ends_term: in a style, a gap between two terms reads as a space.
pub table Token | ends_statement: Bool | starts_term: Bool | ends_term: Bool {
  nothing       | false                | false             | false
  word          | true                 | true              | true
  at_word       | false                | true              | true
  string        | true                 | true              | true
  operator      | false                | false             | false
  postfix       | true                 | false             | false
  plus          | false                | false             | false
  colon         | false                | false             | false
  semicolon     | false                | false             | false
  open_paren    | false                | true              | false
  close_paren   | true                 | false             | true
  open_square   | false                | true              | false
  close_square  | true                 | false             | true
  open_block    | false                | false             | false
  open_rule     | false                | false             | false
  close_brace   | true                 | false             | false
  tag_start     | false                | false             | false
  tag_end       | false                | false             | false
}

// Why a page is refused.
pub table Problem   | message: Str {
  bad_comment       | "a comment has to start with <!--"
  bad_closing_tag   | "</ has to be followed by a tag's name"
  wrong_closing_tag | "</ has to start this section's own closing tag"
  unclosed_tag      | "a tag is missing its >"
  unclosed_string   | "a string is missing its closing quote"
  unclosed_comment  | "a comment is never closed"
  unclosed_section  | "a style, script or pre section is missing its closing tag"
  unclosed_bracket  | "a bracket or an at-rule is still open at the end of its section"
  stray_bracket     | "a closing bracket doesn't match what's open"
  nested_rule       | "a style rule can't start inside declarations or brackets"
  too_deep          | "brackets are nested more than 256 deep"
}
