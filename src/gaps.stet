// What a gap between two tokens means.
must not panic

import ./nesting { Level }
import ./tokens { Mode, Token }

// All that matters about a run of blanks and comments.
pub type Gap = empty | space | line_break

pub type Meaning = nothing | space | statement_end

pub fn Gap.with_space(self) -> Gap {
  if self is :empty { :space } else { self }
}

pub fn Gap.meaning(self, mode: Mode, previous: Token, next: Token, level: Level) -> Meaning {
  // Tokens that touch are never given a space or a statement ending.
  claim if self is :empty { result is :nothing }

  // Two words of text or of a style never lose the space between them.
  claim if self is not :empty and mode is :text | :style and previous is :word and next is :word {
    result is :space
  }

  // A call or a list can be spread over several lines.
  claim if level is :parens | :squares { result is not :statement_end }

  if self is :empty { return :nothing }
  match mode {
    :text if is_text_space(self, previous, next) => :space
    :style if is_style_space(previous, next, level) => :space
    :script if ends_statement(self, previous, level) => :statement_end
    else => :nothing
  }
}

table is_text_space(gap: Gap, previous: Token, next: Token) -> Bool {
  _           | :nothing | _          => false
  :line_break | :tag_end | :tag_start => false
  _           | _        | _          => true
}

fn is_style_space(previous: Token, next: Token, level: Level) -> Bool {
  plus_is_term = not level.holds_selectors()
  is_after_term = if previous is :plus { plus_is_term } else { previous.ends_term }
  is_before_term = match next {
    :plus => plus_is_term
    :colon => level is not :declarations
    else => next.starts_term
  }

  is_after_term and is_before_term
}

fn ends_statement(gap: Gap, previous: Token, level: Level) -> Bool {
  gap is :line_break and previous.ends_statement and level.holds_statements()
}
