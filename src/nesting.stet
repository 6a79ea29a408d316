// The bounded stack of what's open in a style or a script.
must not panic

import ./tokens { Problem, Token }

pub const max_depth = 256

// `top` is the outermost level of a section, and `block` is a script's braces.
pub type Level = top | parens | squares | block | at_rule | group | declarations

type Depth = Int where 0 <= it <= max_depth

pub type Nesting { levels: [Level; max_depth], pub readonly depth: Depth }

pub fn Level.holds_selectors(self) -> Bool { self is :top | :group }

pub fn Level.holds_statements(self) -> Bool { self is :top | :block }

pub fn Nesting.new() -> Nesting { Nesting { levels: [Level.top; max_depth], depth: 0 } }

pub fn Nesting.innermost(self) -> Level {
  if @depth == 0 { :top } else { @levels[@depth - 1] }
}

type Change = stay | open(Level) | become(Level) | close | refuse(Problem)

table change_for(token: Token, innermost: Level) -> Change {
  :open_paren   | _                                 => :open(:parens)
  :open_square  | _                                 => :open(:squares)
  :open_block   | _                                 => :open(:block)
  :at_word      | :top or :group                    => :open(:at_rule)
  :open_rule    | :top or :group                    => :open(:declarations)
  :open_rule    | :at_rule                          => :become(:group)
  :open_rule    | _                                 => :refuse(:nested_rule)
  :semicolon    | :at_rule                          => :close
  :close_paren  | :parens                           => :close
  :close_square | :squares                          => :close
  :close_brace  | :block or :group or :declarations => :close
  :close_paren or :close_square or :close_brace | _ => :refuse(:stray_bracket)
  :tag_end      | :top                              => :stay
  :tag_end      | _                                 => :refuse(:unclosed_bracket)
  _             | _                                 => :stay
}

// Opens or closes whatever the token does.
pub fn Nesting.follow(edit self, token: Token) fails Problem {
  match change_for(token, @innermost()) {
    :stay => {}
    :open(level) => {
      if @depth == max_depth { fail Problem.too_deep }
      @levels[@depth] = level
      @depth += 1
    }
    :become(level) => @levels[@depth - 1] = level
    :close => @depth -= 1
    :refuse(problem) => fail problem
  }
}
