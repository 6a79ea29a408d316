// The token tables of styles and scripts, and the comments that they share.
part of grammar

table first_in_style(byte: u8) -> Place {
  '{'                             => :whole(:open_rule)
  ':'                             => :whole(:colon)
  '+'                             => :whole(:plus)
  '@'                             => :word(:at_word)
  ',' or '>' or '~' or '!' or '=' => :whole(:operator)
  else                            => first_in_code(byte) else :word(:word)
}

table first_in_script(byte: u8) -> Place {
  '{'                     => :whole(:open_block)
  '`'                     => :string(byte)
  '0'..='9'               => :number
  'a'..='z' or 'A'..='Z'  => :word(:word)
  '_' or '$' or 128..=255 => :word(:word)
  else                    => first_in_code(byte) else operator_place([byte])
}

table first_in_code(byte: u8) -> Place? {
  '('         => :whole(:open_paren)
  ')'         => :whole(:close_paren)
  '['         => :whole(:open_square)
  ']'         => :whole(:close_square)
  '}'         => :whole(:close_brace)
  ';'         => :whole(:semicolon)
  '"' or '\'' => :string(byte)
  '/'         => :undecided
  '<'         => operator_place("<")
  else        => none
}

// Each one's prefixes have to be operators too, since the lexer never backs up.
const long_operators: List<Text> = [
  "++", "--", "+=", "-=", "*=", "/=", "%=", "==", "===", "!=", "!==", "<=", ">=", "<<", ">>", "&&",
  "||", "=>",
]

// Only an operator that could get longer needs a state of its own.
fn operator_place(spelling: [u8]) -> Place {
  if long_operators.any(long => long.size > spelling.size and long.bytes.starts_with(spelling)) {
    return :operator(copy spelling)
  }

  :whole(if spelling == "++" or spelling == "--" { :postfix } else { :operator })
}

fn after_operator(mode: Mode, so_far: [u8], byte: u8) -> Place? {
  spelling = concat([so_far, [byte]])
  if spelling == "</" { return :closing_tag(spelling.size) }
  if spelling == "/*" { return :code_comment(:opened) }
  if mode is :style { return none }
  if spelling == "//" { return :code_comment(:line) }
  if long_operators.any(long => long.bytes == spelling) { operator_place(spelling) } else { none }
}

// `opened` is just after the `/*`, where a `!` makes the comment a credit.
pub type CodeComment = line | opened | block | star

table in_code_comment(part: CodeComment, byte: u8) -> Place {
  :line                      | '\n' or '\r' => :blank
  :line                      | _            => :code_comment(:line)
  :opened                    | '!'          => :credit(is_after_star: false)
  :opened or :block or :star | '*'          => :code_comment(:star)
  :star                      | '/'          => :blank
  :opened or :block or :star | _            => :code_comment(:block)
}

fn in_credit(is_after_star: Bool, byte: u8) -> Place {
  if is_after_star and byte == '/' { :blank } else { :credit(is_after_star: byte == '*') }
}
