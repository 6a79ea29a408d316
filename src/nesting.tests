fn level_after(tokens: [Token]) -> Level {
  var nesting = Nesting()
  for token in tokens { nesting.follow(token) }
  nesting.innermost()
}

test "closing a bracket goes back to the one around it" {
  expect level_after([:open_paren, :open_block, :open_square]) == :squares
  expect level_after([:open_paren, :open_block, :open_square, :close_square]) == :block
  expect level_after([:open_paren, :open_block, :close_brace]) == :parens
  expect level_after([:open_paren, :word, :close_paren, :tag_end]) == :top
}

test "an at-rule's braces hold rules, and a selector's hold declarations" {
  expect level_after([:word, :open_rule]) == :declarations
  expect level_after([:at_word, :open_paren, :close_paren, :open_rule]) == :group
  expect level_after([:at_word, :open_rule, :word, :open_rule]) == :declarations
  expect level_after([:at_word, :string, :semicolon, :word, :open_rule]) == :declarations
  expect level_after([:open_rule, :at_word, :close_brace]) == :top
}

test "brackets that don't pair up are refused" {
  expect level_after([each(Token.close_paren, :close_square, :close_brace)]) fails :stray_bracket
  expect level_after([:open_paren, :close_square]) fails :stray_bracket
  expect level_after([:open_block, :tag_end]) fails :unclosed_bracket
  expect level_after([:open_rule, :open_rule]) fails :nested_rule
}

test "the stack holds 256 levels and no more" {
  expect level_after(List.filled(256, Token.open_paren)) == :parens
  expect level_after(List.filled(257, Token.open_paren)) fails :too_deep
}
