test "between two tags, a space is content and a line break is only layout" {
  expect Gap.space.meaning(:text, :tag_end, :tag_start, :top) == :space
  expect Gap.line_break.meaning(:text, :tag_end, :tag_start, :top) == :nothing
  expect Gap.line_break.meaning(:text, :tag_end, :word, :top) == :space
}

test "a gap means nothing at the start of the page, or in a tag" {
  expect each(Gap.all).meaning(:text, :nothing, :word, :top) == :nothing
  expect each(Gap.all).meaning(:tag(:markup), :word, :word, :top) == :nothing
}

test is_style_space {
  :word, :colon, :top                => true
  :word, :colon, :group              => true
  :word, :colon, :declarations       => false
  :colon, :word, :top                => false
  :word, :plus, :top                 => false
  :word, :plus, :parens              => true
  :plus, :word, :parens              => true
  :word, :open_paren, :at_rule       => true
  :close_paren, :word, :declarations => true
  :word, :open_rule, :top            => false
}

test ends_statement {
  :line_break, :word, :top        => true
  :line_break, :postfix, :block   => true
  :line_break, :close_brace, :top => true
  :line_break, :operator, :top    => false
  :line_break, :semicolon, :top   => false
  :line_break, :word, :parens     => false
  :space, :word, :top             => false
}
