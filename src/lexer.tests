table sign(role: Role) -> Str {
  :start        => "^"
  :extend       => "-"
  :hold         => "?"
  :open_comment => "#"
  :blank        => " "
  :line_break   => "n"
  :credit       => "c"
  :credit_break => "N"
  :refuse(_)    => "!"
}

// Returns a sign for the role of each byte.
fn roles(page: [u8]) -> Text {
  var state = first_state, signs = ""
  for byte in page {
    signs.add(sign(move(state, byte).role))
    state = move(state, byte).next
  }

  signs
}

fn facts_after(page: [u8]) -> Facts {
  var state = first_state
  for byte in page {
    if move(state, byte).role is :refuse(problem) { return Facts { ..facts(state), problem } }
    state = move(state, byte).next
  }

  facts(state)
}

test "markup is cut into tokens and gaps" {
  expect roles("I <3 you\n") == "^ ?^ ^--n"
  expect roles(`<a b="> \">x</a>`) == "?- ^^^----^^?--^"
  expect roles("a<!--> - -- --->b") == "^?#             ^"
}

test "only a section's whole name switches tables" {
  expect facts_after(each("<pre>", "<PRE>", "<pre class='art' >")).mode == :pre
  expect facts_after("<style>").mode == :style
  expect facts_after("<script>").mode == :script
  expect facts_after(each("<p>", "<press>", "<a pre>", "</pre>", "< pre>", "<scyle>")).mode == :text
}

test "only its whole closing tag ends preformatted text" {
  expect roles("<pre> <!-- </pre> ") == "?---^^----------^ "
  expect facts_after(each("<pre></pre>", "<pre><</PRE>", "<pre></pre</pre>")).mode == :text
  expect facts_after(each("<pre></press>", "<pre></pre >", "<pre>>")).mode == :pre
}

test "mistakes in markup are named" {
  expect facts_after(each("", "a <", "<b>")).problem is none
  expect facts_after("<!doctype html>").problem == :bad_comment
  expect facts_after("</3").problem == :bad_closing_tag
  expect facts_after(each("<b", "<b <pre>")).problem == :unclosed_tag
  expect facts_after(each("<a b='", "<a b='\n'>")).problem == :unclosed_string
  expect facts_after("<!--->").problem == :unclosed_comment
  expect facts_after("<pre>").problem == :unclosed_section
}

fn roles_in(tag: Str, code: Str) -> Text { roles(tag + code)[tag.size..] }

test "the same bytes are different tokens in a style and in a script" {
  expect roles_in("<style>", "a-b.c //d") == "^---- ??^"
  expect roles_in("<script>", "a-b.c //d") == "^^^^^ ?# "
}

test "a script's operators and numbers are as long as they can be" {
  expect roles_in("<script>", "a+++b====c") == "^^-^^^--^^"
  expect roles_in("<script>", "1.5e3/=x1.y") == "^----?-^-^^"
}

test "strings and comments hide each other, and the closing tag" {
  tag = each("<style>", "<script>")
  expect roles_in(tag, `"/*\"</"a`) == "^-------^"
  expect roles_in(tag, "/*/'</\n**/a") == "?#    n   ^"
  expect roles_in(tag, "'\\\r\n'a") == "^----^"
}

test "a comment that starts with exactly /*! is a credit, up to the next */" {
  tag = each("<style>", "<script>")
  expect roles_in(tag, "/*!/'\r\n**/ a") == "?#cccNNccc ^"
  expect roles_in(tag, "/*!*/a") == "?#ccc^"
  expect roles_in(tag, each("/* !*/", "/**!*/")) == "?#    "
  expect facts_after(tag + each("/*", "/*!", "/*!/", "/*!*")).problem == :unclosed_comment
}

test "/*! is nothing special anywhere else" {
  opening = each("", "<a ", "<!--", "<pre>", "<style>/* ", "<style>'", "<script>//", "<script>`")
  expect not roles(opening + "/*! a */").contains("c")
}

test "mistakes in styles and scripts are named" {
  expect facts_after(each("<style></Style>", "<script>`\n`</script>")).problem is none
  expect facts_after(each("<style></script>", "<script>a</b")).problem == :wrong_closing_tag
  expect facts_after(each("<script>'\n'", "<style>'\\")).problem == :unclosed_string
  expect facts_after("<style>/*</style>").problem == :unclosed_comment
  expect facts_after("<script>//</script>").problem == :unclosed_section
}
