fn shrunk(page: Str) -> Text {
  var machine = Machine(), out = Output(), at = 0
  while at < page.size { at += machine.run(page.bytes[at..], edit out) }
  machine.finish(edit out)
  out.bytes().utf8_lossy()
}

fn shrunk_in(tag: Str, code: Str) -> Text {
  shrunk("<{tag}>{code}</{tag}>").trim_prefix("<{tag}>").trim_suffix("</{tag}>")
}

fn style(code: Str) -> Text { shrunk_in("style", code) }

fn script(code: Str) -> Text { shrunk_in("script", code) }

test shrunk {
  ""                                     => ""
  " <!-- only this -->\n"                => ""
  "  I \t <3 \r\n\r\n you  "             => "I <3\nyou"
  "<b>a</b>  <i>b</i>\n  <p>"            => "<b>a</b> <i>b</i><p>"
  "<a  href = 'a  b'\n id = c  hidden >" => "<a href='a  b'id=c hidden>"
  "a<!-- -->b"                           => "a b"
  "<<!-- -->pre>"                        => "< pre>"
  "a  <"                                 => "a <"
  "<PRE  id=a > \\o/ \r\n\t<!-- --> </pre>  a" => "<PRE id=a> \\o/ \r\n\t<!-- --> </pre> a"
}

test style {
  ` nav  a , h1 + p > b { color : red ; } `        => `nav a,h1+p>b{color:red;}`
  `a :hover , a:hover , a [b] {}`                  => `a :hover,a:hover,a [b]{}`
  `@media x and ( y ) { a :b { c : d } }`          => `@media x and (y){a :b{c:d}}`
  `@import "a  b" ; a { b : c }`                   => `@import "a  b";a{b:c}`
  `a { b: calc( 1em  +  2px )  -1px ! important }` => `a{b:calc(1em + 2px) -1px!important}`
  `a { b: url(//host/a.png) }`                     => `a{b:url(//host/a.png)}`
  "a / * b < / c"                                  => "a/ * b< /c"
}

test script {
  "let  a = - 1 ;\n"                  => "let a=-1;"
  "a + + b - - c + - d ++ + e"        => "a+ +b- -c+-d+++e"
  "a/**/b"                            => "a b"
  "a / /* */ / b / * c / = d"         => "a/ /b/ *c/ =d"
  "a < / script > b"                  => "a< /script>b"
  "1 .a + b . c"                      => "1 .a+b.c"
  "a \r\n\r\n  b // c\n"              => "a\nb\n"
  "a /*\n*/ (b)"                      => "a\n(b)"
  "a +\n b ++\n c"                    => "a+b++\nc"
  "a +\n+ b"                          => "a+\n+b"
  "f(a\n, [b\n], \{\n c\n d \}\n)"    => "f(a,[b],\{c\nd\})"
  "a = ' /* \\' ' + ` \n </script> `" => "a=' /* \\' '+` \n </script> `"
}

test "a credit stays where it stood, and the rest of its gap goes" {
  expect style("nav /*! a */ a") == "nav/*! a */a"
  expect style("a\n/*!*/\nb") == "a/*!*/b"
  expect script("let /*! a */ /* x */ /*! b */ n") == "let/*! a *//*! b */n"
  expect script("a +\n/*! b */\n+ c") == "a+/*! b */+c"
}

test "an LF follows the credits in a gap that ends a statement, unless one has a line break" {
  expect script("a\r/*! b */ /*! c */ d") == "a/*! b *//*! c */\nd"
  expect script("a /*! b */ /*\n*/ c") == "a/*! b */\nc"
  expect script("a\n/*! b\r*/\n/*! c */\nd") == "a/*! b\r*//*! c */d"
}

test "a blank stays before a credit that would otherwise make a </ or a //" {
  expect script("a /  /*! b */ /*! c */ d") == "a/ /*! b *//*! c */d"
  expect script("a < // b\n /*! c */ d") == "a<\n/*! c */d"
  expect script("a << /*! b */ c") == "a<</*! b */c"
  expect style("a < /*! b */ c / /*! d */ e") == "a< /*! b */c//*! d */e"
}

test "a run stops after the tag that changes the section" {
  var machine = Machine(), out = Output()
  expect machine.run("<b><style>a>b</style>", edit out) == 10
  expect machine.section() == :style
}

test "a mistake is reported at the byte where it shows, counted from the start of its run" {
  expect shrunk("<script>(]") fails Stopped { problem: :stray_bracket, at: 1 }
  expect shrunk("<script>(</script>") fails Stopped { problem: :unclosed_bracket, at: 9 }
  expect shrunk("<script>") fails Problem.unclosed_section
}
