// How FORMAT.md's tokens are spelled, as a state machine that takes one byte at a time.
//
// This only runs at build time, when lexer.stet turns it into tables, so it needn't be fast.
import ./tokens { Mode, Problem, Section, Token }

part grammar/code, grammar/markup

pub data State { mode: Mode, place: Place }

// What the last byte was a part of.
pub type Place =
  | blank
  | markup_comment(MarkupComment)
  | code_comment(CodeComment)
  | credit(is_after_star: Bool)
  | undecided     // a token, unless the next byte makes it open a comment
  | whole(Token)  // a token that can't get any longer
  | word(Token)
  | number
  | operator(so_far: List<u8>)
  | string(quote: u8)
  | escape(quote: u8)      // a backslash in a string
  | escaped_cr(quote: u8)  // an escaped CR, which an LF may follow
  | tag_slash
  | tag_name(Section, matched: Int)  // so far, the start of this section's name
  | closing_tag(matched: Int)        // so far, the start of the current section's closing tag

pub const first_state = State { mode: :text, place: :whole(:nothing) }

pub fn is_line_break(byte: u8) -> Bool { byte is '\n' | '\r' }

fn is_blank(byte: u8) -> Bool { byte is ' ' | '\t' or is_line_break(byte) }

fn State.at(self, place: Place) -> State { State { mode: @mode, place } }

// Returns the state after a byte that belongs to the current token or comment, and otherwise none.
pub fn State.extended(self, byte: u8) -> State? fails Problem {
  match @place {
    :blank | :whole(_) => none
    :markup_comment(part) => @at(in_markup_comment(part, byte))
    :code_comment(part) => @at(in_code_comment(part, byte))
    :credit(is_after_star) => @at(in_credit(is_after_star, byte))
    :undecided if @mode is :text => after_angle(byte)
    :undecided => @at(try after_operator(@mode, "/", byte))
    :operator(so_far) => @at(try after_operator(@mode, so_far, byte))
    :number => if is_word_byte(@mode, byte) or byte == '.' { self } else { none }
    :word(_) => if is_word_byte(@mode, byte) { self } else { none }
    :escape(quote) => @at(if byte == '\r' { :escaped_cr(quote) } else { :string(quote) })
    :escaped_cr(quote) if byte == '\n' => @at(:string(quote))
    :string(quote) | :escaped_cr(quote) => @at(in_string(@mode, quote, byte))
    :tag_slash => if byte.is_letter() { in_plain_tag } else { fail Problem.bad_closing_tag }
    :tag_name(section, matched) => in_tag_name(section.name.bytes[..matched], byte)
    :closing_tag(matched) => @at(:closing_tag(try match_closing_tag(@mode, matched, byte)))
  }
}

// Returns the state after a byte that doesn't extend this one.
pub fn State.restarted(self, byte: u8) -> State fails Problem {
  if @place is :closing_tag(_) { return after_tag(:markup) }
  if @mode is :tag(section) and byte == '>' { return after_tag(section) }
  if @mode is :tag(_) and byte == '<' { fail Problem.unclosed_tag }
  @at(first_place(@mode, byte))
}

fn first_place(mode: Mode, byte: u8) -> Place {
  match mode {
    :pre => :closing_tag(Int(byte == '<'))
    _ if is_blank(byte) => :blank
    :text => first_in_text(byte)
    :tag(_) => first_in_tag(byte)
    :style => first_in_style(byte)
    :script => first_in_script(byte)
  }
}

fn is_word_byte(mode: Mode, byte: u8) -> Bool { first_place(mode, byte) is :word(_) | :number }

fn in_string(mode: Mode, quote: u8, byte: u8) -> Place {
  if is_line_break(byte) and quote != '`' { fail Problem.unclosed_string }
  if byte == '\\' and mode is not :tag(_) { return :escape(quote) }
  if byte == quote { :whole(:string) } else { :string(quote) }
}

// Returns the kind of the current token if it were to end here, or none in a gap.
pub fn State.token(self) -> Token? {
  match @place {
    :blank | :markup_comment(_) | :code_comment(_) | :credit(_) => none
    :whole(token) | :word(token) => token
    :undecided => if @mode is :text { :word } else { :operator }
    :number => :word
    :operator(_) => :operator
    :string(_) | :escape(_) | :escaped_cr(_) | :closing_tag(_) => :string
    :tag_slash | :tag_name(_, _) => :tag_start
  }
}

// Returns what's wrong with a page that stops here.
pub fn State.problem(self) -> Problem? {
  match (@place, @mode) {
    (:markup_comment(_) | :code_comment(:opened | :block | :star), _) => :unclosed_comment
    (:credit(_), _) => :unclosed_comment
    (:string(_) | :escape(_) | :escaped_cr(_), _) => :unclosed_string
    (_, :style | :script | :pre) => :unclosed_section
    (_, :tag(_)) => :unclosed_tag
    (_, :text) => none
  }
}
