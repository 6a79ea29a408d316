// Text, tags, and the tags that switch from one section to another.
part of grammar

const in_plain_tag = State { mode: :tag(:markup), place: :word(:tag_start) }

table first_in_text(byte: u8) -> Place {
  '<'  => :undecided
  else => :word(:word)
}

table first_in_tag(byte: u8) -> Place {
  '"' or '\''       => :string(byte)
  '=' or '<' or '>' => :whole(:operator)
  else              => :word(:word)
}

// Extends a `<` in the text.
fn after_angle(byte: u8) -> State? {
  match byte {
    '!' => State { mode: :text, place: :markup_comment(:bang) }
    '/' => State { mode: :tag(:markup), place: :tag_slash }
    else => if byte.is_letter() { in_tag_name("", byte) } else { none }
  }
}

pub type MarkupComment = bang | bang_dash | body | dash | two_dashes

table in_markup_comment(part: MarkupComment, byte: u8) -> Place {
  :bang                | '-' => :markup_comment(:bang_dash)
  :bang_dash           | '-' => :markup_comment(:body)
  :bang or :bang_dash  | _   => fail Problem.bad_comment
  :body                | '-' => :markup_comment(:dash)
  :dash or :two_dashes | '-' => :markup_comment(:two_dashes)
  :two_dashes          | '>' => :blank
  _                    | _   => :markup_comment(:body)
}

fn in_tag_name(so_far: [u8], byte: u8) -> State? {
  if not is_word_byte(:tag(:markup), byte) { return none }
  name = concat([so_far, [byte.lower_ascii()]])
  for section in [Section.style, :script, :pre] {
    if section.name.bytes.starts_with(name) {
      opens = if name.size == section.name.size { section } else { :markup }
      return State { mode: :tag(opens), place: :tag_name(section, name.size) }
    }
  }

  in_plain_tag
}

fn after_tag(opens: Section) -> State {
  mode: Mode = match opens {
    :markup => :text
    :style => :style
    :script => :script
    :pre => :pre
  }

  State { mode, place: :whole(:tag_end) }
}

// Returns how much of the closing tag has been seen, or none at its `>`, which is a new token.
// Preformatted text is one long search for that tag.
fn match_closing_tag(mode: Mode, matched: Int, byte: u8) -> Int? {
  tag = "</{mode.section().name}>"
  if byte.lower_ascii() == tag[matched] {
    return if byte == '>' { none } else { matched + 1 }
  }

  if mode is :pre { Int(byte == '<') } else { fail Problem.wrong_closing_tag }
}
