// All that the proofs need to know of the lexer's tables. The build checks it of every entry, so
// a change to the grammar needs no new proof as long as these laws still hold.
part of lexer

// `blank` is the state between tokens that a gap here leads to, or none if no gap can be here.
// `is_opened` is just after a `/*`, and `is_credit` is anywhere from there to a credit's last byte.
pub data Phase { is_gap: Bool, is_held: Bool, is_opened: Bool, is_credit: Bool, blank: State? }

const phase_table: [Phase; max_states] = all_phases()

pub fn phase(state: State) -> Phase { phase_table[state] }

fn all_phases() -> [Phase; max_states] {
  unused = Phase { is_gap: false, is_held: false, is_opened: false, is_credit: false, blank: none }
  var rows = [unused; max_states]
  for row, state in states {
    is_gap = state.place is :blank | :markup_comment(_) | :code_comment(_) | :credit(_)
    rows[row].is_gap = is_gap
    rows[row].is_held = state.place is :undecided
    rows[row].is_opened = state.place is :code_comment(:opened)
    rows[row].is_credit = state.place is :credit(_)
    if is_gap or move(u8(row), ' ').role is :blank {
      rows[row].blank =
        states.find(grammar.State { mode: state.mode, place: :blank }).map(at => u8(at))
    }
  }

  rows
}

pub fn is_in_comment(state: State) -> Bool { phase(state).is_gap and phase(state).blank != state }

// A byte's role agrees with the states on both sides of it.
pub fn role_fits(state: State, byte: u8) -> Bool {
  Move { role, next } = move(state, byte)
  (from, to) = (phase(state), phase(next))
  stays_between = from.blank is not none and to.blank == from.blank
  match role {
    :extend => not from.is_gap and not to.is_gap and not to.is_held
    :start => not is_in_comment(state) and not to.is_gap and not to.is_held
    :hold => not is_in_comment(state) and stays_between and to.is_held and not to.is_gap
    :open_comment => from.is_held and stays_between and is_in_comment(next) and not to.is_held
    :blank | :line_break | :credit | :credit_break => stays_between and to.is_gap and not to.is_held
    :refuse(_) => true
  }
}

// A credit starts with a `/*` that was read as a comment's opener, and ends in the blank state.
pub fn credit_fits(state: State, byte: u8) -> Bool {
  Move { role, next } = move(state, byte)
  (from, to) = (phase(state), phase(next))
  if role is :refuse(_) { return true }
  if to.is_opened and (role is not :open_comment or byte != '*') { return false }
  if role is :hold and byte != '/' and phase(move(next, '*').next).is_opened { return false }
  if role is not :credit | :credit_break { return not from.is_credit and not to.is_credit }
  (from.is_credit or (from.is_opened and role is :credit and is_after_opener(state)))
    and (to.is_credit or from.blank == next)
}

// Whether a `/` and a `*` lead here from the blank state.
fn is_after_opener(state: State) -> Bool {
  blank = phase(state).blank else return false
  slash = move(blank, '/')
  slash.role is :hold and move(slash.next, '*') == Move { role: :open_comment, next: state }
}

// Wherever a gap can be, one blank will do, and what follows doesn't depend on which gap it was.
pub fn gaps_are_alike(state: State, byte: u8) -> Bool {
  blank = phase(state).blank else return true
  if move(state, byte).role is :start | :hold and move(state, byte) != move(blank, byte) {
    return false
  }

  can_end = facts(state).problem is none
  can_end_after_blank = facts(blank).problem is none
  if phase(state).is_gap { return can_end_after_blank or not can_end }
  can_end == can_end_after_blank and blanks_lead_to(blank, state) and blanks_lead_to(blank, blank)
}

fn blanks_lead_to(blank: State, state: State) -> Bool {
  move(state, ' ') == Move { role: :blank, next: blank }
    and move(state, '\n') == Move { role: :line_break, next: blank }
}

// Only the token `>` changes the section, and preformatted text has no gaps or comments.
pub fn section_fits(state: State, byte: u8) -> Bool {
  Move { role, next } = move(state, byte)
  if section(next) != section(state) { return byte == '>' and role is :start }
  if section(state) is :pre { return role is :start | :extend }
  byte != '>' or role is not :hold
}

fn is_lawful(state: State, byte: u8) -> Bool {
  role_fits(state, byte)
    and credit_fits(state, byte)
    and gaps_are_alike(state, byte)
    and section_fits(state, byte)
}

// The build stops if `checked` doesn't meet this `where`.
data Checked { rows: Size, columns: Size }
  where rows <= 256 and columns <= 256 and every row in 0..rows {
    every column in 0..columns { is_lawful(u8(row), u8(column)) }
  }

const checked = Checked { rows: max_states, columns: 256 }

proof fn law_at(area: Checked, state: State, byte: u8) {
  require state < area.rows, byte < area.columns
  claim is_lawful(state, byte)
}

pub proof fn laws(state: State, byte: u8) {
  claim role_fits(state, byte) and credit_fits(state, byte) and gaps_are_alike(state, byte)

  law_at(checked, state, byte)
}

pub proof fn section_law(state: State, byte: u8) {
  claim section_fits(state, byte)

  law_at(checked, state, byte)
}
