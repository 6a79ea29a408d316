// The lexer's tables, which are built from grammar.stet at build time.
//
// Each mode has its own rows, so following a move into another mode is what switches tables.
import ./grammar
import ./tokens { Mode, Problem, Section, Token }

part proofs/lexer_laws

const states: List<grammar.State> = reachable_states()

// The tables have a row for every u8, so a lookup needs no bounds check.
const max_states = 256

// The position of a state in `states`.
pub type State = u8

pub const first_state: State = 0

// What a byte is to the page.
pub type Role =
  | extend        // more of the current token
  | start         // the first byte of a token
  | hold          // the first byte of a token or of a comment, as the next byte will show
  | open_comment  // shows that the held byte began a comment
  | blank         // a part of a gap
  | line_break    // a line break in a gap
  | credit        // a part of a credit, from its `!` to its last `/`
  | credit_break  // a line break in a credit
  | refuse(Problem)

// What has been read that can't be written or dropped until the next byte has been seen.
pub type Held =
  | nothing
  | byte(u8)  // a `/` or a `<` that may turn out to open a comment
  | opener    // the first two bytes of a comment that may turn out to be a credit

pub table Held.size(self) -> Int {
  :nothing => 0
  :byte(_) => 1
  :opener  => 2
}

pub data Move { role: Role, next: State }

// `token` is the current token's kind, and `problem` is why the page can't end here.
pub data Facts { mode: Mode, token: Token, problem: Problem? }

const move_table: [[Move; 256]; max_states] = all_moves()
const facts_table: [Facts; max_states] = all_facts()

pub fn move(state: State, byte: u8) -> Move { move_table[state][byte] }

pub fn facts(state: State) -> Facts { facts_table[state] }

pub fn section(state: State) -> Section { facts(state).mode.section() }

fn follow(state: grammar.State, byte: u8) -> (Role, grammar.State) {
  (extends, next) = {
    if state.extended(byte) is some(longer) {
      (true, longer)
    } else {
      (false, state.restarted(byte))
    }
  } catch problem {
    return (:refuse(problem), state)
  }

  role: Role = if next.place is :undecided {
    :hold
  } else if next.token() is not none {
    if extends { :extend } else { :start }
  } else if extends and state.place is :undecided {
    :open_comment
  } else if state.place is :credit(_) or next.place is :credit(_) {
    if grammar.is_line_break(byte) { :credit_break } else { :credit }
  } else {
    if grammar.is_line_break(byte) { :line_break } else { :blank }
  }

  (role, next)
}

fn reachable_states() -> List<grammar.State> {
  var found: List<grammar.State> = [grammar.first_state], done = 0
  while done < found.size {
    for byte in 0..256 { found.push_unique(follow(found[done], u8(byte)).1) }
    done += 1
  }

  found
}

fn all_moves() -> [[Move; 256]; max_states] {
  var moves = [[Move { role: :start, next: first_state }; 256]; max_states]
  for row, state in states {
    for byte in 0..256 {
      (role, next) = follow(state, u8(byte))
      position = states.find(next) else panic("every move leads to a reachable state")
      moves[row][byte] = Move { role, next: u8(position) }
    }
  }

  moves
}

fn all_facts() -> [Facts; max_states] {
  var rows = [Facts { mode: :text, token: :nothing, problem: none }; max_states]
  for row, state in states {
    rows[row] = Facts {
      mode: state.mode,
      token: state.token() else :nothing,
      problem: state.problem(),
    }
  }

  rows
}
