// Short pages that lead through the lexer's tables, so that a test can try every entry.
import ./lexer { State }

// The shortest start of a page that leads to each state.
pub fn starts() -> Map<State, List<u8>> {
  var found = Map<State, List<u8>>(), done = 0
  found[lexer.first_state] = []
  while found.keys().get(done) is some(state) {
    for byte in 0..256 {
      next = lexer.move(state, u8(byte)).next
      if not found.has(next) { found[next] = concat([found[state], [u8(byte)]]) }
    }

    done += 1
  }

  found
}

// Bytes that lead from each state to one where a page may end.
pub fn endings() -> Map<State, List<u8>> {
  states = starts().keys()
  var found = Map<State, List<u8>>()
  for state in states {
    if lexer.facts(state).problem is none { found[state] = [] }
  }

  while found.size < states.size {
    for state in states {
      for byte in 0..256 {
        next = lexer.move(state, u8(byte)).next
        if not found.has(state) and found.has(next) {
          found[state] = concat([[u8(byte)], found[next]])
        }
      }
    }
  }

  found
}

pub fn state_after(start: [u8]) -> State {
  var state = lexer.first_state
  for byte in start { state = lexer.move(state, byte).next }
  state
}
