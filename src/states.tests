import ./samples { career, row }

fn verdict(transitions: Transitions) -> Text {
  transitions.check() catch refusal { return refusal.text() }
  "accepted"
}

// The career, with these as the only ways to leave work, at 63.
fn leaving_at_63(chances: [Rate]) -> Transitions {
  var transitions = career()
  transitions.moves.retain(move => move.from != "working")
  for chance in chances {
    rows: List<Row> = [row(62, 62, 0), row(63, 63, chance), row(64, 64, 0)]
    transitions.moves.push(Move { from: "working", to: none, chances: rows })
  }

  transitions
}

expect verdict(career()) == "accepted"

test "chances that add up to exactly one are accepted, though their floats exceed it" {
  expect 0.33 + 0.56 + 0.11 > 1.0
  expect verdict(leaving_at_63([0.33, 0.56, 0.11])) == "accepted"
}

test "chances that exceed one in the last place are refused" {
  expect verdict(leaving_at_63([0.33, 0.56, 0.110000000001]))
    == `state "working" has chances of leaving that add up to more than one at age 63`
}

test "huge chances are refused without overflowing" {
  huge = Rate.units(Int.max_value())
  expect leaving_at_63([huge, huge, huge]).check() fails Refusal { reason: :over_one, .. }
}

test "a negative chance can't make room for one that's too large" {
  expect verdict(leaving_at_63([1.5, -0.5])) == `the exit from "working" is negative at age 63`
}

test "chances over one are refused even at an age that the state doesn't have" {
  var transitions = career()
  transitions.moves[1].chances.push(row(150, 150, 1.1))
  expect transitions.check() fails Refusal { reason: :over_one, age: some(150), .. }
}

test "a move needs a chance for each age of its state, even if that's zero" {
  var transitions = career()
  transitions.moves[0].chances = [row(62, 63, 0.1)]
  expect verdict(transitions) == `the move from "working" to "disabled" has no entry at age 64`
}

test "nobody moves into a state at an age that it doesn't have" {
  var transitions = career()
  transitions.moves[0].chances = [row(62, 64, 0.1)]
  expect verdict(transitions) == `state "disabled" has no entry at age 65`
}

test "a next state has to take over without a gap" {
  var transitions = career()
  transitions.states[2].ages.first = 66
  expect verdict(transitions) == `state "retired" has no entry at age 65`
}

test "a life table that ends with people alive is refused" {
  var transitions = career()
  transitions.moves[2].chances[1].rate = 0.999999999999
  expect verdict(transitions) == `state "retired" still has people in it when it ends at age 66`
}

test "a misspelled state is refused wherever it's named" {
  var transitions = career()
  match each(0..3) {
    0 => transitions.moves[0].from = "retierd"
    1 => transitions.moves[0].to = "retierd"
    else => transitions.states[0].next = "retierd"
  }

  expect verdict(transitions) == `state "retierd" isn't declared`
}

test "two states can't share a name" {
  var transitions = career()
  transitions.states[1].name = "working"
  expect verdict(transitions) == `state "working" is declared more than once`
}

test "staying isn't a move" {
  var transitions = career()
  transitions.moves[0].to = "working"
  expect transitions.check() fails Refusal { reason: :same_state, .. }
}

test "passing to a next state isn't a move, though a move may lead to that state too" {
  var transitions = career()
  transitions.moves[1].to = "retired"
  expect transitions.destinations(transitions.states[0], 64) == [
    Destination { to: 2, chance: 0.2, is_move: true },
    Destination { to: 2, chance: 0.8, is_move: false },
  ]
}
