// Lump sums, recovery and repeated causes, worked by hand.

import ./helpers { someone, verdict }
import /src/assumptions { Assumptions, Benefit }
import /src/samples { ages, flat, row }
import /src/states { Move, State, Transitions }
import /src/tables { Rate }

// The one benefit pays the whole amount in this state.
fn paying_in(state: Str, transitions: Transitions, interest: Rate) -> Assumptions {
  benefit = Benefit { name: state, payments: [flat(state, "amount", 1)] }
  Assumptions { interest, transitions, amounts: ["amount"], benefits: [benefit] }
}

fn lump_sum(age: Int, months: Int) -> Text {
  transitions = Transitions {
    states: [
      State { name: "working", ages: ages(63, 64), next: "paid out" },
      State { name: "paid out", ages: ages(65, 65) },
    ],
    moves: [
      Move { from: "working", to: none, chances: [row(63, 64, 0.1)] },
      Move { from: "paid out", to: none, chances: [row(65, 65, 1)] },
    ],
  }

  verdict(paying_in("paid out", transitions, interest: 0.02), someone("working", age, months))
}

test lump_sum {
  63, 0 => "[0.00, 0.00, 19440.00] worth 18685.12"
  64, 6 => "[12000.00, 10800.00] worth 22588.24"
}

fn disability_with_recovery(state: Str) -> Text {
  transitions = Transitions {
    states: [
      State { name: "working", ages: ages(62, 64) },
      State { name: "disabled", ages: ages(62, 64) },
    ],
    moves: [
      Move { from: "working", to: "disabled", chances: [row(62, 63, 0.1), row(64, 64, 0)] },
      Move { from: "disabled", to: "working", chances: [row(62, 63, 0.25), row(64, 64, 0)] },
      Move { from: "working", to: none, chances: [row(62, 63, 0), row(64, 64, 1)] },
      Move { from: "disabled", to: none, chances: [row(62, 63, 0), row(64, 64, 1)] },
    ],
  }

  verdict(paying_in("disabled", transitions, interest: 0), someone(state, 62))
}

test disability_with_recovery {
  "disabled" => "[24000.00, 18000.00, 14100.00] worth 56100.00"
  "working"  => "[0.00, 2400.00, 3960.00] worth 6360.00"
}

fn two_exits() -> Assumptions {
  transitions = Transitions {
    states: [State { name: "retired", ages: ages(65, 66) }],
    moves: [
      Move { from: "retired", to: none, chances: [row(65, 65, 0.2), row(66, 66, 0)] },
      Move { from: "retired", to: none, chances: [row(65, 65, 0), row(66, 66, 1)] },
    ],
  }

  paying_in("retired", transitions, interest: 0)
}

test "two moves out of the fund are two causes" {
  expect verdict(two_exits(), someone("retired", 65)) == "[24000.00, 19200.00] worth 43200.00"
}

test "a move that's given twice counts twice" {
  var plan = two_exits()
  plan.transitions.moves.push(plan.transitions.moves[0])
  expect verdict(plan, someone("retired", 65)) == "[24000.00, 14400.00] worth 38400.00"
}

test "a payment that's given twice counts twice" {
  var plan = two_exits()
  plan.benefits[0].payments.push(plan.benefits[0].payments[0])
  expect verdict(plan, someone("retired", 65)) == "[48000.00, 38400.00] worth 86400.00"
}
