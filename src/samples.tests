// Made-up inputs that the tests share.

import ./assumptions { Assumptions, Benefit, Payment, Timing }
import ./spouses { LifeTable, Marriage }
import ./states { Move, State, Transitions }
import ./tables { Ages, Rate, Row }

pub fn ages(first: Int, last: Int) -> Ages { Ages { first, last } }

pub fn row(first: Int, last: Int, rate: Rate) -> Row { Row { ages: ages(first, last), rate } }

// People work at 62 to 64, may become disabled or die, and are retired at 65 and 66.
pub fn career() -> Transitions {
  Transitions {
    states: [
      State { name: "working", ages: ages(62, 64), next: "retired" },
      State { name: "disabled", ages: ages(63, 64), next: "retired" },
      State { name: "retired", ages: ages(65, 66) },
    ],
    moves: [
      Move { from: "working", to: "disabled", chances: [row(62, 63, 0.1), row(64, 64, 0)] },
      Move { from: "working", to: none, chances: [row(62, 64, 0.2)] },
      Move { from: "retired", to: none, chances: [row(65, 65, 0.5), row(66, 66, 1)] },
    ],
  }
}

// Pays the same share of an amount at every age.
pub fn flat(state: Str, amount: Str, share: Rate) -> Payment {
  Payment { state, amount, shares: [row(0, 150, share)] }
}

// Returns the plan with all of its payments in the same instalments.
pub fn paid_in(
  take plan: Assumptions,
  instalments: Int,
  timing: Timing = :in_advance,
) -> Assumptions {
  for edit benefit in plan.benefits {
    for edit payment in benefit.payments {
      payment.instalments = instalments
      payment.timing = timing
    }
  }

  plan
}

// Benefits for that career. At 25% interest, each year's wait multiplies a value by 0.8.
pub fn small_plan() -> Assumptions {
  Assumptions {
    interest: 0.25,
    transitions: career(),
    amounts: ["pension", "salary"],
    benefits: [
      Benefit { name: "old age", payments: [flat("retired", "pension", 1)] },
      Benefit { name: "disability", payments: [flat("disabled", "salary", 0.5)] },
    ],
  }
}

// Adds the spouse's state "widowed", and makes leaving "retired" a death that leads there.
pub fn add_widowed(edit plan: Assumptions, span: Ages, deaths: [Row]) {
  plan.transitions.states.push(State { name: "widowed", life: :spouse, ages: span })
  for edit move in plan.transitions.moves {
    if move.from == "retired" { move.to = "widowed" }
  }

  plan.transitions.moves.push(Move { from: "widowed", to: none, chances: deaths })
}

// The small plan, with 60% of the pension for the spouse of someone who dies in retirement. Spouses
// are 50 to 53, and die faster once they're widowed.
pub fn plan_with_spouses() -> Assumptions {
  var plan = small_plan()
  add_widowed(edit plan, ages(51, 53), deaths: [row(51, 52, 0.5), row(53, 53, 1)])
  plan.spouses.life_table = LifeTable {
    ages: ages(50, 53),
    deaths: [row(50, 52, 0.1), row(53, 53, 1)],
  }

  plan.spouses.marriages = [
    Marriage { ages: ages(65, 65), chance: 0.8, age_difference: -15 },
    Marriage { ages: ages(66, 66), chance: 0.4, age_difference: -14 },
  ]
  plan.benefits.push(Benefit { name: "spouse", payments: [flat("widowed", "pension", 0.6)] })
  plan
}

// The one state is "retired", which has the same chance of leaving at each age but its last. Each
// share of the pension is a benefit.
pub fn retirement(span: Ages, leaving: Rate, interest: Rate, shares: [Rate]) -> Assumptions {
  var chances: List<Row> = [row(span.last, span.last, 1)]
  if span.first < span.last { chances.push(row(span.first, span.last - 1, leaving)) }
  Assumptions {
    interest,
    transitions: Transitions {
      states: [State { name: "retired", ages: span }],
      moves: [Move { from: "retired", to: none, chances }],
    },
    amounts: ["pension"],
    benefits: shares.map(share => Benefit {
      name: "{share}",
      payments: [flat("retired", "pension", share)],
    }),
  }
}

// This is the plan of hosts/c/example.c, and of the worked examples in README.md.
pub fn short_retirement() -> Assumptions {
  retirement(ages(65, 67), leaving: 0.5, interest: 0.02, shares: [1])
}
