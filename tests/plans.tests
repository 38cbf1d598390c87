// Draws sound plans, and members for them.

import random
import /pensions { Member }
import /src/assumptions { Assumptions, Benefit, Payment }
import /src/spouses { LifeTable, Marriage, Spouse, Spouses }
import /src/states { Move, State, Transitions }
import /src/tables { Ages, Rate, Row }
import /src/valuation { Francs }

// A rate of up to `most`, which is often at one end of that range.
pub fn any_rate(edit rng: random.Rng, most: Rate) -> Rate {
  match rng.below(6) {
    0 => 0
    1 => most
    else => Rate.units(rng.below(most.units))
  }
}

fn each_age(ages: Ages) -> List<Ages> {
  List.filled_by(ages.last - ages.first + 1, i => Ages {
    first: ages.first + i,
    last: ages.first + i,
  })
}

fn any_table(edit rng: random.Rng, ages: Ages, most: Rate) -> List<Row> {
  var rows = each_age(ages).map(one => Row { ages: one, rate: any_rate(edit rng, most) })
  rng.shuffle(edit rows)
  rows
}

fn any_life_table(edit rng: random.Rng, ages: Ages) -> List<Row> {
  any_table(edit rng, Ages { ..ages, last: ages.last - 1 }, 1)
    + [Row { ages: Ages { ..ages, first: ages.last }, rate: 1 }]
}

// In most plans each payment gets instalments of its own, and the rest stay yearly in advance.
pub fn draw_instalments(edit rng: random.Rng, edit benefits: List<Benefit>) {
  if rng.chance(0.25) { return }
  for edit benefit in benefits {
    for edit payment in benefit.payments {
      payment.instalments = [1, 12, rng.between(0, 12)][rng.below(3)]
      payment.timing = if rng.chance(0.5) { :in_advance } else { :in_arrears }
    }
  }
}

const working = Ages { first: 60, last: 64 }
pub const retired = Ages { first: 61, last: 70 }
const married = Ages { first: 56, last: 74 }

// A plan with recovery, early retirement, two causes of one move and moves between spouses' states.
pub fn any_plan(edit rng: random.Rng) -> Assumptions {
  var states: List<State> = [
    State { name: "working", ages: working, next: "retired" },
    State { name: "disabled", ages: working, next: "retired" },
    State { name: "retired", ages: retired },
    State { name: "bereaved", life: :spouse, ages: married, next: "widowed" },
    State { name: "widowed", life: :spouse, ages: Ages { ..married, last: 76 } },
  ]
  var moves: List<Move> = [
    Move { from: "retired", to: "widowed", chances: any_life_table(edit rng, retired) },
    Move { from: "bereaved", to: "widowed", chances: any_table(edit rng, married, 0.5) },
    Move { from: "bereaved", to: none, chances: any_table(edit rng, married, 0.5) },
    Move { from: "widowed", to: none, chances: any_life_table(edit rng, states[4].ages) },
  ]
  for (from, other) in [("working", "disabled"), ("disabled", "working")] {
    chances = any_table(edit rng, Ages { first: 60, last: 63 }, 0.2)
      + [Row { ages: Ages { first: 64, last: 64 }, rate: 0 }]
    moves.push(Move { from, to: other, chances })
    moves.push(Move { from, to: none, chances: any_table(edit rng, working, 0.2) })
    for to in ["retired", "bereaved", "bereaved"] {
      moves.push(Move { from, to, chances: any_table(edit rng, working, 0.2) })
    }
  }

  amounts: List<Text> = ["pension", "salary"]
  var benefits = List.filled_by(3, i => Benefit { name: "benefit {i}", payments: [] })
  for state in states + states {
    payment = Payment {
      state: state.name,
      amount: amounts[rng.below(2)],
      shares: any_table(edit rng, state.ages, 3),
    }

    benefits[rng.below(3)].payments.push(payment)
  }

  draw_instalments(edit rng, edit benefits)
  rng.shuffle(edit states)
  rng.shuffle(edit moves)
  interest = any_rate(edit rng, 0.1) - 0.02
  Assumptions {
    interest,
    transitions: Transitions { states, moves },
    spouses: any_spouses(edit rng),
    amounts,
    benefits,
  }
}

fn any_spouses(edit rng: random.Rng) -> Spouses {
  marriages = each_age(Ages { first: working.first, last: retired.last })
    .map(ages => Marriage { ages, chance: any_rate(edit rng, 1), age_difference: rng.below(9) - 5 })
  Spouses {
    life_table: LifeTable { ages: married, deaths: any_life_table(edit rng, married) },
    marriages,
  }
}

pub fn any_age(edit rng: random.Rng, ages: Ages) -> Int {
  ages.first + rng.below(ages.last - ages.first + 1)
}

pub fn any_member(edit rng: random.Rng, plan: Assumptions, state: State) -> Member {
  spouses = [Spouse.nobody, :assumed, :aged(any_age(edit rng, married))]
  Member {
    state: state.name.bytes,
    age: any_age(edit rng, state.ages),
    spouse: spouses[rng.below(if state.life == :member { 3 } else { 2 })],
    amounts: plan.amounts.map(_ => Francs.units(rng.below(50_000_000))),
  }
}

// Someone whose ages are still in `any_plan`'s tables a year on.
pub fn any_member_with_months(edit rng: random.Rng, plan: Assumptions, state: State) -> Member {
  var member = any_member(edit rng, plan, state)
  if state.next is none { member.age = min(member.age, state.ages.last - 1) }
  if member.spouse is :aged(age) { member.spouse = :aged(min(age, married.last - 1)) }
  Member { ..member, months: rng.between(1, 11) }
}

// Gives each member some months, whether or not the tables have their next age.
pub fn with_months(edit rng: random.Rng, members: [Member]) -> List<Member> {
  members.map(member => Member { ..member, months: rng.between(1, 11) })
}
