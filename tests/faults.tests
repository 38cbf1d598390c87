// Lists everything that's wrong with a plan or a member, by the rules in README.md and NOTES.md. It
// calls none of the library's code. The library may name any one fault, and has to accept what has
// none.

import /pensions { Member }
import /src/assumptions { Assumptions }
import /src/refusal { Reason, Refusal }
import /src/states { Move, State }
import /src/tables { Ages, Row }

pub type Faults = List<Refusal>

fn fault(reason: Reason, subject: Str, age: Int? = none) -> Faults {
  [Refusal { reason, subject, age }]
}

pub fn covers(ages: Ages, age: Int) -> Bool { ages.first <= age <= ages.last }

fn are_possible(ages: Ages) -> Bool { 0 <= ages.first <= ages.last <= 150 }

fn named(kind: Str, name: Str) -> Text { "{kind} \"{name}\"" }

pub fn find_state(plan: Assumptions, name: Str) -> State? {
  plan.transitions.states.first_where(state => state.name == name)
}

pub fn age_faults(state: State, age: Int) -> Faults {
  if covers(state.ages, age) { [] } else { fault(:missing_age, named("state", state.name), age) }
}

fn repeats(names: [Text], kind: Str) -> Faults {
  names
    .filter(name => names.count(other => other == name) > 1)
    .flat_map(name => fault(:repeated_name, named(kind, name)))
}

fn table_faults(rows: [Row], needed: [Ages], subject: Str) -> Faults {
  var found: Faults = []
  if not needed.all(are_possible) or not rows.all(row => are_possible(row.ages)) {
    found += fault(:bad_ages, subject)
  }

  var entries = [0; 151]
  for row in rows {
    if row.rate < 0 { found += fault(:negative, subject, row.ages.first) }
    for age in max(row.ages.first, 0)..=min(row.ages.last, 150) { entries[age] += 1 }
  }

  for age, count in entries {
    if count > 1 { found += fault(:repeated_age, subject, age) }
    if count == 0 and needed.any(ages => covers(ages, age)) {
      found += fault(:missing_age, subject, age)
    }
  }

  found
}

fn move_faults(plan: Assumptions, move: Move) -> Faults {
  from = find_state(plan, move.from) else return fault(:unknown_name, named("state", move.from))
  name =
    move.to else return table_faults(move.chances, [from.ages], named("the exit from", from.name))
  subject = "the move from \"{from.name}\" to \"{name}\""
  var found = table_faults(move.chances, [from.ages], subject)
  to = find_state(plan, name) else return found + fault(:unknown_name, named("state", name))
  if to == from { return found + fault(:same_state, subject) }
  if from.life == :spouse and to.life == :member { found += fault(:wrong_life, subject) }
  if from.life == to.life and are_possible(from.ages) {
    for age in from.ages.first..=from.ages.last {
      if move.chances.any(row => covers(row.ages, age) and row.rate > 0) {
        found += age_faults(to, age + 1)
      }
    }
  }

  found
}

fn state_faults(plan: Assumptions, state: State) -> Faults {
  subject = named("state", state.name)
  if not are_possible(state.ages) { return fault(:bad_ages, subject) }

  var staying = [i128(1_000_000_000_000); 151], found: Faults = []
  for move in plan.transitions.moves {
    if move.from != state.name { continue }
    for row in move.chances {
      for age in max(row.ages.first, 0)..=min(row.ages.last, 150) { staying[age] -= row.rate.units }
    }
  }

  for age, left in staying {
    if left < 0 { found += fault(:over_one, subject, age) }
  }

  last = state.ages.last
  if state.next is some(name) {
    next = find_state(plan, name) else return found + fault(:unknown_name, named("state", name))
    if next.life != state.life {
      return found + fault(:wrong_life, "the state after {subject}")
    }

    found += age_faults(next, last + 1)
  } else if staying[last] > 0 {
    found += fault(:open_ended, subject, last)
  }

  found
}

fn chance_faults(rows: [Row], needed: [Ages], subject: Str) -> Faults {
  table_faults(rows, needed, subject)
    + rows.filter(row => row.rate > 1).flat_map(row => fault(:bad_chance, subject, row.ages.first))
}

const life_table = "the spouses' life table"
const marriage_table = "the marriage table"

fn life_table_faults(plan: Assumptions) -> Faults {
  life = plan.spouses.life_table else return []
  var found = chance_faults(life.deaths, [life.ages], life_table)
  if life.deaths.any(row => covers(row.ages, life.ages.last) and row.rate < 1) {
    found += fault(:open_ended, life_table, life.ages.last)
  }

  found
}

fn marriage_faults(plan: Assumptions) -> Faults {
  marriages = plan.spouses.marriages
  if marriages.is_empty() { return [] }

  needed = plan.transitions.moves.filter_map(move => {
    from = try find_state(plan, move.from)
    to = try find_state(plan, try move.to)
    if from.life == :member and to.life == :spouse { some(from.ages) } else { none }
  })

  rows = marriages.map(marriage => Row { ages: marriage.ages, rate: marriage.chance })
  chance_faults(rows, needed, marriage_table)
    + marriages
      .filter(marriage => not -150 <= marriage.age_difference <= 150)
      .flat_map(marriage => fault(:bad_ages, marriage_table, marriage.ages.first))
}

fn benefit_faults(plan: Assumptions) -> Faults {
  var found = repeats(plan.benefits.map(benefit => benefit.name), "benefit")
  for benefit in plan.benefits {
    for payment in benefit.payments {
      if not plan.amounts.has(payment.amount) {
        found += fault(:unknown_name, named("amount", payment.amount))
      }

      place = named("state", payment.state)
      if find_state(plan, payment.state) is some(state) {
        subject = "{named("benefit", benefit.name)} in {place}"
        found += table_faults(payment.shares, [state.ages], subject)
        if payment.instalments is not 0..=12 { found += fault(:bad_instalments, subject) }
      } else {
        found += fault(:unknown_name, place)
      }
    }
  }

  found
}

pub fn plan_faults(plan: Assumptions) -> Faults {
  var found = repeats(plan.amounts, "amount")
    + repeats(plan.transitions.states.map(state => state.name), "state")
  if plan.interest <= -1 { found += fault(:bad_interest, "the interest rate") }
  for state in plan.transitions.states { found += state_faults(plan, state) }
  for move in plan.transitions.moves { found += move_faults(plan, move) }
  found + life_table_faults(plan) + marriage_faults(plan) + benefit_faults(plan)
}

fn spouse_faults(plan: Assumptions, member: Member, state: State) -> Faults {
  match member.spouse {
    :aged(_) if state.life == :spouse =>
      fault(:wrong_life, named("a second age for someone in state", state.name))
    :aged(age) if not (plan.spouses.life_table is some(life) and covers(life.ages, age)) =>
      fault(:missing_age, life_table, age)
    :assumed if state.life == :member and plan.spouses.marriages.is_empty() =>
      fault(:missing_age, marriage_table)
    else => []
  }
}

// This leaves out the ages at which a spouse is widowed, since it takes the model to find those.
// The model also asks for the faults a year on, if the member has months.
pub fn member_faults(plan: Assumptions, member: Member) -> Faults {
  var found: Faults = []
  if member.months is not 0..=11 { found += fault(:bad_months, "the member's months") }
  if member.amounts.size != plan.amounts.size {
    found += fault(:wrong_count, "the member's amounts")
  }

  for at, name in plan.amounts {
    if member.amounts.get(at) is some(amount) and amount < 0 {
      found += fault(:negative, named("amount", name))
    }
  }

  name = member.state.utf8_lossy()
  state = find_state(plan, name) else return found + fault(:unknown_name, named("state", name))
  found + age_faults(state, member.age) + spouse_faults(plan, member, state)
}
