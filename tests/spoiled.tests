// Puts mistakes in plans and members. Whatever they are, the library has to name one of the faults,
// or get the answer right if there's none. It never panics.

import random
import ./comparison { expect_as_modeled }
import ./plans { any_plan, with_months }
import ./shapes { any_members, any_short_shape }
import /pensions { Member }
import /src/assumptions { Assumptions }
import /src/spouses { Spouses }
import /src/states { Transitions }
import /src/tables { Ages, Rate, Row }
import /src/valuation { Francs }

// Each of these takes a `number`, which may be any Int. A wrong value is often that, and otherwise
// close to a limit.
fn wrong_age(edit rng: random.Rng, age: Int, number: Int) -> Int {
  [age - 2, age - 1, age + 1, age + 2, -1, 151, number][rng.below(7)]
}

fn wrong_rate(edit rng: random.Rng, number: Int) -> Rate {
  if rng.chance(0.4) { return Rate.units(number) }
  Rate(rng.between(-1, 1)) + Rate.units(rng.between(-1, 1))
}

fn wrong_name(edit rng: random.Rng, names: [Text]) -> Text {
  names.get(rng.between(0, names.size)) else "misspelled"
}

fn wrong_state(edit rng: random.Rng, transitions: Transitions) -> Text {
  wrong_name(edit rng, transitions.states.map(state => state.name))
}

fn spoil_ages(edit ages: Ages, edit rng: random.Rng, number: Int) {
  edit age = if rng.chance(0.5) { ages.first } else { ages.last }
  age = wrong_age(edit rng, age, number)
}

// Drops an item, repeats one or leaves none.
fn spoil_list<T: Copy + Owned>(edit items: List<T>, edit rng: random.Rng) {
  if items.is_empty() { return }
  at = rng.below(items.size)
  match rng.below(5) {
    0 | 1 => _ = items.remove(at)
    2 | 3 => items.push(items[at])
    else => items.clear()
  }
}

fn spoil_table(edit rows: List<Row>, edit rng: random.Rng, number: Int) {
  at = rng.below(rows.size)
  match rng.below(3) {
    0 => spoil_ages(edit rows[at].ages, edit rng, number)
    1 => rows[at].rate = wrong_rate(edit rng, number)
    else => spoil_list(edit rows, edit rng)
  }
}

fn spoil_transitions(edit transitions: Transitions, edit rng: random.Rng, number: Int) {
  name = wrong_state(edit rng, transitions)
  edit state = transitions.states[rng.below(transitions.states.size)]
  edit move = transitions.moves[rng.below(transitions.moves.size)]
  match rng.below(12) {
    0 | 1 => spoil_ages(edit state.ages, edit rng, number)
    2 => state.name = name
    3 => state.life = if state.life == :member { :spouse } else { :member }
    4 => state.next = if rng.chance(0.3) { none } else { name }
    5 => move.from = name
    6 => move.to = if rng.chance(0.3) { none } else { name }
    7 => spoil_list(edit transitions.states, edit rng)
    8 => spoil_list(edit transitions.moves, edit rng)
    else => spoil_table(edit move.chances, edit rng, number)
  }
}

fn spoil_life_table(edit spouses: Spouses, edit rng: random.Rng, number: Int) {
  edit life = spouses.life_table else return
  if rng.chance(0.3) {
    spoil_ages(edit life.ages, edit rng, number)
  } else {
    spoil_table(edit life.deaths, edit rng, number)
  }
}

fn spoil_marriages(edit spouses: Spouses, edit rng: random.Rng, number: Int) {
  if spouses.marriages.is_empty() { return }
  edit marriage = spouses.marriages[rng.below(spouses.marriages.size)]
  match rng.below(4) {
    0 => spoil_ages(edit marriage.ages, edit rng, number)
    1 => marriage.chance = wrong_rate(edit rng, number)
    2 => marriage.age_difference = [-151, -150, 150, 151, number, number][rng.below(6)]
    else => spoil_list(edit spouses.marriages, edit rng)
  }
}

fn spoil_benefit(edit plan: Assumptions, edit rng: random.Rng, number: Int) {
  at = plan.benefits.find_last_where(benefit => not benefit.payments.is_empty()) else return
  edit payments = plan.benefits[at].payments
  edit payment = payments[rng.below(payments.size)]
  match rng.below(7) {
    0 => payment.state = wrong_state(edit rng, plan.transitions)
    1 => payment.amount = wrong_name(edit rng, plan.amounts)
    2 => spoil_list(edit payments, edit rng)
    3 => payment.instalments = [-1, 13, number][rng.below(3)]
    else => spoil_table(edit payment.shares, edit rng, number)
  }

  rng.shuffle(edit plan.benefits)
}

fn spoil_plan(edit plan: Assumptions, edit rng: random.Rng, number: Int) {
  match rng.below(16) {
    0 => plan.interest = wrong_rate(edit rng, number)
    1 => spoil_list(edit plan.amounts, edit rng)
    2 => spoil_list(edit plan.benefits, edit rng)
    3..=5 => spoil_benefit(edit plan, edit rng, number)
    6..=7 => spoil_life_table(edit plan.spouses, edit rng, number)
    8..=9 => spoil_marriages(edit plan.spouses, edit rng, number)
    else => spoil_transitions(edit plan.transitions, edit rng, number)
  }
}

fn spoil_member(edit member: Member, edit rng: random.Rng, plan: Assumptions, number: Int) {
  spouse_age = if member.spouse is :aged(age) { age } else { member.age }
  match rng.below(7) {
    0 => member.state = wrong_state(edit rng, plan.transitions).bytes
    1 => member.state.push(u8.wrap(number))
    2 => member.age = wrong_age(edit rng, member.age, number)
    3 => member.spouse = :aged(wrong_age(edit rng, spouse_age, number))
    4 => member.amounts[rng.below(member.amounts.size)] = Francs.units(number)
    5 => member.months = [-1, 12, number][rng.below(3)]
    else => spoil_list(edit member.amounts, edit rng)
  }
}

fn any_fund(edit rng: random.Rng) -> (Assumptions, List<Member>) {
  plan = if rng.chance(0.5) { any_plan(edit rng) } else { any_short_shape(edit rng) }
  (plan, plan.transitions.states.flat_map(state => any_members(edit rng, plan, state)))
}

test "a spoiled plan is refused for a fault that it has, or valued rightly" (
  seed: u32,
  number: Int,
) {
  var rng = random.new(seed)
  var (plan, members) = any_fund(edit rng)
  spoil_plan(edit plan, edit rng, number)
  expect_as_modeled(plan, members)
}

test "a spoiled member is refused for a fault that they have, or valued rightly" (
  seed: u32,
  number: Int,
) {
  var rng = random.new(seed)
  var (plan, members) = any_fund(edit rng)
  members += with_months(edit rng, members)
  for edit member in members {
    if rng.chance(0.8) { spoil_member(edit member, edit rng, plan, number) }
  }

  expect_as_modeled(plan, members)
}
