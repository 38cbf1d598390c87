// Compares the library with a plain model, which compiles nothing and follows a household forward
// through the tables, a year at a time.

import random
import /pensions { Member, compile }
import /src/assumptions { Assumptions, Benefit, Payment }
import /src/refusal { Refusal }
import /src/spouses { LifeTable, Marriage, Spouse, Spouses }
import /src/states { Move, State, Transitions }
import /src/tables { Ages, Rate, Row }
import /src/valuation { Francs }

// The person who's in a state, and the spouse whom they'd leave.
data Household { state: Text, age: Int, spouse: Spouse }

type Chances = Map<Household, F64>

fn look_up(rows: [Row], age: Int) -> Rate {
  (rows.first_where(row => row.ages.first <= age <= row.ages.last) else panic("no row")).rate
}

fn state_named(plan: Assumptions, name: Str) -> State {
  plan.transitions.states.first_where(state => state.name == name) else panic("no state")
}

// Adds to `next` the households that one becomes, a year later, by going to another state.
fn arrive(edit next: Chances, plan: Assumptions, from: Household, to: Str, chance: F64) {
  is_death = state_named(plan, to).life != state_named(plan, from.state).life
  older = Household { state: to, age: from.age + 1, spouse: from.spouse }
  match from.spouse {
    :aged(age) => {
      dies = F64(look_up((plan.spouses.life_table else panic("no table")).deaths, age))
      if is_death {
        add(
          edit next,
          Household { state: to, age: age + 1, spouse: :nobody },
          chance * (1.0 - dies),
        )
      } else {
        add(edit next, Household { ..older, spouse: :aged(age + 1) }, chance * (1.0 - dies))
        add(edit next, Household { ..older, spouse: :nobody }, chance * dies)
      }
    }
    :assumed if is_death => {
      marriage = plan.spouses.marriages.first_where(
        row => row.ages.first <= from.age <= row.ages.last
      ) else panic("no marriage")
      widow = Household { state: to, age: older.age + marriage.age_difference, spouse: :nobody }
      add(edit next, widow, chance * F64(marriage.chance))
    }
    else => if not is_death { add(edit next, older, chance) }
  }
}

fn add(edit chances: Chances, household: Household, chance: F64) {
  if chance > 0.0 { chances.get_or_insert(household, 0.0) += chance }
}

fn a_year_later(plan: Assumptions, now: Chances) -> Chances {
  var next: Chances = Map()
  for household, chance in now {
    var staying = Rate(1)
    for move in plan.transitions.moves {
      if move.from != household.state { continue }
      moving = look_up(move.chances, household.age)
      staying -= moving
      if move.to is some(to) { arrive(edit next, plan, household, to, chance * F64(moving)) }
    }

    state = state_named(plan, household.state)
    to = if household.age == state.ages.last { state.next else state.name } else { state.name }
    arrive(edit next, plan, household, to, chance * F64(staying))
  }

  next
}

fn due(plan: Assumptions, member: Member, benefit: Benefit, now: Chances) -> F64 {
  var sum = 0.0
  for household, chance in now {
    for payment in benefit.payments {
      if payment.state != household.state { continue }
      amount = member.amounts[plan.amounts.find(payment.amount) else panic("no amount")]
      sum += chance * F64(amount) * F64(look_up(payment.shares, household.age))
    }
  }

  sum
}

// A reported figure is within half a centime, give or take the floats' own error.
const tolerance = 0.005001

fn expect_as_modeled(plan: Assumptions, member: Member) {
  valuation = compile(plan).value(member)
  var now: Chances = Map(), values = List.filled(plan.benefits.size, 0.0), year = 0
  now[Household { state: member.state.utf8_lossy(), age: member.age, spouse: member.spouse }] = 1.0
  while not now.is_empty() {
    for at, benefit in plan.benefits {
      paid = due(plan, member, benefit, now)
      values[at] += paid / (1.0 + F64(plan.interest)).pow(F64(year))
      if valuation.benefits[at].payments.get(year) is some(reported) {
        expect (F64(reported) - paid).abs() <= tolerance
      } else {
        expect paid == 0.0
      }
    }

    now = a_year_later(plan, now)
    year += 1
  }

  expect valuation.payments.size <= year
  for at, value in values {
    expect (F64(valuation.benefits[at].value) - value).abs() <= tolerance
  }
}

// A rate of up to `most`, which is often at one end of that range.
fn any_rate(edit rng: random.Rng, most: Rate) -> Rate {
  match rng.below(6) {
    0 => 0
    1 => most
    else => Rate.units(rng.below(most.units))
  }
}

fn each_age(ages: Ages) -> List<Ages> {
  List.filled_by(ages.last - ages.first + 1, i => Ages {
    first: ages.first + i,
    last: ages.first + i,
  })
}

fn any_table(edit rng: random.Rng, ages: Ages, most: Rate) -> List<Row> {
  var rows = each_age(ages).map(one => Row { ages: one, rate: any_rate(edit rng, most) })
  rng.shuffle(edit rows)
  rows
}

fn any_life_table(edit rng: random.Rng, ages: Ages) -> List<Row> {
  any_table(edit rng, Ages { ..ages, last: ages.last - 1 }, 1)
    + [Row { ages: Ages { ..ages, first: ages.last }, rate: 1 }]
}

const working = Ages { first: 60, last: 64 }
const retired = Ages { first: 61, last: 70 }
const married = Ages { first: 56, last: 74 }

// A plan with recovery, early retirement, two causes of one move and moves between spouses' states.
fn any_plan(edit rng: random.Rng) -> Assumptions {
  var states: List<State> = [
    State { name: "working", ages: working, next: "retired" },
    State { name: "disabled", ages: working, next: "retired" },
    State { name: "retired", ages: retired },
    State { name: "bereaved", life: :spouse, ages: married, next: "widowed" },
    State { name: "widowed", life: :spouse, ages: Ages { ..married, last: 76 } },
  ]
  var moves: List<Move> = [
    Move { from: "retired", to: "widowed", chances: any_life_table(edit rng, retired) },
    Move { from: "bereaved", to: "widowed", chances: any_table(edit rng, married, 0.5) },
    Move { from: "bereaved", to: none, chances: any_table(edit rng, married, 0.5) },
    Move { from: "widowed", to: none, chances: any_life_table(edit rng, states[4].ages) },
  ]
  for (from, other) in [("working", "disabled"), ("disabled", "working")] {
    chances = any_table(edit rng, Ages { first: 60, last: 63 }, 0.2)
      + [Row { ages: Ages { first: 64, last: 64 }, rate: 0 }]
    moves.push(Move { from, to: other, chances })
    moves.push(Move { from, to: none, chances: any_table(edit rng, working, 0.2) })
    for to in ["retired", "bereaved", "bereaved"] {
      moves.push(Move { from, to, chances: any_table(edit rng, working, 0.2) })
    }
  }

  amounts: List<Text> = ["pension", "salary"]
  var benefits = List.filled_by(3, i => Benefit { name: "benefit {i}", payments: [] })
  for state in states + states {
    payment = Payment {
      state: state.name,
      amount: amounts[rng.below(2)],
      shares: any_table(edit rng, state.ages, 3),
    }

    benefits[rng.below(3)].payments.push(payment)
  }

  rng.shuffle(edit states)
  rng.shuffle(edit moves)
  interest = any_rate(edit rng, 0.1) - 0.02
  Assumptions {
    interest,
    transitions: Transitions { states, moves },
    spouses: any_spouses(edit rng),
    amounts,
    benefits,
  }
}

fn any_spouses(edit rng: random.Rng) -> Spouses {
  marriages = each_age(Ages { first: working.first, last: retired.last })
    .map(ages => Marriage { ages, chance: any_rate(edit rng, 1), age_difference: rng.below(9) - 5 })
  Spouses {
    life_table: LifeTable { ages: married, deaths: any_life_table(edit rng, married) },
    marriages,
  }
}

fn any_age(edit rng: random.Rng, ages: Ages) -> Int {
  ages.first + rng.below(ages.last - ages.first + 1)
}

test "every figure agrees with following the household year by year" (seed: u32) {
  var rng = random.new(seed)
  plan = any_plan(edit rng)
  for state in plan.transitions.states {
    spouses = [Spouse.nobody, :assumed, :aged(any_age(edit rng, married))]
    expect_as_modeled(plan, Member {
      state: state.name.bytes,
      age: any_age(edit rng, state.ages),
      spouse: spouses[rng.below(if state.life == :member { 3 } else { 2 })],
      amounts: List.filled_by(2, _ => Francs.units(rng.below(50_000_000))),
    })
  }
}

// Puts a mistake in one place. Whatever it is, the library has to refuse it or get the answer
// right.
fn spoil(edit plan: Assumptions, edit rng: random.Rng, number: Int) {
  name = copy plan.transitions.states[rng.below(5)].name
  edit state = plan.transitions.states[rng.below(5)]
  edit move = plan.transitions.moves[rng.below(plan.transitions.moves.size)]
  edit marriage = plan.spouses.marriages[rng.below(plan.spouses.marriages.size)]
  match rng.below(12) {
    0 => state.ages.first += rng.below(5) - 2
    1 => state.ages.last += rng.below(5) - 2
    2 => state.ages.last = number
    3 => state.life = if state.life == :member { :spouse } else { :member }
    4 => state.next = if number % 2 == 0 { none } else { name }
    5 => move.from = name
    6 => move.to = name
    7 => _ = move.chances.pop()
    8 => move.chances[0].rate = Rate.units(number)
    9 => marriage.ages.first = number
    10 => marriage.chance = Rate.units(number)
    else => marriage.age_difference = number
  }
}

test "a spoiled plan is refused or valued rightly, and never panics" (seed: u32, number: Int) {
  var rng = random.new(seed)
  var plan = any_plan(edit rng)
  spoil(edit plan, edit rng, number)
  for spouse in [Spouse.assumed, :aged(60)] {
    member = Member { state: "working".bytes, age: 61, spouse, amounts: [30_000, 90_000] }
    expect_as_modeled(plan, member) catch Refusal(_) {}
  }
}
