// A plain model of the library, which calls none of its code. It compiles nothing, and follows a
// household forward through the tables, a year at a time, in exact fractions.

import ./faults { Faults, age_faults, covers, find_state }
import ./fraction { Fraction }
import /pensions { Member }
import /src/assumptions { Assumptions, Benefit, Payment }
import /src/spouses { Spouse }
import /src/states { State }
import /src/tables { Rate, Row }

// The person who's in a state, and the spouse whom they'd leave.
pub data Household { state: Text, age: Int, spouse: Spouse }

pub type Chances = Map<Household, Fraction>

fn look_up(rows: [Row], age: Int) -> Rate {
  (rows.first_where(row => row.ages.first <= age <= row.ages.last) else panic("no row")).rate
}

fn state_named(plan: Assumptions, name: Str) -> State {
  find_state(plan, name) else panic("no state")
}

// Adds to `next` the households that one becomes, a year later, by going to another state.
fn arrive(edit next: Chances, plan: Assumptions, from: Household, to: Str, chance: Fraction) {
  is_death = state_named(plan, to).life != state_named(plan, from.state).life
  older = Household { state: to, age: from.age + 1, spouse: from.spouse }
  match from.spouse {
    :aged(age) => {
      dies = look_up((plan.spouses.life_table else panic("no table")).deaths, age)
      if is_death {
        add(
          edit next,
          Household { state: to, age: age + 1, spouse: :nobody },
          chance.times(Fraction.of_rate(1 - dies)),
        )
      } else {
        add(
          edit next,
          Household { ..older, spouse: :aged(age + 1) },
          chance.times(Fraction.of_rate(1 - dies)),
        )
        add(edit next, Household { ..older, spouse: :nobody }, chance.times(Fraction.of_rate(dies)))
      }
    }
    :assumed if is_death => {
      marriage = plan.spouses.marriages.first_where(
        row => row.ages.first <= from.age <= row.ages.last
      ) else panic("no marriage")
      widow = Household { state: to, age: older.age + marriage.age_difference, spouse: :nobody }
      add(edit next, widow, chance.times(Fraction.of_rate(marriage.chance)))
    }
    else => if not is_death { add(edit next, older, chance) }
  }
}

fn add(edit chances: Chances, household: Household, chance: Fraction) {
  if not chance.is_positive() { return }
  edit sum = chances.get_or_insert(household, Fraction(0))
  sum = sum.plus(chance)
}

// A year's moves are made by its end. Those who made none are only a year older, or in a `next`
// state, at the start of the following year.
type Until = end_of_year | start_of_next

// Returns who's in each state after a year, with the age that their share goes by.
fn after_a_year(plan: Assumptions, now: Chances, until: Until) -> Chances {
  var next: Chances = Map()
  for household, chance in now {
    state = state_named(plan, household.state)
    if not covers(state.ages, household.age) { continue }  // `strays` reports these.

    var staying = Rate(1)
    for move in plan.transitions.moves {
      if move.from != household.state { continue }
      moving = look_up(move.chances, household.age)
      staying -= moving
      if move.to is some(to) {
        arrive(edit next, plan, household, to, chance.times(Fraction.of_rate(moving)))
      }
    }

    stayed = chance.times(Fraction.of_rate(staying))
    match until {
      :end_of_year => add(edit next, household, stayed)
      :start_of_next => {
        to = if household.age == state.ages.last { state.next else state.name } else { state.name }
        arrive(edit next, plan, household, to, stayed)
      }
    }
  }

  next
}

type Part = start | end

// Each count of instalments divides this, and a common denominator keeps long sums small.
const ticks_in_year = 27_720

// Adds up what each instalment puts on one part of the year.
fn weight(payment: Payment, part: Part) -> Fraction {
  count = max(payment.instalments, 1)
  interval = ticks_in_year / count
  var sum = 0
  for i in 0..count {
    gone = interval * if payment.timing == :in_advance { i } else { i + 1 }
    sum += interval * if part == :start { ticks_in_year - gone } else { gone }
  }

  Fraction(sum, ticks_in_year * ticks_in_year)
}

fn due(plan: Assumptions, member: Member, benefit: Benefit, now: Chances, part: Part) -> Fraction {
  var sum = Fraction(0)
  for household, chance in now {
    for payment in benefit.payments {
      if payment.state != household.state { continue }
      amount = member.amounts[plan.amounts.find(payment.amount) else panic("no amount")]
      share = Fraction.of_rate(look_up(payment.shares, household.age)).times(weight(payment, part))
      sum = sum.plus(chance.times(share).times(Fraction.of_francs(amount)))
    }
  }

  sum
}

// One benefit's unrounded figures.
pub data Figures { payments: List<Fraction>, value: Fraction }

// Returns where the household may be at the start of each year.
pub fn followed(plan: Assumptions, member: Member) -> List<Chances> {
  household = Household { state: member.state.utf8_lossy(), age: member.age, spouse: member.spouse }
  var now: Chances = Map.of_pairs([(household, Fraction(1))]), years = List<Chances>()
  while not now.is_empty() {
    years.push(now)
    now = after_a_year(plan, now, :start_of_next)
  }

  years
}

// Finds each household that reaches a state at an age that it lacks.
pub fn strays(plan: Assumptions, years: [Chances]) -> Faults {
  years
    .flat_map(chances => chances.keys())
    .flat_map(household => age_faults(state_named(plan, household.state), household.age))
}

pub fn modeled(plan: Assumptions, member: Member, years: [Chances]) -> List<Figures> {
  growth = Fraction(1).plus(Fraction.of_rate(plan.interest))
  year_ends = years.map(chances => after_a_year(plan, chances, :end_of_year))
  plan.benefits.map(benefit => {
    // The value is the sum that would grow to as much as the payments do, if they were all saved.
    var saved = Fraction(0), from_one_franc = Fraction(1), payments = List<Fraction>()
    for year, chances in years {
      start = due(plan, member, benefit, chances, :start)
      end = due(plan, member, benefit, year_ends[year], :end)
      payments.push(start.plus(end))
      saved = saved.plus(start).times(growth).plus(end)
      from_one_franc = from_one_franc.times(growth)
    }

    Figures { payments, value: saved.over(from_one_franc) }
  })
}

// The member at their whole age and, if they have months, a year older.
pub fn whole_ages(plan: Assumptions, member: Member) -> List<Member> {
  younger = Member { ..member, months: 0 }
  if member.months == 0 { return [younger] }
  var older = Member { ..younger, age: member.age + 1 }
  if member.spouse is :aged(age) { older.spouse = :aged(older.age + (age - member.age)) }
  state = state_named(plan, member.state.utf8_lossy())
  if not covers(state.ages, older.age) and state.next is some(next) { older.state = next.bytes }
  [younger, older]
}

// Weights the benefits' figures at each whole age.
pub fn interpolated(by_age: [List<Figures>], months: Int) -> List<Figures> {
  weights = [Fraction(12 - months, 12), Fraction(months, 12)]
  var sums = by_age[0].map(_ => Figures { payments: [], value: Fraction(0) })
  for i, benefits in by_age {
    for at, figures in benefits {
      edit sum = sums[at]
      sum.value = sum.value.plus(figures.value.times(weights[i]))
      sum.payments.grow_to(figures.payments.size, Fraction(0))
      for year, paid in figures.payments {
        sum.payments[year] = sum.payments[year].plus(paid.times(weights[i]))
      }
    }
  }

  sums
}

// Returns the figures of a member who has no faults.
pub fn exact_figures(plan: Assumptions, member: Member) -> List<Figures> {
  by_age = whole_ages(plan, member).map(whole => modeled(plan, whole, followed(plan, whole)))
  interpolated(by_age, member.months)
}
