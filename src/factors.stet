// Compiles assumptions into yearly factors, which don't depend on any member's amounts.

import ./assumptions { Assumptions, Payment }
import ./precise { Precise }
import ./refusal { Refusal }
import ./states { State, Transitions }
import ./tables { max_age, rate_at }

// A number for each year from now, where year 0 starts today. It's zero after its last item.
pub type Yearly = List<Precise>

// What's expected for someone who's in one state, at one age.
pub data Factors {
  // For each payment of each benefit, in order, what's paid for one franc of its amount.
  payments: List<Yearly>,
  // For each state, the chance that the member dies during a year by a move into it. What's paid
  // after that depends on the spouse, so it isn't in `payments`.
  deaths: List<Yearly>,
}

// The factors for every age of every state, by the state's position and the age.
pub type FactorTable { entries: Map<(Size, Int), Factors> }

// This works down from the oldest age, since the factors at one age are this year's payments and
// then a mix of the next age's factors.
pub fn FactorTable.new(assumptions: Assumptions) -> FactorTable fails Refusal {
  proved require assumptions.is_sound()

  claim succeeds

  payments = assumptions.benefits.flat_map(benefit => benefit.payments)
  states = assumptions.transitions.states
  var compiled = FactorTable { entries: Map() }
  for age in reverse 0..=max_age {
    for position, state in states {
      if not state.ages.has(age) { continue }

      var factors = Factors {
        payments: payments.map(payment => due_now(payment, state, age)),
        deaths: List.filled(states.size, Yearly()),
      }

      for (to, chance) in assumptions.transitions.destinations(state, age) {
        if states[to].life == state.life {
          factors.add_later(compiled.at(to, age + 1), Precise.of_rate(chance), delay: 1)
        } else {
          add_scaled(edit factors.deaths[to], [precise.one], Precise.of_rate(chance))
        }
      }

      compiled.entries[(position, age)] = factors
    }
  }

  compiled
}

pub fn FactorTable.at(self, state: Size, age: Int) -> read Factors {
  @entries.get((state, age)) else panic("a state's age is checked before its factors are read")
}

// Adds what's expected from a state that's reached with this chance, `delay` years from now.
pub fn Factors.add_later(edit self, later: Factors, chance: Precise, delay: Size) {
  for at, yearly in later.payments { add_scaled(edit @payments[at], yearly, chance, delay) }
  for at, yearly in later.deaths { add_scaled(edit @deaths[at], yearly, chance, delay) }
}

// Adds `scale` times each number of `part` to the year of `sum` that's `delay` years later.
pub fn add_scaled(edit sum: Yearly, part: [Precise], scale: Precise, delay: Size = 0) {
  // Years in which nothing is expected shouldn't make the sum longer.
  if part.is_empty() or scale.is_zero() { return }

  sum.grow_to(delay + part.size, precise.zero)
  for year, number in part {
    sum[delay + year] = sum[delay + year].plus(scale.times(number))
  }
}

fn due_now(payment: Payment, state: State, age: Int) -> Yearly {
  if payment.state != state.name { return [] }
  share = rate_at(payment.shares, age) else panic("a checked payment has every age of its state")
  if share == 0 { [] } else { [Precise.of_rate(share)] }
}
