// Draws sound plans of any shape: with any number of states, anywhere from age 0 to 150, and with
// any moves between them. Their spouses' tables may leave some members out.

import random
import ./faults { covers }
import ./plans { any_age, any_rate, draw_instalments }
import /pensions { Member }
import /src/assumptions { Assumptions, Benefit, Payment }
import /src/samples { ages, row }
import /src/spouses { LifeTable, Marriage, Spouse, Spouses }
import /src/states { Life, Move, State, Transitions }
import /src/tables { Ages, Rate, Row }
import /src/valuation { Francs }

// A range that's often at one end of the possible ages.
pub fn any_span(edit rng: random.Rng, longest: Int) -> Ages {
  years = rng.between(0, longest)
  first = [0, 150 - years, rng.between(0, 150 - years)][rng.below(3)]
  ages(first, first + years)
}

fn any_part(edit rng: random.Rng, span: Ages) -> Ages {
  first = if rng.chance(0.6) { span.first } else { any_age(edit rng, span) }
  ages(first, if rng.chance(0.6) { span.last } else { rng.between(first, span.last) })
}

// Makes a table from a rate for each age of a span. Equal neighbors share a row, and there may be
// rows for other ages.
fn as_table(edit rng: random.Rng, span: Ages, rates: [Rate]) -> List<Row> {
  var rows = List<Row>(), age = span.first
  for run in rates.chunks_by(rate => rate.units) {
    rows.push(row(age, age + run.size - 1, run[0]))
    age += run.size
  }

  if span.first > 0 and rng.chance(0.3) { rows.push(row(0, rng.below(span.first), 0.1)) }
  if span.last < 150 and rng.chance(0.3) { rows.push(row(span.last + 1, 150, 0.1)) }
  rng.shuffle(edit rows)
  rows
}

fn any_states(edit rng: random.Rng, life: Life, span: Ages, count: Size) -> List<State> {
  var states =
    List.filled_by(count, i => State { name: "{life} {i}", life, ages: any_part(edit rng, span) })

  for at in 0..count {
    heirs = states.filter(state => covers(state.ages, states[at].ages.last + 1))
    if rng.chance(0.8) { states[at].next = rng.choice(heirs)?.name }
  }

  states
}

fn can_enter(to: State?, from: State, age: Int) -> Bool {
  state = to else return true
  state.life != from.life or covers(state.ages, age)
}

// No chance is over `most`, apart from the one that empties a state with no `next`.
fn any_moves(edit rng: random.Rng, from: State, states: [State], most: Rate) -> List<Move> {
  var choices = states
    .filter(to => to != from and (from.life == :member or to.life == :spouse))
    .map(to => some(to))
  choices.push(none)
  var targets = List.filled_by(rng.below(6), _ => choices[rng.below(choices.size)])
  if from.next is none {
    choices.retain(to => can_enter(to, from, from.ages.last + 1))
    targets.push(choices[rng.below(choices.size)])
  }

  var moves = List<Move>(), staying = List.filled(from.ages.last - from.ages.first + 1, Rate(1))
  for at, to in targets {
    var chances = List<Rate>()
    for age in from.ages.first..=from.ages.last {
      edit left = staying[age - from.ages.first]
      chance = if from.next is none and age == from.ages.last and at == targets.size - 1 {
        left
      } else if left > 0 and can_enter(to, from, age + 1) {
        any_rate(edit rng, min(left, most))
      } else {
        Rate(0)
      }

      chances.push(chance)
      left -= chance
    }

    moves.push(Move {
      from: from.name,
      to: to?.name,
      chances: as_table(edit rng, from.ages, chances),
    })
  }

  moves
}

fn any_life_table(edit rng: random.Rng, span: Ages, most: Rate) -> LifeTable? {
  if rng.chance(0.1) { return none }
  deaths = List.filled_by(span.last - span.first, _ => any_rate(edit rng, most)) + [1]
  LifeTable { ages: span, deaths: as_table(edit rng, span, deaths) }
}

// The table often has gaps at ages where no spouse can be left.
fn any_marriages(edit rng: random.Rng, transitions: Transitions, widowed: Ages) -> List<Marriage> {
  if rng.chance(0.1) { return [] }
  deaths = transitions.moves.filter(
    move => move.from.starts_with("member") and (move.to else "").starts_with("spouse")
  )
  needy = transitions.states.filter(state => deaths.any(move => move.from == state.name))

  var marriages = List<Marriage>(), first = 0
  while first <= 150 {
    last = min(first + [0, 0, 0, 1, 2][rng.below(5)], 150)
    if needy.any(state => state.ages.first <= last and first <= state.ages.last)
        or rng.chance(0.05) {
      age_difference = max(any_age(edit rng, widowed) - first - 1, -150)
      marriages.push(Marriage {
        ages: ages(first, last),
        chance: any_rate(edit rng, 1),
        age_difference,
      })
    }

    first = last + 1
  }

  rng.shuffle(edit marriages)
  marriages
}

fn any_payment(edit rng: random.Rng, states: [State], amounts: [Text]) -> Payment {
  state = states[rng.below(states.size)]
  shares = List.filled_by(state.ages.last - state.ages.first + 1, _ => any_rate(edit rng, 3))
  Payment {
    state: state.name,
    amount: amounts[rng.below(amounts.size)],
    shares: as_table(edit rng, state.ages, shares),
  }
}

// The members' and the spouses' states are within these spans, and `most` limits a move's chance.
pub fn any_shape(edit rng: random.Rng, members: Ages, spouses: Ages, most: Rate) -> Assumptions {
  var states = any_states(edit rng, :member, members, rng.between(1, 5))
    + any_states(edit rng, :spouse, spouses, rng.between(0, 4))
  var moves = states.flat_map(from => any_moves(edit rng, from, states, most))
  rng.shuffle(edit states)
  rng.shuffle(edit moves)
  transitions = Transitions { states, moves }
  amounts = List.filled_by(rng.between(1, 3), i => "amount {i}")
  var plan = Assumptions {
    interest: any_rate(edit rng, 0.1) - 0.02,
    transitions,
    spouses: Spouses {
      life_table: any_life_table(edit rng, any_part(edit rng, spouses), most),
      marriages: any_marriages(edit rng, transitions, spouses),
    },
    amounts,
    benefits: List.filled_by(rng.between(0, 5), i => Benefit {
      name: "benefit {i}",
      payments: List.filled_by(rng.between(0, 9), _ => any_payment(edit rng, states, amounts)),
    }),
  }

  draw_instalments(edit rng, edit plan.benefits)
  plan
}

// A plan that's short enough for the model to follow quickly.
pub fn any_short_shape(edit rng: random.Rng) -> Assumptions {
  members = any_span(edit rng, longest: 8)
  spouses = any_span(edit rng, longest: 12)
  any_shape(edit rng, members, spouses, most: if rng.chance(0.5) { 1 } else { 0.3 })
}

// Returns a member in this state with each kind of spouse.
pub fn any_members(edit rng: random.Rng, plan: Assumptions, state: State) -> List<Member> {
  spouse_age = any_age(edit rng, plan.spouses.life_table?.ages else ages(0, 150))
  [Spouse.nobody, :assumed, :aged(spouse_age)].map(spouse => Member {
    state: state.name.bytes,
    age: any_part(edit rng, state.ages).first,
    spouse,
    amounts: plan.amounts.map(
      _ => Francs.units(if rng.chance(0.1) { 0 } else { rng.below(50_000_000) })
    ),
  })
}
