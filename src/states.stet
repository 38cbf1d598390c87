// The states that a person can be in, and the yearly chances of moving between them.

import ./names { check_distinct }
import ./refusal { Refusal }
import ./tables {
  Ages, Rate, Row, check_table, is_complete, is_in_range, is_sound_table, max_age, one_in_units,
  spec_max_age,
}

// Who's in a state, and so whose age its tables go by.
pub type Life = member | spouse

pub data State {
  name: Text,
  // Left out, it's the member's. A spouse's state has to be marked, or it pays the member, whether
  // or not they have a spouse.
  life: Life = :member,
  // The ages at which someone can start a year in this state.
  ages: Ages,
  // Where those go who haven't left by the end of the last age, as the working retire. With none,
  // the chances of leaving at the last age have to add up to exactly one.
  next: Text? = none,
}

// One cause of leaving a state. Whoever makes no move in a year stays where they are.
pub data Move {
  from: Text,
  // With none, the promise ends and nothing more is paid. A move from a member's state to a
  // spouse's is the member's death, and ends the promise unless a spouse is alive.
  to: Text?,
  // The chance of making this move during a year, by the age at its start. It needs every age of
  // `from`.
  chances: List<Row>,
}

pub data Transitions { states: List<State>, moves: List<Move> }

// One way of starting the next year in a state.
pub data Destination {
  // The state's position.
  to: Size,
  chance: Rate,
  // Passing to a `next` state isn't a move, since it happens once the year is over.
  is_move: Bool,
}

// The exact sum of every chance that's given for leaving a state at an age, in a Rate's units.
pub spec fn Transitions.sum_of_chances(self, name: Str, age: Int) -> Int {
  @moves.sum(move => if move.from == name {
    move.chances.sum(row => if row.ages.spans(age) { row.rate.units } else { 0 })
  } else {
    0
  })
}

// Whether the chances of leaving each state are possible ones, at every age.
pub spec fn Transitions.has_possible_chances(self) -> Bool {
  (every move in @moves { is_in_range(move.chances) }) and every state in @states {
    every age in 0..=spec_max_age { @sum_of_chances(state.name, age) <= one_in_units }
  }
}

// Whether each move has exactly one chance for each age of the state that it leaves.
pub spec fn Transitions.has_every_age(self) -> Bool {
  every state in @states {
    every move in @moves {
      if move.from == state.name { is_complete(move.chances, state.ages) }
    }
  }
}

// Whether everyone who's in a state, and whose promise doesn't end, has a state for the next year.
pub spec fn Transitions.loses_nobody(self) -> Bool {
  every state in @states {
    @has_ending(state) and every move in @moves {
      if move.from == state.name { @lands(move, state) }
    }
  }
}

spec fn Transitions.has_ending(self, state: State) -> Bool {
  if state.next is some(name) {
    @states.find_where(next => next.name == name) is some(at)
      and @states[at].life == state.life
      and @states[at].ages.spans(state.ages.last + 1)
  } else {
    @sum_of_chances(state.name, state.ages.last) == one_in_units
  }
}

spec fn Transitions.lands(self, move: Move, from: State) -> Bool {
  every age in from.ages.first..=from.ages.last {
    if move.to is some(name) and tables.rate_at(move.chances, age) is some(chance) and chance > 0 {
      @admits(name, from.life, age + 1)
    }
  }
}

// The age at which a spouse is widowed depends on the member, so it's checked when one is valued.
spec fn Transitions.admits(self, name: Str, life: Life, age: Int) -> Bool {
  @states.find_where(state => state.name == name) is some(at)
    and if @states[at].life == life { @states[at].ages.spans(age) } else { life == :member }
}

// Whether a move goes from a declared state to somewhere else, with a sound table of chances.
spec fn Transitions.allows(self, move: Move) -> Bool {
  @states.find_where(state => state.name == move.from) is some(at)
    and is_sound_table(move.chances, @states[at].ages)
    and @lands(move, @states[at])
    and if move.to is some(name) {
      name != move.from
        and @states.find_where(state => state.name == name) is some(to)
        and (@states[at].life == :member or @states[to].life == :spouse)
    }
}

spec fn Transitions.has_distinct_names(self) -> Bool {
  every a, one in @states {
    every b, other in @states {
      if one.name == other.name { a == b }
    }
  }
}

// All that's asked of states and moves.
pub spec fn Transitions.is_sound(self) -> Bool {
  @has_distinct_names()
    and (every state in @states { state.ages.are_possible() })
    and (every move in @moves { @allows(move) })
    and @has_possible_chances()
    and @has_every_age()
    and @loses_nobody()
}

// Whether some member's state has a chance of a move into this spouse's state at this age. It
// doesn't ask who could be in that state by then.
pub spec fn Transitions.lists_death_at_age(self, into: State, age: Int) -> Bool {
  into.life == :spouse and any from in @states {
    from.life == :member and from.ages.spans(age) and any move in @moves {
      move.from == from.name
        and move.to == into.name
        and move.chances.any(row => row.ages.spans(age) and row.rate > 0)
    }
  }
}

spec fn Move.leads(self, from: State, age: Int, to: State) -> Bool {
  @from == from.name
    and @to == to.name
    and @chances.any(row => row.ages.spans(age) and row.rate > 0)
}

// Whether someone who starts a year at this age can start the next in `to`, by a move or by making
// none.
pub spec fn Transitions.can_reach(self, from: State, age: Int, to: State) -> Bool {
  (any move in @moves { move.leads(from, age, to) })
    or (@sum_of_chances(from.name, age) < one_in_units
      and if age == from.ages.last { from.next == to.name } else { from.name == to.name })
}

// Whether someone who's in `from` at this age has a way through the states that ends, during the
// given year from now, in a move into this spouse's state.
pub spec fn Transitions.reaches_death_in_year(
  self,
  from: State,
  age: Int,
  into: State,
  year: Int,
) -> Bool {
  decreases max(year, 0)

  if year <= 0 {
    year == 0 and into.life != from.life and @can_reach(from, age, into)
  } else {
    any next in @states {
      next.life == from.life
        and @can_reach(from, age, next)
        and @reaches_death_in_year(next, age + 1, into, year - 1)
    }
  }
}

pub fn Transitions.check(self) fails Refusal {
  claim succeeds == @is_sound()
  claim if fails Refusal { reason: :over_one, .. } { not @has_possible_chances() }

  check_distinct(@states.map(state => state.name), "state")
  prove @has_distinct_names()
  for state in @states { state.ages.check(state.label()) }
  for move in @moves { @check_move(move) }
  for state in @states { @check_sum_of_chances(state) }
  for state in @states { @check_ending(state) }
}

pub fn Transitions.position(self, name: Str) -> Size fails Refusal {
  claim succeeds == @states.any(state => state.name == name)
  claim if succeeds { result < @states.size and @states[result].name == name }

  @states.find_where(state => state.name == name) else fail names.unknown("state", name)
}

// Returns what's left of one after the chances of leaving, or none if they exceed it.
pub fn Transitions.chance_of_staying(self, name: Str, age: Int) -> Rate? {
  proved require every move in @moves { is_in_range(move.chances) }

  claim (result is none) == (@sum_of_chances(name, age) > one_in_units)
  claim if result is some(chance) { chance.units + @sum_of_chances(name, age) == one_in_units }

  var left = Rate(1)
  for move in @moves {
    if move.from != name { continue }
    for row in move.chances {
      if not row.ages.has(age) { continue }
      if row.rate > left { return none }
      left -= row.rate
    }
  }

  left
}

// Returns the states that someone may be in a year later. A state that's reached in several ways is
// listed for each.
pub fn Transitions.destinations(self, state: State, age: Int) -> List<Destination> fails Refusal {
  proved require @is_sound() and @states.has(state) and state.ages.spans(age)

  claim succeeds and every destination in result {
    to = destination.to
    to < @states.size
      and destination.chance > 0
      and if @states[to].life == state.life {
        @states[to].ages.spans(age + 1)
      } else {
        @lists_death_at_age(@states[to], age)
      }
  }

  claim succeeds and every at, to in @states {
    result.any(each => each.to == at) == @can_reach(state, age, to)
  }

  // Those who make no move are counted exactly once.
  claim succeeds
    and result.sum(each => if each.is_move { 0 } else { each.chance.units })
      == one_in_units - @sum_of_chances(state.name, age)

  var found = List<Destination>()
  for done, move in @moves {
    invariant every at, to in @states {
      found.any(each => each.to == at) == any i in 0..done { @moves[i].leads(state, age, to) }
    }

    if move.from == state.name and move.to is some(name) and move.chance_at(age) > 0 {
      found.push(Destination { to: @position(name), chance: move.chance_at(age), is_move: true })
    }
  }

  staying = @chance_of_staying(state.name, age) else panic("checked chances are at most one")
  if staying > 0 {
    name = if age == state.ages.last and state.next is some(next) { next } else { state.name }
    found.push(Destination { to: @position(name), chance: staying, is_move: false })
  }

  found
}

// Whether this is a member's state that has a move to a spouse's, even one that has no chance.
pub fn Transitions.has_move_to_spouse(self, state: State) -> Bool {
  claim result
    == (state.life == :member and any move in @moves {
      any to in @states {
        move.from == state.name and move.to == to.name and to.life == :spouse
      }
    })

  state.life == :member
    and @moves.any(
      move => move.from == state.name
        and @states.any(to => to.life == :spouse and move.to == to.name)
    )
}

fn Transitions.check_move(self, move: Move) fails Refusal {
  claim succeeds == @allows(move)
  claim if succeeds { is_in_range(move.chances) }

  claim if succeeds {
    any state in @states {
      state.name == move.from and is_complete(move.chances, state.ages) and @lands(move, state)
    }
  }

  claim never fails Refusal { reason: :over_one, .. }

  from = @states[@position(move.from)]
  check_table(move.chances, from.ages, move.label())
  name = move.to else return
  if name == from.name { fail Refusal { reason: :same_state, subject: move.label() } }

  to = @states[@position(name)]
  if from.life == :member and to.life == :spouse { return }  // The spouse's age isn't known yet.
  if to.life != from.life { fail Refusal { reason: :wrong_life, subject: move.label() } }

  for age in from.ages.first..=from.ages.last {
    if move.chance_at(age) > 0 { to.check_age(age + 1) }
  }
}

// This covers the ages outside the state's own too, since a table that's wrong there is suspect.
fn Transitions.check_sum_of_chances(self, state: State) fails Refusal {
  proved require every move in @moves { is_in_range(move.chances) }

  claim succeeds
    == every age in 0..=spec_max_age { @sum_of_chances(state.name, age) <= one_in_units }

  for age in 0..=max_age {
    if @chance_of_staying(state.name, age) is none {
      fail Refusal { reason: :over_one, subject: state.label(), age }
    }
  }
}

fn Transitions.check_ending(self, state: State) fails Refusal {
  proved require every move in @moves { is_in_range(move.chances) }
  proved require state.ages.are_possible()

  claim succeeds == @has_ending(state)

  age = state.ages.last
  if state.next is some(name) {
    next = @states[@position(name)]
    if next.life != state.life {
      fail Refusal { reason: :wrong_life, subject: "the state after {state.label()}" }
    }

    next.check_age(age + 1)
  } else if @chance_of_staying(state.name, age) != 0 {
    fail Refusal { reason: :open_ended, subject: state.label(), age }
  }
}

pub fn State.check_age(self, age: Int) fails Refusal {
  claim succeeds == @ages.spans(age)

  if not @ages.has(age) {
    fail Refusal { reason: :missing_age, subject: @label(), age }
  }
}

pub fn State.label(self) -> Text { names.label("state", @name) }

fn Move.chance_at(self, age: Int) -> Rate {
  proved require @chances.count(row => row.ages.spans(age)) == 1

  claim @chances.any(row => row.ages.spans(age) and row.rate == result)

  tables.rate_at(@chances, age) else panic("a checked move has every age of its state")
}

fn Move.label(self) -> Text {
  if @to is some(to) {
    "the move from \"{@from}\" to \"{to}\""
  } else {
    "the exit from \"{@from}\""
  }
}
