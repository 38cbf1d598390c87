// Whom a member leaves behind.

import ./cash_flows { Yearly, add_scaled }
import ./precise { Precise }
import ./refusal { Refusal }
import ./states { State, Transitions }
import ./tables { Ages, Rate, Row, check_table, is_sound_table, max_age, rate_at, spec_max_age }

pub type Spouse =
  // It isn't known whom the member will leave, so the marriage table decides. Actuaries call this
  // the collective method.
  | assumed
  // There's no spouse, so a move into a spouse's state ends the promise.
  | nobody
  // There's a spouse of this whole age today.
  | aged(Int)

// A spouse's yearly chance of dying, by the spouse's own age. It has to be one at the last age.
pub data LifeTable { ages: Ages, deaths: List<Row> }

// Whom a member is assumed to leave, if they die in a year that they start at one of these ages.
pub data Marriage {
  ages: Ages,
  // The chance that there's a spouse, who's alive at the end of that year.
  chance: Rate,
  // The spouse's age minus the member's.
  age_difference: Int,
}

pub data Spouses {
  // Applies until the member has died, after which the moves from the spouse's state do. With none,
  // a member whose spouse is `aged` is refused.
  life_table: LifeTable? = none,
  // It needs every age of each member's state that has a move to a spouse's. If it's empty, a
  // member whose spouse is `assumed` is refused.
  marriages: List<Marriage> = [],
}

const life_table_label = "the spouses' life table"
const marriages_label = "the marriage table"

spec fn is_sound_chance_table(rows: [Row], needed: Ages?) -> Bool {
  is_sound_table(rows, needed) and every row in rows { 0 <= row.rate <= 1 }
}

// Whether each of its ages has one possible chance, and it leaves nobody alive.
spec fn LifeTable.is_sound(self) -> Bool {
  is_sound_chance_table(@deaths, @ages) and rate_at(@deaths, @ages.last) == 1
}

spec fn Marriage.is_possible(self) -> Bool {
  @ages.are_possible() and 0 <= @chance <= 1 and -spec_max_age <= @age_difference <= spec_max_age
}

// Whether no age is repeated, and there's a row for each age at which a spouse may be left.
spec fn has_each_age_once(marriages: [Marriage], transitions: Transitions) -> Bool {
  chances = marriages.map(marriage => Row { ages: marriage.ages, rate: marriage.chance })
  is_sound_table(chances, none) and every state in transitions.states {
    if transitions.has_move_to_spouse(state) { is_sound_table(chances, state.ages) }
  }
}

pub spec fn Spouses.has_sound_tables(self) -> Bool {
  (if @life_table is some(life) { life.is_sound() })
    and every marriage in @marriages { marriage.is_possible() }
}

// All that's asked of the spouses' tables. Either may be left out.
pub spec fn Spouses.is_sound(self, transitions: Transitions) -> Bool {
  @has_sound_tables() and (@marriages.is_empty() or has_each_age_once(@marriages, transitions))
}

// Whether the table that this spouse needs is there, and has their age if it's known.
pub spec fn Spouses.covers(self, spouse: Spouse) -> Bool {
  match spouse {
    :assumed => not @marriages.is_empty()
    :nobody => true
    :aged(age) => @life_table is some(life) and life.ages.spans(age)
  }
}

// Whether a member of this age today, who dies during the given year, can leave a spouse who's
// `widowed_age` at the start of the next.
pub spec fn Spouses.can_leave(
  self,
  spouse: Spouse,
  member_age: Int,
  year: Int,
  widowed_age: Int,
) -> Bool {
  match spouse {
    :assumed => any marriage in @marriages {
      marriage.ages.spans(member_age + year)
        and marriage.chance > 0
        and widowed_age == member_age + year + marriage.age_difference + 1
    }
    :nobody => false
    :aged(age) => @life_table is some(life)
      and year + 1 < life.years_left(age)
      and widowed_age == age + year + 1
  }
}

pub spec fn Spouses.has_one_marriage_at(self, age: Int) -> Bool {
  @marriages.count(marriage => marriage.ages.spans(age)) == 1
}

// A marriage table has each age at which a move can leave a spouse.
pub proof fn marriages_have_each_death(
  spouses: Spouses,
  transitions: Transitions,
  into: State,
  age: Int,
) {
  require spouses.is_sound(transitions)
    and transitions.states.has(into)
    and transitions.lists_death_at_age(into, age)

  claim spouses.marriages.is_empty() or spouses.has_one_marriage_at(age)
}

pub fn Spouses.check(self, transitions: Transitions) fails Refusal {
  claim succeeds == @is_sound(transitions)
  claim never fails Refusal { reason: :over_one, .. }

  if @life_table is some(life) {
    check_chance_table(life.deaths, life.ages, life_table_label)
    if rate_at(life.deaths, life.ages.last) != 1 {
      fail Refusal { reason: :open_ended, subject: life_table_label, age: life.ages.last }
    }
  }

  if not @marriages.is_empty() { check_marriages(@marriages, transitions) }
}

fn check_marriages(marriages: [Marriage], transitions: Transitions) fails Refusal {
  claim succeeds
    == (has_each_age_once(marriages, transitions)
      and every marriage in marriages { marriage.is_possible() })
  claim never fails Refusal { reason: :over_one, .. }

  for marriage in marriages {
    marriage.ages.check(marriages_label)
    if not -max_age <= marriage.age_difference <= max_age {
      fail Refusal { reason: :bad_ages, subject: marriages_label, age: marriage.ages.first }
    }
  }

  chances = marriages.map(marriage => Row { ages: marriage.ages, rate: marriage.chance })
  for state in transitions.states {
    if transitions.has_move_to_spouse(state) {
      check_chance_table(chances, state.ages, marriages_label)
    }
  }

  // The table is compiled even if no state needs it.
  check_chance_table(chances, needed: none, marriages_label)
}

fn check_chance_table(rows: [Row], needed: Ages?, subject: Str) fails Refusal {
  claim succeeds == is_sound_chance_table(rows, needed)
  claim never fails Refusal { reason: :over_one, .. }

  check_table(rows, needed, subject)
  if rows.first_where(row => row.rate > 1) is some(row) {
    fail Refusal { reason: :bad_chance, subject, age: row.ages.first }
  }
}

// The chance that a spouse is alive at the end of the year of a member's death, and their age then.
pub data Survivor { chance: Precise, age: Int }

pub type SurvivorTable {
  // By a spouse's age today, the chance of being alive at the start of each year.
  alive: Map<Int, Yearly>,
  // By a member's age at the start of the year of their death, whom they're assumed to leave.
  assumed: Map<Int, Survivor>,
}

// The most years that a spouse of this age can start alive, counting this one.
spec fn LifeTable.years_left(self, age: Int) -> Int {
  decreases max(spec_max_age - age, 0)
  claim 1 <= result <= max(spec_max_age + 1 - age, 1)

  if 0 <= age < min(@ages.last, spec_max_age) and rate_at(@deaths, age) != 1 {
    1 + @years_left(age + 1)
  } else {
    1
  }
}

spec fn Marriage.leaves(self, survivor: Survivor, member_age: Int) -> Bool {
  @ages.spans(member_age)
    and survivor.age == member_age + @age_difference + 1
    and survivor.chance.is_zero() == (@chance == 0)
}

spec fn fits_marriages(assumed: Map<Int, Survivor>, marriages: [Marriage]) -> Bool {
  (every marriage in marriages {
    every age in marriage.ages.first..=marriage.ages.last { assumed.has(age) }
  })
    and every age, survivor in assumed {
      any marriage in marriages { marriage.leaves(survivor, age) }
    }
}

spec fn fits_life_table(alive: Map<Int, Yearly>, life: LifeTable) -> Bool {
  (every age: Int { alive.has(age) == life.ages.spans(age) })
    and every age, yearly in alive { yearly.size == life.years_left(age) }
}

// Whether this has the ages of the spouses' tables and no others.
pub spec fn SurvivorTable.fits(self, spouses: Spouses) -> Bool {
  spouses.has_sound_tables()
    and fits_marriages(@assumed, spouses.marriages)
    and @assumed.is_empty() == spouses.marriages.is_empty()
    and if spouses.life_table is some(life) {
      fits_life_table(@alive, life)
    } else {
      @alive.is_empty()
    }
}

pub fn SurvivorTable.new(spouses: Spouses) -> SurvivorTable {
  proved require spouses.has_sound_tables()

  claim result.fits(spouses)

  SurvivorTable {
    alive: spouses.life_table.map(life => life.survival()) else Map(),
    assumed: assumed_survivors(spouses.marriages),
  }
}

fn assumed_survivors(marriages: [Marriage]) -> Map<Int, Survivor> {
  proved require every marriage in marriages { marriage.is_possible() }

  claim fits_marriages(result, marriages) and result.is_empty() == marriages.is_empty()

  var assumed = Map<Int, Survivor>()
  for at, marriage in marriages {
    for age in marriage.ages.first..=marriage.ages.last {
      invariant every done in 0..at {
        every other in marriages[done].ages.first..=marriages[done].ages.last { assumed.has(other) }
      }

      invariant every other in marriage.ages.first..age { assumed.has(other) }
      invariant every other, survivor in assumed {
        any row in marriages { row.leaves(survivor, other) }
      }

      assumed[age] = Survivor {
        chance: Precise.of_rate(marriage.chance),
        age: age + marriage.age_difference + 1,
      }
    }
  }

  assumed
}

// Refuses a spouse whom the tables don't cover.
pub fn SurvivorTable.check(self, spouse: Spouse, source: ProofOnly<Spouses>) fails Refusal {
  proved require @fits(source)

  claim succeeds == source.covers(spouse)

  match spouse {
    :assumed => if @assumed.is_empty() {
      fail Refusal { reason: :missing_age, subject: marriages_label }
    }
    :nobody => {}
    :aged(age) => if not @alive.has(age) {
      fail Refusal { reason: :missing_age, subject: life_table_label, age }
    }
  }
}

// Returns who's left if a member of this age today dies during the given year, or none if nobody
// can be.
pub fn SurvivorTable.after_death(
  self,
  spouse: Spouse,
  member_age: Int,
  year: Size,
  source: ProofOnly<Spouses>,
) -> Survivor? {
  proved require @fits(source)
  proved require source.covers(spouse) and 0 <= member_age and member_age + year <= spec_max_age
  proved require if spouse is :assumed { source.has_one_marriage_at(member_age + year) }

  claim every age: Int {
    source.can_leave(spouse, member_age, year, age)
      == (result is some(survivor) and survivor.age == age)
  }

  match spouse {
    :assumed => {
      survivor = @assumed.get(member_age + year)
        else panic("a checked marriage table has every age at which a spouse may be left")
      if survivor.chance.is_zero() { none } else { survivor }
    }
    :nobody => none
    :aged(age) => {
      alive = @alive.get(age) else panic("a checked spouse is in the life table")
      Survivor { chance: try alive.get(year + 1), age: age + year + 1 }
    }
  }
}

fn LifeTable.survival(self) -> Map<Int, Yearly> {
  proved require @is_sound()

  claim fits_life_table(result, self)

  var by_age = Map<Int, Yearly>(), from_next_age: Yearly = []
  for age in reverse @ages.first..=@ages.last {
    invariant every other: Int { by_age.has(other) == (age < other <= @ages.last) }
    invariant from_next_age.size == if age == @ages.last { 0 } else { @years_left(age + 1) }

    death = rate_at(@deaths, age) else panic("a checked life table has all of its ages")
    var alive: Yearly = [precise.one]
    add_scaled(edit alive, from_next_age, Precise.of_rate(1 - death), delay: 1)
    by_age[age] = alive
    from_next_age = alive
  }

  by_age
}
