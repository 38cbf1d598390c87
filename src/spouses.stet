// Whom a member leaves behind.

import ./factors { Yearly, add_scaled }
import ./precise { Precise }
import ./refusal { Refusal }
import ./states { Transitions }
import ./tables { Ages, Rate, Row, check_table, is_sound_table, max_age, rate_at }

pub type Spouse =
  // It isn't known whom the member will leave, so the marriage table decides. Actuaries call this
  // the collective method.
  | assumed
  // There's no spouse, so a move into a spouse's state ends the promise.
  | nobody
  // There's a spouse of this whole age today.
  | aged(Int)

// A spouse's yearly chance of dying, by the spouse's own age. It has to be one at the last age.
pub data LifeTable { ages: Ages, deaths: List<Row> }

// Whom a member is assumed to leave, if they die in a year that they start at one of these ages.
pub data Marriage {
  ages: Ages,
  // The chance that there's a spouse, who's alive at the end of that year.
  chance: Rate,
  // The spouse's age minus the member's.
  age_difference: Int,
}

pub data Spouses {
  // Applies until the member has died, after which the moves from the spouse's state do. With none,
  // a member whose spouse is `aged` is refused.
  life_table: LifeTable? = none,
  // It needs every age of each member's state that has a move to a spouse's. If it's empty, a
  // member whose spouse is `assumed` is refused.
  marriages: List<Marriage> = [],
}

const life_table_label = "the spouses' life table"
const marriages_label = "the marriage table"

spec fn are_sound_chances(rows: [Row], needed: Ages?) -> Bool {
  is_sound_table(rows, needed) and every row in rows { 0 <= row.rate <= 1 }
}

// Whether each of its ages has one possible chance, and it leaves nobody alive.
spec fn LifeTable.is_sound(self) -> Bool {
  are_sound_chances(@deaths, @ages) and rate_at(@deaths, @ages.last) == 1
}

// Whether the rows are possible ones, and there's one for each age at which a spouse may be left.
spec fn are_sound_marriages(marriages: [Marriage], transitions: Transitions) -> Bool {
  chances = marriages.map(marriage => Row { ages: marriage.ages, rate: marriage.chance })
  (every marriage in marriages { -150 <= marriage.age_difference <= 150 })
    and are_sound_chances(chances, none)
    and every state in transitions.states {
      if transitions.may_leave_spouse(state) { are_sound_chances(chances, state.ages) }
    }
}

// Whether each of the two tables is sound, or left out.
pub spec fn Spouses.is_sound(self, transitions: Transitions) -> Bool {
  (if @life_table is some(life) { life.is_sound() })
    and (@marriages.is_empty() or are_sound_marriages(@marriages, transitions))
}

pub fn Spouses.check(self, transitions: Transitions) fails Refusal {
  claim succeeds == @is_sound(transitions)
  claim never fails Refusal { reason: :over_one, .. }

  if @life_table is some(life) {
    check_chances(life.deaths, life.ages, life_table_label)
    if rate_at(life.deaths, life.ages.last) != 1 {
      fail Refusal { reason: :open_ended, subject: life_table_label, age: life.ages.last }
    }
  }

  if not @marriages.is_empty() { check_marriages(@marriages, transitions) }
}

fn check_marriages(marriages: [Marriage], transitions: Transitions) fails Refusal {
  claim succeeds == are_sound_marriages(marriages, transitions)
  claim never fails Refusal { reason: :over_one, .. }

  for marriage in marriages {
    marriage.ages.check(marriages_label)
    if not -max_age <= marriage.age_difference <= max_age {
      fail Refusal { reason: :bad_ages, subject: marriages_label, age: marriage.ages.first }
    }
  }

  chances = marriages.map(marriage => Row { ages: marriage.ages, rate: marriage.chance })
  for state in transitions.states {
    if transitions.may_leave_spouse(state) { check_chances(chances, state.ages, marriages_label) }
  }

  // The table is compiled even if no state needs it.
  check_chances(chances, needed: none, marriages_label)
}

fn check_chances(rows: [Row], needed: Ages?, subject: Str) fails Refusal {
  claim succeeds == are_sound_chances(rows, needed)
  claim never fails Refusal { reason: :over_one, .. }

  check_table(rows, needed, subject)
  if rows.first_where(row => row.rate > 1) is some(row) {
    fail Refusal { reason: :bad_chance, subject, age: row.ages.first }
  }
}

// The chance that a spouse is alive at the end of the year of a member's death, and their age then.
pub data Survivor { chance: Precise, age: Int }

pub type SurvivorTable {
  // By a spouse's age today, the chance of being alive at the start of each year.
  alive: Map<Int, Yearly>,
  // By a member's age at the start of the year of their death, whom they're assumed to leave.
  assumed: Map<Int, Survivor>,
}

// The spouses' tables must have been checked.
pub fn SurvivorTable.new(spouses: Spouses) -> SurvivorTable {
  var assumed = Map<Int, Survivor>()
  for marriage in spouses.marriages {
    for age in marriage.ages.first..=marriage.ages.last {
      assumed[age] = Survivor {
        chance: Precise.of_rate(marriage.chance),
        age: age + marriage.age_difference + 1,
      }
    }
  }

  SurvivorTable { alive: spouses.life_table.map(life => life.survival()) else Map(), assumed }
}

// Refuses a spouse whom the tables don't cover.
pub fn SurvivorTable.check(self, spouse: Spouse) fails Refusal {
  match spouse {
    :assumed => if @assumed.is_empty() {
      fail Refusal { reason: :missing_age, subject: marriages_label }
    }
    :nobody => {}
    :aged(age) => if not @alive.has(age) {
      fail Refusal { reason: :missing_age, subject: life_table_label, age }
    }
  }
}

// Returns who's left if a member of this age today dies during the given year, or none if nobody
// can be. The spouse must have been checked.
pub fn SurvivorTable.after_death(self, spouse: Spouse, member_age: Int, year: Size) -> Survivor? {
  match spouse {
    :assumed => {
      survivor = @assumed.get(member_age + year)
        else panic("a checked marriage table has every age at which a spouse may be left")
      if survivor.chance.is_zero() { none } else { survivor }
    }
    :nobody => none
    :aged(age) => {
      alive = @alive.get(age) else panic("a checked spouse is in the life table")
      Survivor { chance: try alive.get(year + 1), age: age + year + 1 }
    }
  }
}

fn LifeTable.survival(self) -> Map<Int, Yearly> {
  var by_age = Map<Int, Yearly>(), from_next_age: Yearly = []
  for age in reverse @ages.first..=@ages.last {
    death = rate_at(@deaths, age) else panic("a checked life table has all of its ages")
    var alive: Yearly = [precise.one]
    add_scaled(edit alive, from_next_age, Precise.of_rate(1 - death), delay: 1)
    by_age[age] = alive
    from_next_age = alive
  }

  by_age
}
