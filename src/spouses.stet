// Whom a member leaves behind.

import ./factors { Yearly, add_scaled }
import ./refusal { Refusal }
import ./tables { Ages, Row, check_table, is_complete, rate_at }

pub type Spouse =
  // There's no spouse, so a move into a spouse's state ends the promise.
  | nobody
  // There's a spouse of this whole age today.
  | aged(Int)

// A spouse's yearly chance of dying, by the spouse's own age. It has to be one at the last age.
pub data LifeTable { ages: Ages, deaths: List<Row> }

pub data Spouses {
  // Applies until the member has died, after which the moves from the spouse's state do. With none,
  // a member whose spouse is `aged` is refused.
  life_table: LifeTable? = none,
}

const life_table_label = "the spouses' life table"

// Whether every needed age is there, with a possible chance, and the life table leaves nobody
// alive.
pub spec fn Spouses.is_sound(self) -> Bool {
  if @life_table is some(life) {
    is_complete(life.deaths, life.ages)
      and (every row in life.deaths { 0 <= row.rate <= 1 })
      and rate_at(life.deaths, life.ages.last) == 1
  }
}

pub fn Spouses.check(self) fails Refusal {
  claim if succeeds { @is_sound() }
  claim never fails Refusal { reason: :over_one, .. }

  if @life_table is some(life) {
    check_chances(life.deaths, life.ages, life_table_label)
    if rate_at(life.deaths, life.ages.last) != 1 {
      fail Refusal { reason: :open_ended, subject: life_table_label, age: life.ages.last }
    }
  }
}

fn check_chances(rows: [Row], needed: Ages, subject: Str) fails Refusal {
  claim if succeeds {
    is_complete(rows, needed) and every row in rows { 0 <= row.rate <= 1 }
  }

  claim never fails Refusal { reason: :over_one, .. }

  check_table(rows, needed, subject)
  if rows.first_where(row => row.rate > 1) is some(row) {
    fail Refusal { reason: :bad_chance, subject, age: row.ages.first }
  }
}

// The chance that a spouse is alive at the end of the year of a member's death, and their age then.
pub data Survivor { chance: F64, age: Int }

pub type SurvivorTable {
  // By a spouse's age today, the chance of being alive at the start of each year.
  alive: Map<Int, Yearly>,
}

// The spouses' tables must have been checked.
pub fn SurvivorTable.new(spouses: Spouses) -> SurvivorTable {
  SurvivorTable { alive: spouses.life_table.map(life => life.survival()) else Map() }
}

// Refuses a spouse whom the tables don't cover.
pub fn SurvivorTable.check(self, spouse: Spouse) fails Refusal {
  match spouse {
    :nobody => {}
    :aged(age) => if not @alive.has(age) {
      fail Refusal { reason: :missing_age, subject: life_table_label, age }
    }
  }
}

// Returns who's left if the member dies during this year, or none if nobody can be. The spouse must
// have been checked.
pub fn SurvivorTable.after_death(self, spouse: Spouse, year: Size) -> Survivor? {
  match spouse {
    :nobody => none
    :aged(age) => {
      alive = @alive.get(age) else panic("a checked spouse is in the life table")
      Survivor { chance: try alive.get(year + 1), age: age + year + 1 }
    }
  }
}

fn LifeTable.survival(self) -> Map<Int, Yearly> {
  var by_age = Map<Int, Yearly>(), from_next_age: Yearly = []
  for age in reverse @ages.first..=@ages.last {
    death = rate_at(@deaths, age) else panic("a checked life table has all of its ages")
    var alive: Yearly = [1.0]
    add_scaled(edit alive, from_next_age, F64(1 - death), delay: 1)
    by_age[age] = alive
    from_next_age = alive
  }

  by_age
}
