// Tables of exact decimals by age.

import ./refusal { Refusal }

// No life table goes this far, so a greater age is a mistake. Ages also decide how much is
// compiled.
export const max_age = 150

// A chance, a share or an interest rate. In C, 1'000'000'000'000 means one.
pub type Rate = Decimal(12)

// The whole ages from `first` to `last`, including both.
pub data Ages { first: Int, last: Int }

// A table is a list of rows, in any order. A row gives the same rate for each of its ages.
pub data Row { ages: Ages, rate: Rate }

pub fn Ages.has(self, age: Int) -> Bool {
  claim result == not (age < @first or age > @last)

  @first <= age <= @last
}

// Specs and claims use these three in place of `Rate(1).units`, `max_age` and `Ages.has`. They're
// copies on purpose, so that a slip in the code can't change what it's checked against.
pub const one_in_units = 1_000_000_000_000
pub const spec_max_age = 150
pub spec fn Ages.spans(self, age: Int) -> Bool { @first <= age <= @last }

pub spec fn Ages.are_possible(self) -> Bool { 0 <= @first <= @last <= spec_max_age }

pub fn Ages.check(self, subject: Str) fails Refusal {
  claim succeeds == @are_possible()

  if not 0 <= @first <= @last <= max_age { fail Refusal { reason: :bad_ages, subject } }
}

// Whether exactly one row gives each of these ages.
pub spec fn is_complete(rows: [Row], ages: Ages) -> Bool {
  every age in ages.first..=ages.last { rows.count(row => row.ages.spans(age)) == 1 }
}

// Whether each row has possible ages, and a rate that isn't negative.
pub spec fn is_in_range(rows: [Row]) -> Bool {
  every row in rows {
    0 <= row.ages.first <= row.ages.last <= spec_max_age and row.rate >= 0
  }
}

// Whether a table is in range, repeats no age and has any ages that are needed.
pub spec fn is_sound_table(rows: [Row], needed: Ages?) -> Bool {
  is_in_range(rows)
    and (every age in 0..=spec_max_age { rows.count(row => row.ages.spans(age)) <= 1 })
    and if needed is some(ages) { ages.are_possible() and is_complete(rows, ages) }
}

// Refuses a table that leaves out a needed age, repeats any age or has a negative rate. It may have
// more ages than are needed, so that several states can share one life table.
pub fn check_table(rows: [Row], needed: Ages?, subject: Str) fails Refusal {
  claim succeeds == is_sound_table(rows, needed)
  claim never fails Refusal { reason: :over_one, .. }

  if needed is some(ages) { ages.check(subject) }
  for row in rows {
    row.ages.check(subject)
    if row.rate < 0 {
      fail Refusal { reason: :negative, subject, age: row.ages.first }
    }
  }

  for age in 0..=max_age {
    entries = rows.count(row => row.ages.has(age))

    // Without this step, the proof needs a long search.
    prove entries == rows.count(row => row.ages.spans(age))
    if entries > 1 { fail Refusal { reason: :repeated_age, subject, age } }
    if entries == 0 and needed is some(ages) and ages.has(age) {
      fail Refusal { reason: :missing_age, subject, age }
    }
  }
}

// Returns none for an age that the table doesn't have.
pub fn rate_at(rows: [Row], age: Int) -> Rate? {
  claim (result is none) == not rows.any(row => row.ages.spans(age))
  claim (result is none) == (rows.count(row => row.ages.spans(age)) == 0)
  claim if result is some(rate) { rows.any(row => row.ages.spans(age) and row.rate == rate) }

  rows.first_where(row => row.ages.has(age))?.rate
}
