// Numbers by year, and how they're added up.

import ./precise { Precise }

// A number for each year from now, where year 0 starts today. It's zero after its last item.
pub type Yearly = List<Precise>

// What's paid in each year, in two parts: one counts as due at its start, and the other at its end.
pub data CashFlow { start: Yearly = [], end: Yearly = [] }

pub fn CashFlow.add(edit self, other: CashFlow, scale: Precise, delay: Size = 0) {
  add_scaled(edit @start, other.start, scale, delay)
  add_scaled(edit @end, other.end, scale, delay)
}

// Returns all that's paid in each year.
pub fn CashFlow.by_year(self) -> Yearly {
  var paid = @start
  add_scaled(edit paid, @end, precise.one)
  paid
}

// Returns what's due each whole number of years from today. One year's end is the next one's start.
pub fn CashFlow.by_due_date(self) -> Yearly {
  var due = @start
  add_scaled(edit due, @end, precise.one, delay: 1)
  due
}

pub spec fn is_nonzero_in(yearly: [Precise], year: Int) -> Bool {
  0 <= year < yearly.size and not yearly[year].is_zero()
}

// Adds `scale` times each number of `part` to the year of `sum` that's `delay` years later.
pub fn add_scaled(edit sum: Yearly, part: [Precise], scale: Precise, delay: Size = 0) {
  claim sum.size
    == if part.is_empty() or scale.is_zero() {
      old sum.size
    } else {
      max(old sum.size, delay + part.size)
    }

  claim every year: Int {
    is_nonzero_in(sum, year)
      == (is_nonzero_in(old sum, year)
        or (not scale.is_zero() and is_nonzero_in(part, year - delay)))
  }

  // Years in which nothing is expected shouldn't make the sum longer.
  if part.is_empty() or scale.is_zero() { return }

  sum.grow_to(delay + part.size, precise.zero)
  for year, number in part {
    sum[delay + year] = sum[delay + year].plus(scale.times(number))
  }
}
