// Builds and values a member, for the tests whose figures are worked by hand.

import /pensions { Member, compile, explain }
import /src/assumptions { Assumptions }
import /src/spouses { Spouse }
import /src/valuation { Francs }

pub fn someone(
  state: Str,
  age: Int,
  months: Int = 0,
  spouse: Spouse = :nobody,
  amounts: [Francs] = [24_000],
) -> Member {
  Member { state: state.bytes, age, spouse, amounts, months }
}

// Returns the member's payments and their value, or else why the plan or the member is refused.
pub fn verdict(plan: Assumptions, member: Member) -> Text {
  valuation = compile(plan).value(member) catch refusal { return explain(refusal) }
  "{valuation.payments} worth {valuation.total}"
}
