# Notes

## Open questions
None.

## What must always hold
1. The chances of leaving a state never add up to more than one at any age, not even in the last
   decimal place. Chances that add up to exactly one aren't refused for that.
2. A missing age is never filled in, and nobody drops out of a valuation because a table ran out.
   Instalments need no age that a yearly payment doesn't. A member with months needs all that both
   of their figures do, for their spouse too.
3. The rounded values of a member's benefits add up exactly to the reported total, and so do each
   year's payments.
4. At a whole age, a member's figures are what you'd get by following that member through the tables,
   year by year. With m months, they're (12−m)/12 of those, plus m/12 of those for the same member a
   year older, whose known spouse is a year older too. At the last age of a state that names a `next`
   one, that second figure is in the next state.
5. A spouse is paid only after the member's death, only while alive, and by the spouse's own age.
6. A bad table or member is refused with a reason. It never crashes the batch job or changes another
   member's value. Malformed names and constants from C are the exception (README.md, "Call it").
7. Within the two limits in README.md, every benefit's payment and value is the exact figure rounded to
   the nearest centime, with halves going up. No part of a year, instalment or whole age's figure is
   rounded by itself.
8. A change of state never loses or doubles an instalment. Where a benefit pays the same, in the same
   instalments, in all of a member's states and at every age, each year that they're certain to end
   alive and in the fund pays exactly the yearly amount.
9. A plan whose payments are all yearly in advance has each year's payment due whole at its start. The
   rule for instalments changes none of its figures or refusals.
10. The rule for months changes no figure or refusal of a member who has none.
11. With months, each benefit's value lies between its two figures, or equals one of them.
12. Wherever a file is cut inside a line, the batch job prints no figure from that line and exits with 2.
13. If a file's size or time of last writing is different at its end than at its opening, the batch job
    says that it changed and exits with 2. That leaves out pipes.

## Other rules
- Payments are listed up to the last year in which one could be due, even if it rounds to zero.
- A bad count of instalments is refused even if the payment's shares are all zero. The message names
  the payment's state as well as its benefit.
- Months outside 0 to 11 refuse that member, with a reason of their own. If a member with months is
  refused for a missing age, the message names that age, which may be a year more than was given.
- With months, it's the weighted figures that have to fit in 64 bits, and not those at each whole age.
- A count of zero in arrears is one instalment, at the year's end.
- A table may have ages beyond its state's. Repeats, negative rates and chances of leaving over one are
  refused there too.
- A marriage table that no move uses needs no particular age, but is checked like any other.
- Two moves between the same states are two causes, and their chances add up. The very same move or
  payment, given twice, counts twice.
- A move can't lead back to its own state, or from a spouse's state to a member's. A `next` state has to
  be the same person's.
- Names are compared exactly. Amounts and shares can't be negative, and interest is more than -100%.
- A known spouse dies independently of the member, and is neither divorced nor replaced. In C, a spouse's
  `aged` is ignored unless their `kind` is `aged` too.
- If a spouse could be widowed at an age that their state lacks, that member is refused, and not the
  assumptions.
- Someone who's already widowed is refused if they're given a spouse's age too.
- A figure that doesn't fit in 64 bits of centimes is refused, and one within 100 francs of that may be.
  From ten billion francs on, figures are good to about 15 digits.
- The sample batch job reads plain comma-separated lines, with no quoting. It names each refused member,
  values the rest and exits with 1. It exits with 2 if it can't run at all, or a read or a write fails.
  If the members' last line has no line end, the members before it are still printed. If the job
  stops at such a line, or at a bad row of the tables, and that file has changed, it reports both.
  A line with a zero byte in it is refused, and so is an option that's unknown or given twice.
  A member who's in the file twice is printed twice.
  A member's age may be written `52+7` or `52+07`. Anything else after the years is a "bad age", and a
  leading sign is still part of the years, so `+7` is seven years.
