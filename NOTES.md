# Notes

## Open questions
None.

## What must always hold
1. The chances of leaving a state never add up to more than one at any age, not even in the last
   decimal place. Chances that add up to exactly one aren't refused for that.
2. A missing age is never filled in, and nobody drops out of a valuation because a table ran out.
   Instalments need no age that a yearly payment doesn't. A member with months needs all that both
   of their figures do, for their spouse too.
3. The rounded values of a member's benefits add up exactly to the reported total, and so do each
   year's payments.
4. At a whole age, a member's figures are what you'd get by following that member through the tables,
   year by year. With m months, they're (12−m)/12 of those, plus m/12 of those for the same member a
   year older, whose known spouse is a year older too. At the last age of a state that names a `next`
   one, that second figure is in the next state. Each benefit's value lies between its two figures, or
   equals one of them.
5. A spouse is paid only after the member's death, only while alive, and by the spouse's own age.
6. A bad table or member is refused with a reason. It never crashes the batch job or changes another
   member's value. Malformed names and constants from C are the exception, as README.md says.
7. Within the two limits in README.md, every benefit's payment and value is the exact figure rounded to
   the nearest centime, with halves going up. No part of a year, instalment or whole age's figure is
   rounded by itself.
8. A change of state never loses or doubles an instalment. Where a benefit pays the same, in the same
   instalments, in all of a member's states and at every age, each year that they're certain to end
   alive and in the fund pays exactly the yearly amount.
9. A plan whose payments are all yearly in advance has each year's payment due whole at its start.
10. Wherever a file is cut inside a line, the batch job prints no figure from that line and exits with 2.
11. If a file's size or time of last writing is different at its end than at its opening, the batch job
    says that it changed and exits with 2. That leaves out pipes.

## Other rules
- Payments are listed up to the last year in which one could be due, even if it rounds to zero.
- A bad count of instalments is refused even if the payment's shares are all zero. The message names
  the payment's state as well as its benefit.
- If a member with months is refused for a missing age, the message names that age, which may be a year
  more than was given.
- With months, it's the weighted figures that have to fit in 64 bits, and not those at each whole age.
- A table may have ages beyond its state's. Repeats, negative rates and chances of leaving over one are
  refused there too.
- Two moves between the same states are two causes, and their chances add up. The very same move or
  payment, given twice, counts twice.
- Names are compared exactly.
- A known spouse dies independently of the member, and is neither divorced nor replaced.
- From ten billion francs on, figures are good to about 15 digits. One that doesn't fit in 64 bits of
  centimes is always refused.
- If the members' last line has no line end, the batch job still prints the members before it. If it
  stops at such a line, or at a bad row of the tables, and that file has changed, it reports both.
- The batch job refuses a line with a zero byte in it, and an option that's unknown or given twice.
- A member who's in the file twice is printed twice.
- In the members' file, anything after an age's years but a plus sign and one or two digits is a "bad age".
  A leading sign is part of the years, so `+7` is seven years.
