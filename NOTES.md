# Notes

## Open questions
- **When in the year are pensions paid?** SPEC.md speaks only of yearly factors, so a year's payment
  is due whole at its start. Monthly instalments would be worth a little less.
- **Is one interest rate enough?** There's one technical rate for all years, and no yield curve.

## What must always hold
1. The chances of leaving a state never add up to more than one at any age, not even in the last
   decimal place. Chances that add up to exactly one aren't refused for that.
2. A missing age is never filled in, and nobody drops out of a valuation because a table ran out.
3. The rounded values of a member's benefits add up exactly to the reported total.
4. A member's figures are what you'd get by following that member through the tables, year by year.
5. A spouse is paid only after the member's death, only while alive, and by the spouse's own age.
6. Bad input is refused with a reason. It never stops the batch job or changes another member's value.
