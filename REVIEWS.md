# Reviews

## 2027-01-08, at b68e3d3

**No bug found.**

### What was tried
- About 18,000 drawn plans and 220,000 members, through the C interface, against a separate model in exact
  fractions. They mixed `next` states, moves back and forth, several spouse's states, each kind of spouse,
  instalments, months and ages 0 and 150. Every centime, the years listed and who's refused all agreed.
- 4,032 mixes of extreme interest, shares, chances and amounts, against the same model, and the largest
  and smallest integers as ages and months. All kept to the limits in README.md and NOTES.md.
- 400,000 drawn texts for `read_rate` and `read_francs`. None was read as a wrong number. An exponent of
  four digits or more, as in `7e0000`, is refused.
- The batch job with CR LF, a byte order mark, quotes, a file cut short, a file given twice over, its own
  output, a folder and a full disk. A run under sanitizers showed no leak or bad access.
- Size. 200,000 lines, good and bad, took 2 s and 13 MB. A plan of 40 states that all lead to each other,
  at ages 0 to 150, compiled in under 5 s and about 600 MB.

### For the owner to decide
None of these breaks a stated rule, but each could hurt a user. The lines are for the sample's tables.

1. **Should members in their last year before retiring be valued?** `A,working,64+6,60,30000,80000` is
   refused with `state "working" has no entry at age 65`, as is everyone working or disabled from 64+1 to
   64+11. Any real fund has such members. NOTES.md asks this too, and about the rarer `110+1`.
2. **Should the batch job refuse a last line that has no line end?** A file that's cut inside its last cell
   gives wrong figures, no complaint and exit code 0. With sample/members.csv cut after Beat's
   `41500.50,980`, his total is 627,303.11 and not 676,049.17, and the three members after him are gone.
   A tables file whose last row is `disablement,50,63,0.008`, cut to `0.00`, makes his disability cover
   0.00. Refusing would also turn away whole files that were saved with no last line end.
3. **Should a C caller have to say which kind of spouse they mean?** `.spouse = {.aged = 40}` leaves `kind`
   as `assumed`, and the age is ignored without a word. A retired member of 70 with 36,000.00 then has a
   spouse's pension worth 96,349.07, and not 379,589.38.
4. **Should a plan be able to mark a lump sum?** README.md says to leave out its instalments, but nothing
   checks that, and batch.c, which callers may copy, sets them on every payment. A sum of 24,000.00 in a
   one-year state that's reached by `next` pays 13,000.00 with 12 instalments, and nothing with one in arrears.
5. **Should the batch job notice a repeated member?** One who's in the file twice is printed twice, with no
   complaint, so a sum of the output counts them twice.
