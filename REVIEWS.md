# Reviews

The owner has settled all ten questions below. Questions 1, 2, 6 and 9 changed the program, and 7 changed
README.md. For 3, 4, 5, 8 and 10, the program stays as it was.

## 2027-01-08, at b68e3d3

**No bug found.**

### What was tried
- About 18,000 drawn plans and 220,000 members, through the C interface, against a separate model in exact
  fractions. They mixed `next` states, moves back and forth, several spouse's states, each kind of spouse,
  instalments, months and ages 0 and 150. Every centime, the years listed and who's refused all agreed.
- 4,032 mixes of extreme interest, shares, chances and amounts, against the same model, and the largest
  and smallest integers as ages and months. All kept to the limits in README.md and NOTES.md.
- 400,000 drawn texts for `read_rate` and `read_francs`. None was read as a wrong number. An exponent of
  four digits or more, as in `7e0000`, is refused.
- The batch job with CR LF, a byte order mark, quotes, a file cut short, a file given twice over, its own
  output, a folder and a full disk. A run under sanitizers showed no leak or bad access.
- Size. 200,000 lines, good and bad, took 2 s and 13 MB. A plan of 40 states that all lead to each other,
  at ages 0 to 150, compiled in under 5 s and about 600 MB.

### For the owner to decide
None of these breaks a stated rule, but each could hurt a user. The lines are for the sample's tables.

1. **Should members in their last year before retiring be valued?** `A,working,64+6,60,30000,80000` is
   refused with `state "working" has no entry at age 65`, as is everyone working or disabled from 64+1 to
   64+11. Any real fund has such members. NOTES.md asks this too, and about the rarer `110+1`.
2. **Should the batch job refuse a last line that has no line end?** A file that's cut inside its last cell
   gives wrong figures, no complaint and exit code 0. With sample/members.csv cut after Beat's
   `41500.50,980`, his total is 627,303.11 and not 676,049.17, and the three members after him are gone.
   A tables file whose last row is `disablement,50,63,0.008`, cut to `0.00`, makes his disability cover
   0.00. Refusing would also turn away whole files that were saved with no last line end.
3. **Should a C caller have to say which kind of spouse they mean?** `.spouse = {.aged = 40}` leaves `kind`
   as `assumed`, and the age is ignored without a word. A retired member of 70 with 36,000.00 then has a
   spouse's pension worth 96,349.07, and not 379,589.38.
4. **Should a plan be able to mark a lump sum?** README.md says to leave out its instalments, but nothing
   checks that, and batch.c, which callers may copy, sets them on every payment. A sum of 24,000.00 in a
   one-year state that's reached by `next` pays 13,000.00 with 12 instalments, and nothing with one in arrears.
5. **Should the batch job notice a repeated member?** One who's in the file twice is printed twice, with no
   complaint, so a sum of the output counts them twice.

## 2027-01-08, at 5cc7388

**No bug found.** The code is the same as above, so this looked where that review didn't.

### What was tried
- A demanding C caller: other rounding modes, float traps and flush to zero; 16 threads with small stacks
  that share a basis, while some calls stop inside `pensions_TRY`; forks; memory that runs out; input wiped
  after each call; and results read on another thread once the basis is freed. No figure changed. Memory
  stayed level over 5,000 compiles, and Valgrind found no leak or race in a smaller run of the threads.
- 600 drawn plans, each written a second way: lists shuffled, ages shifted, moves and payments split in two,
  and odd names (empty, with a zero byte, or differing only in case or in how an accent is encoded). All
  36,000 members got the same figures from both, or were refused by both.
- Known answers. 3,000 couples matched the closed formulas for a life annuity and a survivor's, with months
  and instalments. 61,500 amounts, built to put a figure on half a centime or beside it, were all rounded
  rightly. Up to 300 causes that add up to one were accepted at a last age, and refused 1e-12 either side.
- Every state, age, month and spouse that the sample's tables have, in 177,480 lines, yearly and monthly.
  Each value with months fitted its two whole ages'. Only those with months at a last age, their own or
  their spouse's, were refused.
- The build from before months, and its batch.c rebuilt on today's library. On 103,530 members of whole
  ages, both printed the same bytes as today's job, in about the same time.
- The batch job through a pipe and a link, with its files swapped, with CR alone or UTF-16, with each table
  row dropped or doubled, and with the members' file replaced during a run (question 6).
- Size. 1,000 benefits compiled in 0.2 s. Memory grows with the square of the states, even unconnected ones:
  50 plans of seven states in one basis took 0.8 GB, and 100 took 3 GB and 4 s.

### For the owner to decide
The five questions above are still open. These don't break a stated rule either, but could hurt a user.

6. **Should the batch job notice that the members' file changed while it ran?** 20,000 lines such as
   `A00001,retired,70,nobody,36000,0` were overwritten in place, as `cp` does, by lines such as
   `B00001,retired,80,nobody,12000,0`. It printed some of each, and one member with the old age and the new
   pension, worth 169,829.79 and not 509,489.36. It exited with 0. Replacing the file by renaming is safe.
7. **Should a state have to say whose life it is?** A `life` that's left out means the member's, which
   README.md doesn't say. Without it on "widowed early" in batch.c, the plan is accepted, and Chiara, whose
   spouse is `nobody`, has a spouse's pension worth 34,471.99.
8. **Should the very same move or payment, given twice, be refused?** A repeated row or name is, but these add
   up, as NOTES.md says for moves. In batch.c, doubling the disablement move makes Beat's disability cover
   37,563.82 and not 19,325.21. Doubling the disability payment makes it 38,650.42.
9. **Should the batch job point out a pensioner who's worth nothing?** `W,widowed early,50,nobody,30000,0`
   is written like Erika's line, but that state pays from the salary. She's worth 0.00, has no line at all
   under `--years`, and the job exits with 0.
10. **Should README.md warn of two traps in C?** `.interest = 0.02` is cut to zero, with no warning under
    `-Wall -Wextra`, so example.c prints 175000 centimes and not 173049. `-Wconversion` does warn. And if
    every `pensions_TRY` uses one heap, a member with a bad `spouse.kind` frees the basis too, and the next
    good member gets `pensions_HEAP_LOST`. Valuing with NULL or a separate heap is safe.
