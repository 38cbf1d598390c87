# pensions

This is a library for C programs that works out what a fund's promised pensions are worth today.

An actuary describes a pension plan as *assumptions*. They name the *states* that a person can be in, such as
working, disabled, retired or widowed. They give the yearly chance of each *move* from one state to another,
the *benefits* that are paid in each state, and the rate of interest.

The library checks the assumptions and compiles them once, into a *basis*. For each member of the fund, it
then returns the expected payments by year and their value today. Both are split by benefit, and include
what's paid to a surviving spouse. If the assumptions or a member can't be used, it returns a *refusal* that
says why. The library itself reads and writes no files.

## Run the batch job

The batch job is a C program that uses the library to value a file of members under a made-up plan. You need
`stet` and a C compiler. Run these commands in this folder:

```sh
stet release pensions.stet --lib c -o out
cc -O2 -iquote out hosts/c/batch.c out/libpensions.a -pthread -o out/batch
out/batch sample/tables.csv sample/members.csv
```

The job prints what each member's benefits are worth today, in francs:

    member,old age,disability,spouse,total
    Anna,214422.96,24017.75,49984.27,288424.98
    Beat,526214.59,19325.21,130509.37,676049.17
    Chiara,295748.33,180597.15,0.00,476345.48
    Didier,509489.36,0.00,119268.79,628758.15
    Erika,0.00,0.00,179366.72,179366.72

After the two files, you can add either or both of these options, in any order:

- `--years` prints each year's expected payments instead, with a `year` column in which year 0 starts today.
- `--monthly` pays all of the plan's pensions monthly in advance, and not yearly in advance.

Under those tables, 100,000 working members take about a second on one core, and half as long again
with `--monthly`. A member whose age has months takes about twice as long as one without.

### The two files

Both files have plain comma-separated lines, with no quoting and no byte order mark. Each has to begin with
exactly the header that's shown here. Empty lines are skipped.

The first file holds the tables of chances:

    table,first age,last age,chance
    death,18,29,0.0004

| Column | What it holds |
|-|-|
| `table` | The name of one of the four tables below |
| `first age`, `last age` | The whole ages that the row is for, including both |
| `chance` | The yearly chance at each of those ages, as a decimal with up to 12 places |

| Table | The chance that it gives | The ages that it needs, once each |
|-|-|-|
| `death` | A working or retired member dies | 18 to 110, with a chance of 1 at 110 |
| `disabled death` | A disabled member dies | 18 to 64 |
| `disablement` | A working member becomes disabled | 18 to 64, with a chance of 0 at 64 |
| `spouse death` | A spouse dies, whether or not they're widowed | 15 to 110, with a chance of 1 at 110 |

The second file holds the members:

    member,state,age,spouse,pension,salary
    Beat,working,52,49,41500.50,98000

| Column | What it holds |
|-|-|
| `member` | A name or number, which is copied to the output |
| `state` | The member's state today, which is one of the five below |
| `age` | Their age today, in whole years, or in years and months as `52+7` or `52+07` |
| `spouse` | Their spouse's whole age, or `nobody`, or `assumed` if it isn't known whether they'll leave one |
| `pension`, `salary` | Yearly amounts in francs, with up to two decimal places |

The plan's states pay from those two amounts like this, and the working and the disabled retire at 65:

| State | Ages | Whose it is | What it pays each year |
|-|-|-|-|
| `working` | 18 to 64 | The member's | Nothing |
| `disabled` | 18 to 64 | The member's | 40% of the salary |
| `retired` | 58 to 110 | The member's | 100% of the pension |
| `widowed early` | 15 to 110 | A spouse's, after a death while working or disabled | 24% of the salary |
| `widowed` | 15 to 110 | A spouse's, after a death in retirement | 60% of the pension |

So someone who's "widowed early" with a pension and no salary is worth 0.00, and the library lists no years
for them. Under `--years`, the job gives such a member one line of zeros, for year 0.

### Exit codes

| Code | What it means |
|-|-|
| 0 | Every member was valued. |
| 1 | At least one member's line was refused, and all the others were valued. |
| 2 | The job couldn't run or finish. An argument, a header or the tables were bad, a file was cut short or changed, or a read or a write failed. |

The job explains each problem on standard error. It names a refused member, or gives their line's number, and
prints no row for them.

**Use no output after an exit with 2.** It may lack members, or have figures from a mix of two files.

### Files that are cut short or changed

In both files, every line has to end in LF or CR LF. A last line that doesn't is never used: the job names
the file and line, says that it may be cut short, and exits with 2. **A cut just after a line end can't be
noticed,** since what's left looks like a whole file.

If either file's size or time of last writing changes between the job's opening it and reaching its end,
the job names the file, says that it changed, and exits with 2. **A change that leaves both the size and the
time as they were can't be noticed.** That can happen if the writer sets the time back, or if the file system
records times too coarsely or too late. A pipe isn't checked for changes, and a file that was already half
written when it was opened is only noticed if the writing goes on. To replace a file safely, write a new
one and rename it over the old. A job that has the old one open reads it to its end.

## Call the library from C

This program is [hosts/c/example.c](hosts/c/example.c). It compiles a plan with one state, and values one
member. Its macros, such as `LIST` and `PERCENT`, come from [hosts/c/literals.h](hosts/c/literals.h).

```c
// The smallest caller: a pension of 1,000 francs a year, under a life table with three ages.
#include <stdio.h>

#include "literals.h"

static int refuse(pensions_Refusal *refusal) {
  pensions_Text why = pensions_explain(refusal);
  fprintf(stderr, "%.*s\n", (int)why.size, why.data);
  pensions_drop_Text(&why);
  pensions_drop_Refusal(refusal);
  return 1;
}

int main(void) {
  pensions_Assumptions plan = {
    .interest = 2 * PERCENT,
    .transitions.states = LIST(State, {.name = TEXT("retired"), .ages = {65, 67}}),
    .transitions.moves = LIST(Move,
      {.from = TEXT("retired"), .chances = LIST(Row, {{65, 66}, 50 * PERCENT}, {{67, 67}, 100 * PERCENT})}),
    .amounts = LIST(Text, TEXT("pension")),
    .benefits = LIST(Benefit, {.name = TEXT("old age"), .payments = LIST(Payment,
      {.state = TEXT("retired"), .amount = TEXT("pension"), .shares = LIST(Row, {{65, 67}, 100 * PERCENT})})}),
  };
  pensions_BasisOrRefusal basis = pensions_compile(&plan);
  if (basis.kind == pensions_BasisOrRefusal_failed) return refuse(&basis.failed);

  pensions_Member member = {
    .state = BYTES("retired"),
    .age = 65,
    .spouse.kind = pensions_Spouse_nobody,
    .amounts = LIST(Decimal2, 1000 * FRANCS),
  };
  pensions_ValuationOrRefusal valuation = pensions_Basis_value(&basis.ok, &member);
  pensions_drop_Basis(&basis.ok);
  if (valuation.kind == pensions_ValuationOrRefusal_failed) return refuse(&valuation.failed);

  printf("%lld centimes\n", (long long)valuation.ok.total);  // 173049 centimes
  pensions_drop_Valuation(&valuation.ok);
}
```

These commands build it and run it, and it prints `173049 centimes`:

```sh
stet release pensions.stet --lib c -o out
cc -O2 -iquote out hosts/c/example.c out/libpensions.a -pthread -o out/example
out/example
```

[hosts/c/batch.c](hosts/c/batch.c) begins with a fuller plan, and reads its files with
[hosts/c/reader.h](hosts/c/reader.h). The header out/pensions.h documents every field, and these functions:

| Function | What it returns |
|-|-|
| `pensions_compile(&assumptions)` | A basis, which threads may share, or a refusal |
| `pensions_Basis_value(&basis, &member)` | A valuation, or a refusal |
| `pensions_explain(&refusal)` | A message, such as `state "retired" has no entry at age 57` |
| `pensions_read_rate(text)`, `pensions_read_francs(text)` | The exact decimal, or none |

A valuation has the `total` value and the `payments` of each year. Its `benefits` give the `value` and the
`payments` of each benefit, in the assumptions' order.

Free a basis, valuation, refusal or message with its `pensions_drop_…` function. Rates are integers
with 12 decimal places, and money is in centimes.

### Mistakes to avoid in C

- **`.interest = 0.02` is zero,** since C cuts it to an integer. Write `2 * PERCENT`, or use
  `pensions_read_rate`, and do the same for every chance and share. `-Wconversion` warns of this mistake, but
  `-Wall -Wextra` doesn't.
- **A spouse's age is ignored without its `kind`.** Write `.spouse = {.kind = pensions_Spouse_aged, .aged = 40}`.
  If you leave out the `kind`, or the whole `spouse`, the spouse is `assumed`.
- **A state is the member's unless it's marked as a spouse's,** with `.life = pensions_Life_spouse`. If the
  mark is forgotten, the assumptions may still be accepted. A move into that state is then not a death, and
  the member is paid there by their own age, even if their spouse is `nobody`. Without the mark on "widowed
  early", the sample gives Chiara, who has no spouse, a spouse's pension worth 34,471.99.
- **A malformed name or constant aborts the process,** unless the call is inside `pensions_TRY`. Names in the
  assumptions have to be UTF-8, and each `kind`, `life` or `timing` has to be one of its constants.
- **A call that stops inside `pensions_TRY` frees a basis that was compiled on the same heap.** Later calls with
  that heap give `pensions_HEAP_LOST`. To keep the basis, value members with a separate heap, or with NULL.

## How a member is valued

### Assumptions

- A **state** has a name and a range of whole ages, within 0 to 150. It's either a member's or a
  spouse's, and its tables go by that person's age. At its last age everyone has to leave, or else it
  names a `next` state for the rest, as "working" names "retired".
- A **move** gives the yearly chance of going from one state to another, or out of the fund. Whoever
  makes no move stays. A move during one year decides the state at its end, and at the next one's start.
- A **benefit** is a list of payments. Each is due in one state, as a yearly share of one of the
  member's named **amounts**. For a lump sum, use a state that everyone leaves in a year.
- A **table** of chances or shares is a list of rows, each for one age or a range. It needs every age of
  its state, so zeros have to be written out.
- **Interest** is one yearly rate, which may be negative.

### Spouses

A move from a member's state to a spouse's is the member's death. The member's `spouse` says who's left.

| `spouse` | Meaning | Needs |
|-|-|-|
| `aged` | A spouse of that age today, who may die first | `spouses.life_table` |
| `assumed` | The chance of a spouse, and their age, go by the member's age at death | `spouses.marriages` |
| `nobody` | Nothing is paid in a spouse's state | |

Someone who's already widowed is valued as a member in a spouse's state, with their own age and the
amounts of the member who died.

### Instalments

A payment may give its number of equal `instalments` a year, from 1 to 12, and their `timing`, which is
`pensions_Timing_in_advance` or `pensions_Timing_in_arrears`. A count that's left out, or zero, means
one, and the default is in advance. Any other count refuses the assumptions, as `bad_instalments`.
Shares stay yearly, and payments may differ even within one benefit and one state.

Of n instalments, those in advance are due when 0, 1/n, … (n−1)/n of the year has gone, and those in
arrears at 1/n, … 1. One that's due at the fraction f is weighted 1−f on the year's start and f on its
end. So monthly in advance puts 13/24 of the yearly amount on the start, and 11/24 on the end.

- The **start part** goes to whoever begins the year in the state, at the share for their age.
- The **end part** goes to whoever is in the state after that year's moves. Someone who stayed keeps the
  share for the age at which they began the year.
- Someone who arrived by a move gets the end part at the share for the age at which they begin the next
  year. So does a surviving spouse, who counts with the same chance as for that next year.
- Passing to a `next` state happens after the year's last instalment, even one in arrears. A move into
  that same state is still a move.

Both parts are listed under that year. The start part is discounted from the year's start, and the end
part from its end.

Take a member of 65 with 24,000.00 a year, paid with `.instalments = 12`. The start part is 13,000.00
and the end part 11,000.00. The chances of leaving are 50% at 65 and 66, and 100% at 67.

| Age | There at the start | At the end | Start part | End part | Listed |
|-|-|-|-|-|-|
| 65 | 100% | 50% | 13,000.00 | 5,500.00 | 18,500.00 |
| 66 | 50% | 25% | 6,500.00 | 2,750.00 | 9,250.00 |
| 67 | 25% | 0% | 3,250.00 | 0.00 | 3,250.00 |

At 2% interest, that's worth 13,000 + (5,500 + 6,500) / 1.02 + (2,750 + 3,250) / 1.02² = 30,531.72.
Paid yearly in advance, it would be worth 41,531.72.

**A lump sum stays a single instalment in advance,** so leave out its `instalments` and `timing`.

### Years and months

Beside their whole `age`, a member may give the completed `months` since their last birthday, from 0 to
11. Left out, they're zero. Any other number refuses that member, as `bad_months`.

With m months, a benefit's value is (12−m)/12 of its value at the whole age, plus m/12 of its value for
the same member a year older. So is its payment in each year, and years are listed as far as the longer
of the two lists goes. This applies to widows and widowers too, and with any instalments. A known
spouse's age stays whole, and they're a year older in the second figure.

At the last age of a state that names a `next` one, the second figure is in that next state, with the
same amounts. That goes for a spouse's state too. So the sample values a working member of `64+6` halfway
between "working" at 64 and "retired" at 65.

Take the member above, paid yearly in advance, at 65 with `.months = 1`.

| Age | Weight | First year | Second | Third | Value |
|-|-|-|-|-|-|
| 65 | 11/12 | 24,000.00 | 12,000.00 | 6,000.00 | 41,531.72 |
| 66 | 1/12 | 24,000.00 | 12,000.00 | | 35,764.71 |
| 65 and 1 month | | 24,000.00 | 12,000.00 | 5,500.00 | 41,051.13 |

**A member with months needs both ages in the tables,** and so does their spouse. They're refused as
`missing_age` at the last age of a state with no `next`, or if their known spouse is at the life table's
last age. So the sample refuses a retired member of `110+1`, since "retired" has no age 111.

### Rounding

Each benefit's payments and value are the exact figures, as worked out from the decimals given,
rounded to the nearest centime. Halves go up, so 70% of 36,580.95 is 25,606.67. There are two limits:

- This holds for figures below ten billion francs.
- A figure that falls short of the half by less than one part in ten million million (10^13) of
  itself may go either way.

No part or instalment is rounded by itself, and months weight the unrounded figures. A value is
discounted from the unrounded payments, and totals are sums of rounded figures.

A chance below about 1e-300 loses its digits, which only interest below -85% can make count. Where it
might, the member is refused as `too_large`, for "the rounding error in a value".

## What's proved

The proofs say what's accepted and that the figures add up. That the figures are the right ones is only
tested.

- **No table or member makes the library panic.** That leaves out running out of memory, and the names
  and constants under "Mistakes to avoid in C", which are checked on every call from C. It takes
  `stet release` to prove this rule.
- **Assumptions are accepted exactly when all of this holds:**
  - Every age is within 0 to 150, and no range is backwards. No table repeats an age or has a negative
    rate, even a marriage table that no move uses.
  - The chances of leaving a state add up to at most one at every age, in exact decimals. Assumptions
    that keep these first two rules are never refused with the reason `over_one`.
  - Each move and payment has an entry for each age of its state. Each count of instalments is from 0
    to 12.
  - A spouses' life table has each of its ages, with no chance over one, and ends with a chance of one.
  - A marriage table, unless it's empty, has each age of every member's state with a move to a spouse's.
    It has no chance over one, and no age difference over 150 years.
  - A `next` state has the age at which people pass to it. In a state with no `next`, everyone leaves
    at the last age.
  - Nobody can move into a state at an age that it lacks. The age at which a spouse is widowed is
    checked for each member instead, as below.
  - No move leads back to its own state or from a spouse's to a member's, and a `next` state is the same
    person's.
  - Each name that's used is declared, and none is declared twice. Interest is more than -100%.
- **Compiling adds no age to a state, and leaves none out.** A move to a spouse's state gets a chance
  in just the years in which the tables make it possible. The size of that chance is only tested.
- **A payment is split between the year's start and end as "Instalments" says,** in two fractions that
  add up to exactly one. Applying them to the right people and shares is only tested.
- **A member is valued exactly when all of this holds,** unless they're refused as `too_large`. Only tests
  show that ordinary members never get that refusal.
  - Their state is declared and has their age. They have each amount, and none is negative.
  - A known spouse's age is in the life table, and an assumed spouse has a marriage table. Someone in a
    spouse's state needs neither, but has no second age.
  - No death that's possible for them, however unlikely, can leave a spouse at an age that the spouse's
    state lacks.
  - Their months are from 0 to 11. If those aren't zero, all of the above holds a year older too, with a
    known spouse a year older as well. After a state's last age, that's in its `next` state, if it has one.
- **With months, each benefit's value lies between its values at those two whole ages,** or equals one of
  them, provided that neither age is refused as `too_large`. The code holds each value to that range,
  since a float's last digit could tip it outside. Where it falls in the range is only tested.
- **The rounded values of the benefits add up exactly to the total,** and so do each year's payments.
  None is negative.

## What's only tested

- The figures themselves are only tested. That includes when a spouse is paid, how months are weighted, the
  rounding and the number of years listed. The library works them out in pairs of 64-bit floats. Tests compare
  them with cases worked by hand, and with a model that follows each household year by year in exact
  fractions. Its plans are drawn at random, with one to nine states at ages from 0 to 150. Some figures are
  put on half a centime, and just short of it.
- Tests check that a change of state never loses or doubles an instalment, and that a plan that's all yearly
  in advance has each year's payment whole at its start.
- Tests check that `too_large` is only given for figures that don't fit in 64 bits of centimes, or come within
  100 francs of that, or in the corner that "Rounding" describes.
- Tests check that a refusal's reason, subject and age name a fault that the input really has. They spoil each
  part of a plan or a member, and compare the answer with their own list of its faults.
- What `read_rate`, `read_francs` and `explain` return is only tested.
- The batch job, the C example and sharing a basis among threads are only tested, by the scripts in test/.

These commands run the proofs, and then all of the tests:

```sh
stet prove --thorough
stet test --thorough --scripts
```
