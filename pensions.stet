// Values promised pensions, for a program in C.

// A panic would abort the batch job. So here and in src/, each guard has to be proved, and each
// call of `panic` proved to be unreachable.
must not panic

import ./src/assumptions { Assumptions }
import ./src/factors { CashFlow, FactorTable, Factors, is_nonzero_in }
import ./src/names
import ./src/precise { Precise }
import ./src/refusal { Refusal }
import ./src/spouses { Spouse, SurvivorTable }
import ./src/states { State, Transitions }
import ./src/tables { Rate }
import ./src/valuation { Francs, Valuation }

// Someone who has been promised benefits. A widow or widower whose pension is already being paid is
// given with a spouse's state and their own age.
pub data Member {
  // The name of the member's state today. It's bytes because C can't pass Text that isn't UTF-8
  // without stopping, and one such line in a membership file mustn't end the whole job.
  state: List<u8>,
  // The whole age today.
  age: Int,
  spouse: Spouse,
  // One for each of the assumptions' `amounts`, in the same order.
  amounts: List<Francs>,
  // The completed months since the last birthday, from 0 to 11.
  months: Int = 0,
}

// A member passes to the `next` state after their state's last age, if it names one. A known spouse
// keeps their difference in age from the member.
fn Member.a_year_older(self, transitions: Transitions) -> Member {
  proved require transitions.is_sound()
  proved require @age <= 150 and if @spouse is :aged(age) { age <= 150 }

  claim result.age == @age + 1 and result.amounts == @amounts
  claim every state in transitions.states {
    if state.name.bytes == @state {
      if @age == state.ages.last and state.next is some(next) {
        result.state == next.bytes
      } else {
        result.state == @state
      }
    }
  }

  claim if @spouse is :aged(age) {
    result.spouse is :aged(older) and older - result.age == age - @age
  } else {
    result.spouse == @spouse
  }

  ending =
    transitions.states.first_where(state => state.ages.last == @age and state.name.bytes == @state)
  state = if ending?.next is some(next) { next.bytes } else { @state[..] }
  spouse = if @spouse is :aged(age) { Spouse.aged(age + 1) } else { @spouse }
  Member { ..self, state, age: @age + 1, spouse }
}

// Compiled assumptions. Nothing changes a basis, so several threads can value members with one.
pub type Basis { assumptions: Assumptions, factors: FactorTable, survivors: SurvivorTable }
  // What's compiled comes from these very assumptions, which were checked.
  claim @assumptions.is_sound()
  claim if FactorTable.new(@assumptions) returns compiled { identical(@factors, compiled) }
  claim @factors.fits(@assumptions)
  claim if SurvivorTable.new(@assumptions.spouses) returns compiled {
    identical(@survivors, compiled)
  }
  claim @survivors.fits(@assumptions.spouses)

// Checks the assumptions and compiles them. The basis keeps its own copy of what it needs.
export fn compile(assumptions: Assumptions) -> Basis fails Refusal {
  claim succeeds == assumptions.is_sound()
  claim if succeeds { assumptions.transitions.has_possible_chances() }
  claim if succeeds {
    assumptions.transitions.has_every_age() and assumptions.has_every_share()
  }

  claim if succeeds {
    assumptions.transitions.loses_nobody() and assumptions.spouses.is_sound(assumptions.transitions)
  }

  claim if succeeds { identical(result.assumptions, assumptions) }
  claim if fails Refusal { reason: :over_one, .. } {
    not assumptions.transitions.has_possible_chances()
  }

  assumptions.check()
  Basis {
    assumptions,
    factors: FactorTable.new(assumptions),
    survivors: SurvivorTable.new(assumptions.spouses),
  }
}

// Whether a member is in this state at one of its ages, with a usable spouse and amounts.
spec fn Member.is_sound_in(self, state: State, assumptions: Assumptions) -> Bool {
  state.name.bytes == @state
    and state.ages.first <= @age <= state.ages.last
    and (if state.life == :member {
      assumptions.spouses.covers(@spouse)
    } else {
      @spouse is not :aged(_)
    })
    and @amounts.size == assumptions.amounts.size
    and every amount in @amounts { amount >= 0 }
}

// Whether a death during this year can leave a spouse at an age that their state lacks.
spec fn Basis.strands_spouse(self, member: Member, into: State, year: Int) -> Bool {
  any age: Int {
    @assumptions.spouses.can_leave(member.spouse, member.age, year, age)
      and not into.ages.first <= age <= into.ages.last
  }
}

// Whether no spouse is stranded by any death that's possible for a member who's in this state.
spec fn Basis.strands_nobody(self, member: Member, state: State) -> Bool {
  every into in @assumptions.transitions.states {
    every year: Int {
      not (@assumptions.transitions.can_die(state, member.age, into, year)
        and @strands_spouse(member, into, year))
    }
  }
}

// Whether the assumptions have all that this member needs at their whole age.
spec fn Basis.covers(self, member: Member) -> Bool {
  any state in @assumptions.transitions.states {
    member.is_sound_in(state, @assumptions) and @strands_nobody(member, state)
  }
}

// This says when that's sure to be so, without asking which deaths are possible for this member.
spec fn Basis.surely_covers(self, member: Member) -> Bool {
  transitions = @assumptions.transitions
  (any state in transitions.states { member.is_sound_in(state, @assumptions) })
    and every into in transitions.states {
      every year in 0..=150 {
        not (transitions.has_death(into, member.age + year) and @strands_spouse(member, into, year))
      }
    }
}

// Returns a member's expected payments by year and their value today, split by benefit.
export fn Basis.value(self, member: Member) -> Valuation fails Refusal {
  claim if succeeds {
    result.adds_up() and result.benefits.size == @assumptions.benefits.size
  }

  claim if succeeds {
    any state in @assumptions.transitions.states {
      state.name.bytes == member.state
        and state.ages.first <= member.age <= state.ages.last
        and (12 * state.ages.first <= 12 * member.age + member.months <= 12 * state.ages.last
          or any next in @assumptions.transitions.states {
            state.next == next.name and next.ages.first <= member.age + 1 <= next.ages.last
          })
    }
  }

  claim if succeeds {
    every benefit in result.benefits { benefit.is_never_negative() }
  }

  // Apart from figures that are too large, these are just the members who are valued.
  claim (succeeds or fails Refusal { reason: :too_large, .. })
    == (0 <= member.months <= 11
      and @covers(member)
      and (member.months == 0 or @covers(member.a_year_older(@assumptions.transitions))))

  claim if 0 <= member.months <= 11
      and @surely_covers(member)
      and (member.months == 0 or @surely_covers(member.a_year_older(@assumptions.transitions))) {
    succeeds or fails Refusal { reason: :too_large, .. }
  }

  // Months don't leave out a member with no spouse, unless their state ends with nothing after it.
  claim every state in @assumptions.transitions.states {
    if member.is_sound_in(state, @assumptions)
        and member.spouse == :nobody
        and 0 <= member.months <= 11
        and (member.age < state.ages.last or state.next is not none) {
      succeeds or fails Refusal { reason: :too_large, .. }
    }
  }

  claim if not 0 <= member.months <= 11 { fails Refusal { reason: :bad_months, .. } }

  // `months_lie_between` rests on these two. `returns _` says that the call does return.
  claim if succeeds and member.months == 0 {
    @expected_at_whole_age(member) returns _
      and result.has_values_of(@expected_at_whole_age(member), @assumptions.interest)
  }

  claim if succeeds and member.months != 0 {
    first = Member { ..member, months: 0 }
    @expected_at_whole_age(first) returns a
      and @expected_at_whole_age(first.a_year_older(@assumptions.transitions)) returns b
      and result.lies_between(a, b, @assumptions.interest)
  }

  if not 0 <= member.months <= 11 {
    fail Refusal { reason: :bad_months, subject: "the member's months" }
  }

  interest = @assumptions.interest
  if member.months == 0 {
    return Valuation.new(@expected_at_whole_age(member), interest)
  }

  whole = Member { ..member, months: 0 }
  younger = @expected_at_whole_age(whole)
  older = @expected_at_whole_age(whole.a_year_older(@assumptions.transitions))
  Valuation.between(younger, older, member.months, interest)
}

// With months, each benefit's value lies between its values at the two whole ages.
pub proof fn months_lie_between(basis: Basis, member: Member) {
  spec whole = Member { ..member, months: 0 }
  claim if member.months != 0
      and basis.value(member) returns valued
      and basis.value(whole) returns younger
      and basis.value(whole.a_year_older(basis.assumptions.transitions)) returns older {
    every at, benefit in valued.benefits {
      (a, b) = (younger.benefits[at].value, older.benefits[at].value)
      a <= benefit.value <= b or b <= benefit.value <= a
    }
  }
}

// Returns each benefit's unrounded payments.
fn Basis.expected_at_whole_age(self, member: Member) -> List<CashFlow> fails Refusal {
  proved require member.months == 0

  claim succeeds == @covers(member)
  claim if @surely_covers(member) { succeeds }
  claim never fails Refusal { reason: :too_large, .. }
  claim if succeeds { result.size == @assumptions.benefits.size }

  name = member.state.utf8() else fail names.unknown("state", member.state.utf8_lossy())
  position = @assumptions.transitions.position(name)
  state = @assumptions.transitions.states[position]
  state.check_age(member.age)
  @check_spouse(member.spouse, state)
  @check_amounts(member.amounts)

  factors = @with_survivor(@factors.at(position, member.age), member, proof_only(state))
  @expected_payments(factors, member.amounts)
}

// Reads a decimal such as 0.0125 or 1.25e-2 exactly. Returns none if it isn't a number, is too
// large or would have to be rounded.
export fn read_rate(text: [u8]) -> Rate? { Rate.read(try text.utf8()) }

// Reads an amount such as 31250.50 in the same way.
export fn read_francs(text: [u8]) -> Francs? { Francs.read(try text.utf8()) }

// Says in English what was refused and why.
export fn explain(refusal: Refusal) -> Text { refusal.text() }

fn Basis.check_spouse(self, spouse: Spouse, state: State) fails Refusal {
  if state.life == :member {
    @survivors.check(spouse, proof_only(@assumptions.spouses))
  } else if spouse is :aged(_) {
    // With two ages, there's no telling which of them is the survivor's.
    fail Refusal { reason: :wrong_life, subject: "a second age for someone in {state.label()}" }
  }
}

fn Basis.check_amounts(self, amounts: [Francs]) fails Refusal {
  if amounts.size != @assumptions.amounts.size {
    fail Refusal { reason: :wrong_count, subject: "the member's amounts" }
  }

  if amounts.find_where(amount => amount < 0) is some(at) {
    fail Refusal { reason: :negative, subject: names.label("amount", @assumptions.amounts[at]) }
  }
}

// Adds to a member's own factors those of the spouse who may be left in each year.
fn Basis.with_survivor(self, own: Factors, member: Member, from: ProofOnly<State>) -> Factors
    fails Refusal {
  proved require member.age >= 0 and own.has_deaths_of(@assumptions.transitions, from, member.age)
  proved require own.fits(@assumptions, :spouse, member.age)
    or (own.fits(@assumptions, :member, member.age) and @assumptions.spouses.covers(member.spouse))

  claim succeeds == @strands_nobody(member, from)
  claim succeeds or fails Refusal { reason: :missing_age, .. }
  claim if succeeds { result.payments.size == own.payments.size }

  spec source = @assumptions.spouses
  var both = own
  for position, state in @assumptions.transitions.states {
    for year, death in own.deaths[position] {
      if death.is_zero() { continue }

      // Only a move can give a death a chance, and a marriage table has the ages of such moves.
      prove is_nonzero_in(own.deaths[position], year)
      proof spouses.marriages_have_each_death(
        source,
        @assumptions.transitions,
        state,
        member.age + year,
      )
      survivor =
        @survivors.after_death(member.spouse, member.age, year, proof_only(source)) else continue
      prove source.can_leave(member.spouse, member.age, year, survivor.age)
      state.check_age(survivor.age)
      widowed = @factors.at(position, survivor.age)
      chance = death.times(survivor.chance)
      both.add_end_parts(widowed.end_parts, chance, year)
      both.add_later(widowed, chance, year + 1)
    }
  }

  both
}

// Multiplies the factors by a member's amounts, and adds them up for each benefit.
fn Basis.expected_payments(self, factors: Factors, amounts: [Francs]) -> List<CashFlow>
    fails Refusal {
  proved require factors.payments.size == @assumptions.payment_count()
  proved require amounts.size == @assumptions.amounts.size and amounts.all(amount => amount >= 0)

  claim succeeds and result.size == @assumptions.benefits.size

  var by_benefit = List<CashFlow>(), next = 0
  for done, benefit in @assumptions.benefits {
    invariant next == @assumptions.benefits[..done].sum(each => each.payments.size)

    var expected = CashFlow {}
    for payment in benefit.payments {
      amount = amounts[@assumptions.amount_position(payment.amount)]
      expected.add(factors.payments[next], Precise.ratio(amount.units, 100))
      next += 1
    }

    by_benefit.push(expected)
  }

  by_benefit
}
