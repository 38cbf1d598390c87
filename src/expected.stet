// Checks a member, and works out their unrounded payments at a whole age.

part of pensions

// Returns each benefit's unrounded payments.
fn Basis.expected_at_whole_age(self, member: Member) -> List<CashFlow> fails Refusal {
  proved require member.months == 0

  claim succeeds == @covers(member)
  claim never fails Refusal { reason: :too_large, .. }
  claim if succeeds { result.size == @assumptions.benefits.size }

  // Nobody is refused for a death that no table gives, even if `covers` were wrong about which
  // deaths a member can reach.
  claim if @surely_covers(member) { succeeds }

  name = member.state.utf8() else fail names.unknown("state", member.state.utf8_lossy())
  position = @assumptions.transitions.position(name)
  state = @assumptions.transitions.states[position]
  state.check_age(member.age)
  @check_spouse(member.spouse, state)
  @check_amounts(member.amounts)

  factors = @with_survivor(@factors.at(position, member.age), member, proof_only(state))
  @expected_payments(factors, member.amounts)
}

fn Basis.check_spouse(self, spouse: Spouse, state: State) fails Refusal {
  if state.life == :member {
    @survivors.check(spouse, proof_only(@assumptions.spouses))
  } else if spouse is :aged(_) {
    // With two ages, there's no telling which of them is the survivor's.
    fail Refusal { reason: :wrong_life, subject: "a second age for someone in {state.label()}" }
  }
}

fn Basis.check_amounts(self, amounts: [Francs]) fails Refusal {
  if amounts.size != @assumptions.amounts.size {
    fail Refusal { reason: :wrong_count, subject: "the member's amounts" }
  }

  if amounts.find_where(amount => amount < 0) is some(at) {
    fail Refusal { reason: :negative, subject: names.label("amount", @assumptions.amounts[at]) }
  }
}

// Adds to a member's own factors those of the spouse who may be left in each year.
fn Basis.with_survivor(self, own: Factors, member: Member, from: ProofOnly<State>) -> Factors
    fails Refusal {
  proved require member.age >= 0 and own.has_deaths_of(@assumptions.transitions, from, member.age)
  proved require own.fits(@assumptions, :spouse, member.age)
    or (own.fits(@assumptions, :member, member.age) and @assumptions.spouses.covers(member.spouse))

  claim succeeds == @strands_nobody(member, from)
  claim succeeds or fails Refusal { reason: :missing_age, .. }
  claim if succeeds { result.payments.size == own.payments.size }

  spec source = @assumptions.spouses
  var both = own
  for position, state in @assumptions.transitions.states {
    for year, death in own.deaths[position] {
      if death.is_zero() { continue }

      // Only a move can give a death a chance, and a marriage table has the ages of such moves.
      prove is_nonzero_in(own.deaths[position], year)
      proof spouses.marriages_have_each_death(
        source,
        @assumptions.transitions,
        state,
        member.age + year,
      )
      survivor =
        @survivors.after_death(member.spouse, member.age, year, proof_only(source)) else continue

      // A refusal here is for a spouse whom the tables really can leave.
      prove source.can_leave(member.spouse, member.age, year, survivor.age)
      state.check_age(survivor.age)
      widowed = @factors.at(position, survivor.age)
      chance = death.times(survivor.chance)
      both.add_end_parts(widowed.end_parts, chance, year)
      both.add_later(widowed, chance, year + 1)
    }
  }

  both
}

// Multiplies the factors by a member's amounts, and adds them up for each benefit.
fn Basis.expected_payments(self, factors: Factors, amounts: [Francs]) -> List<CashFlow>
    fails Refusal {
  proved require factors.payments.size == @assumptions.payment_count()
  proved require amounts.size == @assumptions.amounts.size and amounts.all(amount => amount >= 0)

  claim succeeds and result.size == @assumptions.benefits.size

  var by_benefit = List<CashFlow>(), next = 0
  for done, benefit in @assumptions.benefits {
    invariant next == @assumptions.benefits[..done].sum(each => each.payments.size)

    var expected = CashFlow {}
    for payment in benefit.payments {
      amount = amounts[@assumptions.amount_position(payment.amount)]
      expected.add(factors.payments[next], Precise.ratio(amount.units, 100))
      next += 1
    }

    by_benefit.push(expected)
  }

  by_benefit
}

// A member passes to the `next` state after their state's last age, if it names one. A known spouse
// keeps their difference in age from the member.
fn Member.a_year_older(self, transitions: Transitions) -> Member {
  proved require transitions.is_sound()
  proved require @age <= spec_max_age and if @spouse is :aged(age) { age <= spec_max_age }

  claim result.age == @age + 1 and result.amounts == @amounts
  claim every state in transitions.states {
    if state.name.bytes == @state {
      if @age == state.ages.last and state.next is some(next) {
        result.state == next.bytes
      } else {
        result.state == @state
      }
    }
  }

  claim if @spouse is :aged(age) {
    result.spouse is :aged(older) and older - result.age == age - @age
  } else {
    result.spouse == @spouse
  }

  ending =
    transitions.states.first_where(state => state.ages.last == @age and state.name.bytes == @state)
  state = if ending?.next is some(next) { next.bytes } else { @state[..] }
  spouse = if @spouse is :aged(age) { Spouse.aged(age + 1) } else { @spouse }
  Member { ..self, state, age: @age + 1, spouse }
}
