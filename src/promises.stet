// What `Basis.value` promises. Nothing here runs, and it's kept apart from the code that it checks.

part of pensions

// Whether a member is in this state at one of its ages, with a usable spouse and amounts.
spec fn Member.is_sound_in(self, state: State, assumptions: Assumptions) -> Bool {
  state.name.bytes == @state
    and state.ages.spans(@age)
    and (if state.life == :member {
      assumptions.spouses.covers(@spouse)
    } else {
      @spouse is not :aged(_)
    })
    and @amounts.size == assumptions.amounts.size
    and every amount in @amounts { amount >= 0 }
}

// Whether a death during this year can leave a spouse at an age that their state lacks.
spec fn Basis.strands_spouse(self, member: Member, into: State, year: Int) -> Bool {
  any age: Int {
    @assumptions.spouses.can_leave(member.spouse, member.age, year, age)
      and not into.ages.spans(age)
  }
}

// Whether no spouse is stranded by any death that's possible for a member who's in this state.
spec fn Basis.strands_nobody(self, member: Member, state: State) -> Bool {
  every into in @assumptions.transitions.states {
    every year: Int {
      not (@assumptions.transitions.reaches_death_in_year(state, member.age, into, year)
        and @strands_spouse(member, into, year))
    }
  }
}

// Whether the assumptions have all that this member needs at their whole age.
spec fn Basis.covers(self, member: Member) -> Bool {
  any state in @assumptions.transitions.states {
    member.is_sound_in(state, @assumptions) and @strands_nobody(member, state)
  }
}

// This says when that's sure to be so, without asking which deaths are possible for this member.
spec fn Basis.surely_covers(self, member: Member) -> Bool {
  transitions = @assumptions.transitions
  (any state in transitions.states { member.is_sound_in(state, @assumptions) })
    and every into in transitions.states {
      every year in 0..=spec_max_age {
        not (transitions.lists_death_at_age(into, member.age + year)
          and @strands_spouse(member, into, year))
      }
    }
}

// Whether the values are those of the member's unrounded payments or, with months, lie between
// those of the payments at the two whole ages. `returns` says that a call does return.
spec fn Basis.agrees_with_whole_ages(self, member: Member, valuation: Valuation) -> Bool {
  if member.months == 0 {
    @expected_at_whole_age(member) returns expected
      and valuation.has_values_of(expected, @assumptions.interest)
  } else {
    whole = Member { ..member, months: 0 }
    @expected_at_whole_age(whole) returns younger
      and @expected_at_whole_age(whole.a_year_older(@assumptions.transitions)) returns older
      and valuation.lies_between(younger, older, @assumptions.interest)
  }
}

// The rule for who's valued isn't too loose: whoever is valued has their age in their state, and
// with months has the following age too. This uses neither `covers` nor `a_year_older`, so a slip
// in those can't hide an age that's filled in.
pub proof fn no_age_is_filled_in(basis: Basis, member: Member) {
  spec states = basis.assumptions.transitions.states
  claim if basis.value(member) returns _ {
    any state in states {
      state.name.bytes == member.state
        and state.ages.spans(member.age)
        and if member.months != 0 and member.age == state.ages.last {
          any next in states { state.next == next.name and next.ages.spans(member.age + 1) }
        }
    }
  }
}

// Nor is it too strict: months don't leave out a member with no spouse, unless their state ends
// with nothing after it. The rule alone would still hold if `a_year_older` led to an age that's
// missing, and everyone who's about to retire were refused.
pub proof fn months_leave_nobody_out(basis: Basis, member: Member) {
  claim every state in basis.assumptions.transitions.states {
    if member.is_sound_in(state, basis.assumptions)
        and member.spouse == :nobody
        and 0 <= member.months <= 11
        and (member.age < state.ages.last or state.next is not none) {
      basis.value(member) returns _ or basis.value(member) fails Refusal { reason: :too_large, .. }
    }
  }
}

// With months, each benefit's value lies between its values at the two whole ages.
pub proof fn months_lie_between(basis: Basis, member: Member) {
  spec whole = Member { ..member, months: 0 }
  claim if member.months != 0
      and basis.value(member) returns valued
      and basis.value(whole) returns younger
      and basis.value(whole.a_year_older(basis.assumptions.transitions)) returns older {
    every at, benefit in valued.benefits {
      (a, b) = (younger.benefits[at].value, older.benefits[at].value)
      a <= benefit.value <= b or b <= benefit.value <= a
    }
  }
}
