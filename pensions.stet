// Values promised pensions, for a program in C. This file has all that C can call.
//
// src/expected.stet works out a member's payments. src/promises.stet defines the terms that the
// claims here use, and proves more about `Basis.value`.

// A panic would abort the batch job. So here and in src/, each guard has to be proved, and each
// call of `panic` proved to be unreachable.
must not panic

part src/expected, src/promises

import ./src/assumptions { Assumptions }
import ./src/cash_flows { CashFlow, is_nonzero_in }
import ./src/factors { FactorTable, Factors }
import ./src/names
import ./src/precise { Precise }
import ./src/refusal { Refusal }
import ./src/spouses { Spouse, SurvivorTable }
import ./src/states { State, Transitions }
import ./src/tables { Rate, spec_max_age }
import ./src/valuation { Francs, Valuation }

// Someone who has been promised benefits. A widow or widower whose pension is already being paid is
// given with a spouse's state and their own age.
pub data Member {
  // The name of the member's state today. It's bytes because C can't pass Text that isn't UTF-8
  // without stopping, and one such line in a membership file mustn't end the whole job.
  state: List<u8>,
  // The whole age today.
  age: Int,
  spouse: Spouse,
  // One for each of the assumptions' `amounts`, in the same order.
  amounts: List<Francs>,
  // The completed months since the last birthday, from 0 to 11.
  months: Int = 0,
}

// Compiled assumptions. Nothing changes a basis, so several threads can value members with one.
pub type Basis { assumptions: Assumptions, factors: FactorTable, survivors: SurvivorTable }
  // What's compiled comes from these very assumptions, which were checked.
  claim @assumptions.is_sound()
  claim if FactorTable.new(@assumptions) returns compiled { identical(@factors, compiled) }
  claim @factors.fits(@assumptions)
  claim if SurvivorTable.new(@assumptions.spouses) returns compiled {
    identical(@survivors, compiled)
  }
  claim @survivors.fits(@assumptions.spouses)

// Checks the assumptions and compiles them. The basis keeps its own copy of what it needs.
export fn compile(assumptions: Assumptions) -> Basis fails Refusal {
  claim succeeds == assumptions.is_sound()
  claim if succeeds { assumptions.transitions.has_possible_chances() }
  claim if succeeds {
    assumptions.transitions.has_every_age() and assumptions.has_every_share()
  }

  claim if succeeds {
    assumptions.transitions.loses_nobody() and assumptions.spouses.is_sound(assumptions.transitions)
  }

  claim if succeeds { identical(result.assumptions, assumptions) }
  claim if fails Refusal { reason: :over_one, .. } {
    not assumptions.transitions.has_possible_chances()
  }

  assumptions.check()
  Basis {
    assumptions,
    factors: FactorTable.new(assumptions),
    survivors: SurvivorTable.new(assumptions.spouses),
  }
}

// Returns a member's expected payments by year and their value today, split by benefit.
export fn Basis.value(self, member: Member) -> Valuation fails Refusal {
  // This is the rule for who's valued, apart from figures that are too large.
  claim (succeeds or fails Refusal { reason: :too_large, .. })
    == (0 <= member.months <= 11
      and @covers(member)
      and (member.months == 0 or @covers(member.a_year_older(@assumptions.transitions))))

  claim if not 0 <= member.months <= 11 { fails Refusal { reason: :bad_months, .. } }

  // Each benefit has figures, none of which is negative, and they add up to the totals.
  claim if succeeds {
    result.benefits.size == @assumptions.benefits.size
      and (every benefit in result.benefits { benefit.is_never_negative() })
      and result.adds_up()
  }

  // `months_lie_between` rests on this.
  claim if succeeds { @agrees_with_whole_ages(member, result) }

  if not 0 <= member.months <= 11 {
    fail Refusal { reason: :bad_months, subject: "the member's months" }
  }

  interest = @assumptions.interest
  if member.months == 0 {
    return Valuation.new(@expected_at_whole_age(member), interest)
  }

  whole = Member { ..member, months: 0 }
  younger = @expected_at_whole_age(whole)
  older = @expected_at_whole_age(whole.a_year_older(@assumptions.transitions))
  Valuation.between(younger, older, member.months, interest)
}

// Reads a decimal such as 0.0125 or 1.25e-2 exactly. Returns none if it isn't a number, is too
// large or would have to be rounded.
export fn read_rate(text: [u8]) -> Rate? { Rate.read(try text.utf8()) }

// Reads an amount such as 31250.50 in the same way.
export fn read_francs(text: [u8]) -> Francs? { Francs.read(try text.utf8()) }

// Says in English what was refused and why.
export fn explain(refusal: Refusal) -> Text { refusal.text() }
