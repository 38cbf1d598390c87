// Drawn plans and members agree with the model.

import random
import ./comparison { expect_as_modeled, expect_valued_as_modeled }
import ./faults { plan_faults }
import ./plans { any_member, any_member_with_months, any_plan, with_months }
import ./shapes { any_members, any_shape, any_short_shape }
import /pensions { Member }
import /src/assumptions { Assumptions }
import /src/tables { Ages }

test "every figure agrees with following the household year by year" (seed: u32) {
  var rng = random.new(seed)
  plan = any_plan(edit rng)
  for state in plan.transitions.states {
    expect_valued_as_modeled(plan, any_member(edit rng, plan, state))
  }
}

test "with months, every figure agrees with weighting the two whole ages" (seed: u32) {
  var rng = random.new(seed)
  plan = any_plan(edit rng)
  for state in plan.transitions.states {
    expect_valued_as_modeled(plan, any_member_with_months(edit rng, plan, state))
  }
}

fn expect_shape_as_modeled(edit rng: random.Rng, plan: Assumptions) {
  expect plan_faults(plan) == []
  members = plan.transitions.states.flat_map(state => any_members(edit rng, plan, state))
  expect_as_modeled(plan, members)
}

test "a sound plan of any shape is accepted, and agrees with the model" (seed: u32) {
  var rng = random.new(seed)
  plan = any_short_shape(edit rng)
  expect_shape_as_modeled(edit rng, plan)
}

test "members with months agree with the model in a plan of any shape" (seed: u32) {
  var rng = random.new(seed)
  plan = any_short_shape(edit rng)
  members = plan.transitions.states.flat_map(state => any_members(edit rng, plan, state))
  expect_as_modeled(plan, with_months(edit rng, members))
}

test "members with months at any state's last age agree with the model" (seed: u32) {
  var rng = random.new(seed)
  plan = any_short_shape(edit rng)
  members = plan.transitions.states.flat_map(
    state => any_members(edit rng, plan, state)
      .map(member => Member { ..member, age: state.ages.last })
  )
  expect_as_modeled(plan, with_months(edit rng, members))
}

test "a plan for whole lifetimes is accepted, and agrees with the model" {
  set_time_limit(120s)
  var rng = random.new(each(0..24))
  lifetime = Ages { first: 0, last: 150 }
  plan = any_shape(edit rng, members: lifetime, spouses: lifetime, most: 0.05)
  expect_shape_as_modeled(edit rng, plan)
}
