// The names that actuaries give to the parts of their assumptions.

import ./refusal { Refusal }

// Words a named thing for a refusal, as in `state "retired"`.
pub fn label(kind: Str, name: Str) -> Text { "{kind} \"{name}\"" }

pub fn unknown(kind: Str, name: Str) -> Refusal {
  Refusal { reason: :unknown_name, subject: label(kind, name) }
}

pub spec fn are_distinct(names: [Text]) -> Bool {
  every later in 0..names.size {
    every earlier in 0..later { names[earlier] != names[later] }
  }
}

pub fn check_distinct(names: [Text], kind: Str) fails Refusal {
  claim succeeds or fails Refusal { reason: :repeated_name, .. }
  claim succeeds == are_distinct(names)

  for at, name in names {
    if names[..at].has(name) {
      fail Refusal { reason: :repeated_name, subject: label(kind, name) }
    }
  }
}
