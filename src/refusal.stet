// Why assumptions or a member can't be used.

pub table Reason  | words: Str {
  bad_ages        | "has ages that are impossible or in the wrong order"
  missing_age     | "has no entry"
  repeated_age    | "has more than one entry"
  negative        | "is negative"
  unknown_name    | "isn't declared"
  repeated_name   | "is declared more than once"
  same_state      | "leads back to the state that it leaves"
  over_one        | "has chances of leaving that add up to more than one"
  open_ended      | "still has people in it when it ends"
  bad_chance      | "has a chance of more than one"
  wrong_life      | "mixes up a member's life with a spouse's"
  bad_interest    | "has to be more than minus one"
  wrong_count     | "don't match the amounts that the assumptions declare"
  too_large       | "is too large to report in centimes"
  bad_instalments | "has to have from 1 to 12 instalments a year"
  bad_months      | "have to be from 0 to 11"
}

pub data Refusal {
  reason: Reason,
  // The part of the input that's at fault, such as `state "retired"`.
  subject: Text,
  // The age that it's at fault for, if there's a particular one.
  age: Int? = none,
}

pub Refusal is Shown {
  fn text(self) -> Text {
    problem = "{@subject} {@reason.words}"
    if @age is some(age) { "{problem} at age {age}" } else { problem }
  }
}
