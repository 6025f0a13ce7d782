// What's allowed in a plan or a record that's read, because an earlier version could have saved it.
// Nothing says which version did, so every file gets the same allowance. New symbols and new calls
// are held to the current rules.
import ./labels { Label }

// An older plan may list a name with each kind of quote or hyphen. Its cards are printed already,
// so it's still used. Labels that clash in any other way are damage.
pub spec fn are_usable_labels(listed: [Label]) -> Bool {
  labels.are_distinct(listed, :of_older_plans)
}

pub fn allows_labels(listed: [Label]) -> Bool {
  claim result == are_usable_labels(listed)

  labels.refuse_clashes(listed, :of_older_plans) catch _ { return false }
  true
}

// An older record may have called a name with each kind of hyphen. Any other repeat is damage.
pub spec fn are_usable_calls(calls: [Text]) -> Bool {
  labels.are_different_calls(calls, :of_older_records, 0)
}

pub fn allows_calls(calls: [Text]) -> Bool {
  claim result == are_usable_calls(calls)

  labels.find_repeat(calls, :of_older_records) is none
}
