// `{"not": true}` would mean the same, but needs a feature that the target may lack.
test "a constraint with an empty choice among its parts is written as false" {
  empty = each<Constraint>(:any_of([]), :one_of([]))
  expect write_part(:all_of([:rule(:unique_items), empty]), []) == "false"
}
