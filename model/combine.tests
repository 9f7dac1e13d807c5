fn reference(index: Size) -> Constraint { :reference(index) }

expect all_of([anything(), reference(0)]) == reference(0)
expect all_of([reference(0), nothing()]) == nothing()
expect any_of([reference(0), anything()]) == anything()
expect negation(negation(reference(0))) == reference(0)
expect inside(:property("a"), anything()) == anything()

test "nested alternatives become one list" {
  nested = any_of([reference(0), any_of([reference(1), reference(2)])])
  expect nested == :any_of([reference(0), reference(1), reference(2)])
}
