import ./number
import ./rule { Side }

fn bound(side: Side, limit: Str, is_exclusive: Bool = false) -> Bound {
  Bound { side, limit: number.parse(limit) else panic("not a number"), is_exclusive }
}

expect for_integers(bound(:lower, "3", true)) == bound(:lower, "4")
expect for_integers(bound(:lower, "-2.5")) == bound(:lower, "-2")
expect for_integers(bound(:upper, "-2.5", true)) == bound(:upper, "-3")
expect for_integers(bound(:lower, "{Int.max_value()}", true)).is_exclusive

expect verdict_by_kind(:required("a"), :string) == true
expect verdict_by_kind(:types([:integer]), :fraction) == false
expect verdict_by_kind(:values([:null]), :null) is none

test "more than 3 means at least 4, but only for an integer" {
  above: Rule = :bound(bound(:lower, "3", true))
  least: Rule = :bound(bound(:lower, "4"))
  expect settles(:integer, above, least, true) and not settles(:fraction, above, least, true)
}

expect settles(:fraction, :bound(bound(:upper, "0.25")), :bound(bound(:lower, "0.5")), false)
expect settles(:string, :at_most(:characters, 2), :at_least(:characters, 3), false)
expect settles(:string, :values([:string("a")]), :values([:string("b")]), false)
