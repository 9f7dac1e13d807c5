// The formats that apply to numbers as well as strings.

import ./constraint { Constraint, TextCheck }
import ./number
import ./rule { Bound, Rule, Type }

const integer_formats: Map<Text, List<Rule>> = Map.of_pairs([
  ("int8", whole_between("-128", "127")),
  ("int16", whole_between("-32768", "32767")),
  ("int32", whole_between("-2147483648", "2147483647")),
  ("int64", whole_between("-9223372036854775808", "9223372036854775807")),
  ("uint8", whole_between("0", "255")),
  ("uint16", whole_between("0", "65535")),
  ("uint32", whole_between("0", "4294967295")),
  ("uint64", whole_between("0", "18446744073709551615")),
])

// Returns what a check asks of a number, which is nothing unless it's an integer format. Each of
// these rules lets any other kind of value pass.
pub fn number_rules(check: TextCheck) -> [Rule] {
  if check is :format(name) and integer_formats.get(name) is some(rules) { rules } else { [] }
}

pub fn is_integer_format(constraint: Constraint) -> Bool {
  constraint is :text(check) and not number_rules(check).is_empty()
}

fn whole_between(first: Str, last: Str) -> List<Rule> {
  [
    :types(Type.all.filter(declared => declared != :number)),
    :bound(Bound { side: :lower, limit: number.parse(first) else panic("it's a number") }),
    :bound(Bound { side: :upper, limit: number.parse(last) else panic("it's a number") }),
  ]
}
