// The integer formats, which apply to numbers as well as strings. This is what they mean.
// format_ranges.stet adds their ranges to a schema, and translate/integer_formats.stet drops what a
// target turns out not to need.

import ./constraint { Constraint, TextCheck }
import ./number
import ./rule { Bound, Rule, Type, satisfies }
import ./value { Value }

const int8 = whole_between("-128", "127")
const int16 = whole_between("-32768", "32767")
const int32 = whole_between("-2147483648", "2147483647")
const int64 = whole_between("-9223372036854775808", "9223372036854775807")
const uint8 = whole_between("0", "255")
const uint16 = whole_between("0", "65535")
const uint32 = whole_between("0", "4294967295")
const uint64 = whole_between("0", "18446744073709551615")

// Returns what a check asks of a number, which is nothing unless it's an integer format. Each of
// these rules lets any other kind of value pass.
pub fn number_rules(check: TextCheck) -> [Rule] {
  claim every rule in result {
    every value: Value { value is :number(_) or satisfies(value, rule) }
  }

  :format(name) = check else return []
  match name {
    "int8" => int8
    "int16" => int16
    "int32" => int32
    "int64" => int64
    "uint8" => uint8
    "uint16" => uint16
    "uint32" => uint32
    "uint64" => uint64
    else => []
  }
}

pub fn is_integer_format(constraint: Constraint) -> Bool {
  constraint is :text(check) and not number_rules(check).is_empty()
}

fn whole_between(first: Str, last: Str) -> List<Rule> {
  [
    :types(Type.all.filter(declared => declared != :number)),
    :bound(Bound { side: :lower, limit: number.parse(first) else panic("it's a number") }),
    :bound(Bound { side: :upper, limit: number.parse(last) else panic("it's a number") }),
  ]
}
