import json

fn number(source: Str) -> Number { parse(source) else panic("not a number") }

expect number("1.0") == :int(1) and number("10E-1") == :int(1) and number("-0.0") == :int(0)
expect number("-9223372036854775808.0") == :int(Int.min_value())
expect number("-0.5").floor() == -1 and number("2.5").floor() == 2
expect number("-9223372036854775808.5").floor() is none
expect number("1e30").is_whole() and not number("12345678901234567890.5").is_whole()
expect parse("1e99999999999") is none

test "a number is written in its usual form" {
  source = each("0", "-12", "0.01", "-2.5", "100000000000000000000", "1.5e300", "1e-300")
  expect number(source).json() == source
}

test "multiples are exact" {
  expect number("19.99").is_multiple_of(number("0.01"))
  expect not number("19.995").is_multiple_of(number("0.01"))
  expect number("-4.5").is_multiple_of(number("1.5"))
  expect number("1e999999999").is_multiple_of(number("8192"))
  expect not number("1e999999999").is_multiple_of(number("3"))
}

test "multiples agree with integer arithmetic" (hundredths: i16, step: u8) {
  if step == 0 { return }
  expected = Int(hundredths) % Int(step) == 0
  expect number("{hundredths}e-2").is_multiple_of(number("{step}e-2")) == expected
}

test "a step's least whole multiple agrees with its least common multiple with 1" (digits: u32) {
  step = number("{Int(digits) + 1}e{each(-70, -20, -3, -1, 0, 2)}")
  expect step.whole_step().map(whole => Number.int(whole)) == step.least_common_multiple(:int(1))
}

expect number("4611686018427387904e-62").whole_step() == 1

test "a least common multiple agrees with integer arithmetic" (a: (u8, u8), b: (u8, u8)) {
  one = (Int(a.0) + 1) * 10.pow(a.1 % 7)
  other = (Int(b.0) + 1) * 10.pow(b.1 % 7)
  power = each(-400, -3, 0, 15)
  expect number("{one}e{power}").least_common_multiple(number("{other}e{power}"))
    == number("{one / one.gcd(other) * other}e{power}")
}

test "a least common multiple may be far from a step, but has to be readable" {
  expect number("1.5e-2147483648").least_common_multiple(number("2e2147483647"))
    == number("6e2147483647")
  expect number("7e2147483647").least_common_multiple(number("3")) is none
}

test "order and equality agree with the JSON library" (a: (Int, i8), b: (Int, i8)) {
  left = "{a.0}e{a.1}"
  right = "{b.0}e{b.1}"
  order = json.Number.of(left)?.compare(json.Number.of(right) else panic("not a number"))
  expect number(left).is_below(number(right)) == (order == -1)
  expect (number(left) == number(right)) == (order == 0)
  expect number(number(left).json()) == number(left)
}

test "a number that's read can be written and read again" (digits: i16, margin: u8) {
  limit = each(Int(i32.max_value()) - margin % 8, Int(i32.min_value()) + margin % 8)
  read = parse(each("{digits}e{limit}", "0.00{Int(digits).abs()}e{limit}")) else return
  expect parse(read.json()) == read
}

expect parse("1e2147483647") is not none and parse("1e-2147483648") is not none
