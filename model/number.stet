// JSON numbers, kept exactly. Rounding one could move a value across a schema's bound.

import big

// Each number has one form, so `==` compares values, and 1 equals 1.0.
pub type Number =
  | int(Int)
  | fraction(Int, Decimal)  // It lies strictly between this Int and the next.
  | huge(Decimal)           // It lies beyond the Ints.

// The number 0.digits × 10^exponent. The digits don't begin or end with 0.
pub data Decimal { is_negative: Bool, digits: Text, exponent: Int }

// Past this many zeros, a number is written with an exponent.
const max_written_zeros = 20

// Reads a number in JSON's syntax. Returns none if its exponent doesn't fit in 32 bits, either as
// it's given or as `json` would write it.
pub fn parse(source: Str) -> Number? {
  if source.to_int() is some(whole) { return :int(whole) }

  lower = source.lower_ascii()
  (mantissa, power) = lower.cut('e')
  shift = try i32.of(try (power else "0").to_int())
  (whole, fraction) = mantissa.trim_prefix("-").cut('.')
  written = whole + (fraction else "")
  leading_zeros = written.bytes.find_where(digit => digit != '0') else return :int(0)
  exponent = whole.size - leading_zeros + Int(shift)
  if i32.of(exponent - 1) is none { return none }

  Decimal {
    is_negative: source.starts_with("-"),
    digits: written.trim_chars("0"),
    exponent,
  }.number()
}

fn Decimal.number(take self) -> Number {
  // An Int has at most 19 digits.
  if @exponent > 19 { return :huge(self) }

  places = max(@exponent, 0)
  whole_digits = @digits.first_bytes(places).pad_end(places, '0')
  truncated = "{@sign()}0{whole_digits}".to_int() else return :huge(self)
  if @is_whole() { return :int(truncated) }

  floor = truncated.checked_sub(if @is_negative { 1 } else { 0 }) else return :huge(self)
  :fraction(floor, self)
}

// Puts the Ints on the even numbers, and any other number on the odd one between its neighbors.
fn Number.slot(self) -> i128 {
  match self {
    :int(whole) => 2 * i128(whole)
    :fraction(floor, _) => 2 * i128(floor) + 1
    :huge(decimal) => if decimal.is_negative { -(1 << 65) - 1 } else { (1 << 65) + 1 }
  }
}

pub fn Number.is_below(self, other: Number) -> Bool {
  match (self, other) {
    (:fraction(floor, a), :fraction(other_floor, b)) if floor == other_floor => a.is_below(b)
    (:huge(a), :huge(b)) => a.is_below(b)
    else => @slot() < other.slot()
  }
}

// The numbers are in one line, so that one bound can stand in for another.
pub proof fn is_total_order(a: Number, b: Number, c: Number) {
  claim not (a.is_below(b) and b.is_below(a))
  claim a.is_below(b) or b.is_below(a) or a == b
  claim if a.is_below(b) and b.is_below(c) { a.is_below(c) }
}

pub fn Number.is_whole(self) -> Bool {
  match self {
    :int(_) => true
    :fraction(_, _) => false
    :huge(decimal) => decimal.is_whole()
  }
}

// Returns the largest Int that isn't above this number, or none if the number is beyond the Ints.
pub fn Number.floor(self) -> Int? {
  match self {
    :int(floor) | :fraction(floor, _) => floor
    :huge(_) => none
  }
}

// Returns the least whole multiple of a step that's above zero, unless the step has too many
// digits. The step's other whole multiples are the multiples of that.
pub fn Number.whole_step(self) -> Int? {
  claim if result is some(step) { step > 0 }

  var step = match self {
    :int(whole) => whole
    :fraction(_, decimal) => try decimal.digits.to_int()
    :huge(_) => return none
  }

  // Each decimal place takes out a two and a five, and an Int has fewer than 64 of either.
  if self is :fraction(_, decimal) {
    for _ in 0..min(-decimal.last_place(), 64) { step /= step.gcd(10) }
  }

  if step > 0 { step } else { none }
}

pub fn Number.is_multiple_of(self, step: Number) -> Bool {
  if self is :int(whole) and step.whole_step() is some(divisor) { return whole % divisor == 0 }
  if self == :int(0) { return true }

  @decimal().is_multiple_of(step.decimal())
}

// Both have to be above zero. Returns none if `parse` would refuse the answer for its exponent.
pub fn Number.least_common_multiple(self, other: Number) -> Number? {
  one = @decimal()
  two = other.decimal()
  (coarse, fine) = if one.last_place() >= two.last_place() { (one, two) } else { (two, one) }

  // The answer is `coarse`, times the factors of `fine` that it lacks.
  step = natural(fine.digits)
  shared = coarse.in_units_of(fine).gcd(step)
  lacking = step.div_rem(shared) else panic("the steps aren't zero")
  digits = natural(coarse.digits).mul(lacking.quotient).decimal()
  exponent = coarse.last_place() + digits.size
  if i32.of(exponent - 1) is none { return none }

  Decimal { is_negative: false, digits: digits.trim_chars("0"), exponent }.number()
}

// Returns the number in JSON's syntax.
pub fn Number.json(self) -> Text {
  match self {
    :int(whole) => "{whole}"
    :fraction(_, decimal) | :huge(decimal) => decimal.sign() + decimal.unsigned_json()
  }
}

fn Number.decimal(self) -> Decimal {
  match self {
    :fraction(_, decimal) | :huge(decimal) => decimal
    :int(whole) => {
      written = "{i128(whole).abs()}"
      Decimal { is_negative: whole < 0, digits: written.trim_chars("0"), exponent: written.size }
    }
  }
}

fn Decimal.sign(self) -> Str {
  if @is_negative { "-" } else { "" }
}

fn Decimal.is_whole(self) -> Bool { @digits.size <= @exponent }

fn Decimal.is_below(self, other: Decimal) -> Bool {
  if @is_negative != other.is_negative { return @is_negative }

  if @is_negative { other.is_nearer_zero(self) } else { @is_nearer_zero(other) }
}

fn Decimal.is_nearer_zero(self, other: Decimal) -> Bool {
  if @exponent == other.exponent { @digits < other.digits } else { @exponent < other.exponent }
}

// The power of ten that the last digit stands for.
fn Decimal.last_place(self) -> Int { @exponent - @digits.size }

fn Decimal.is_multiple_of(self, step: Decimal) -> Bool {
  // No multiple has a digit to the right of the step's last one.
  if @last_place() < step.last_place() { return false }

  division = @in_units_of(step).div_rem(natural(step.digits)) else panic("the step isn't zero")
  division.remainder.is_zero()
}

// Counts in units of the step's last digit, as far as that affects which factors the two share.
fn Decimal.in_units_of(self, step: Decimal) -> big.Nat {
  zeros = Size(@last_place() - step.last_place())

  // Zeros only supply twos and fives, and the step has fewer than four of either for each digit.
  // So more zeros than that change nothing, and 1e999999999 needn't be written out.
  natural(@digits + "0".repeat(min(zeros, 4 * step.digits.size)))
}

fn natural(digits: Str) -> big.Nat {
  big.Nat.parse_decimal(digits, digits.size) else panic("a Decimal has only digits")
}

fn Decimal.unsigned_json(self) -> Text {
  if 0 < @exponent < @digits.size {
    "{@digits[..@exponent]}.{@digits[@exponent..]}"
  } else if 0 <= @last_place() <= max_written_zeros {
    @digits + "0".repeat(@last_place())
  } else if -max_written_zeros <= @exponent <= 0 {
    "0.{"0".repeat(-@exponent)}{@digits}"
  } else {
    point = if @digits.size > 1 { "." } else { "" }
    "{@digits[..1]}{point}{@digits[1..]}e{@exponent - 1}"
  }
}
