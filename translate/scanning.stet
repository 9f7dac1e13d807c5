// Judges a long range of integers without going through it. The range is halved until no bound or
// listed value is inside a piece. The verdicts on that piece then repeat with its steps.

part of reasoner

// A range of this many integers is quicker to try one by one than to scan.
const max_short_range = 32

// The integers from `low` to `high`, which are both included.
pub data Range { low: Int, high: Int }

spec fn Range.has(self, value: Value) -> Bool {
  value is :number(:int(whole)) and @low <= whole <= @high
}

fn Range.size(self) -> i128 { i128(@high) - @low + 1 }

fn Range.is_long(self) -> Bool { @size() > max_short_range }

fn Range.first(self, count: i128) -> Range { Range { low: @low, high: Int(@low + count - 1) } }

fn Range.halves(self) -> (Range, Range) {
  first = @first(@size() / 2)
  (first, Range { low: first.high + 1, high: @high })
}

fn Range.values(self) -> List<Value> {
  claim every value: Value {
    if @has(value) { result.has(value) }
  }

  var values = List<Value>()
  for next in @low..=@high { values.push(:number(:int(next))) }

  values
}

// The list has every integer in the range that passes.
spec fn Reasoner.has_passing(self, range: Range, whole: Constraint, values: [Value]) -> Bool {
  every context: Context, value: Value {
    if extends(context, @definitions) and range.has(value) and holds(context, whole, value) {
      values.has(value)
    }
  }
}

// Returns true only if every integer in the range that passes `given` gets this verdict from
// `goal`.
fn Reasoner.settles_range(
  self,
  range: Range,
  given: Constraint,
  goal: Constraint,
  verdict: Bool,
  reach: Reach,
) -> Bool {
  claim if result {
    every context: Context, value: Value {
      if extends(context, @definitions) and range.has(value) and holds(context, given, value) {
        holds(context, goal, value) == verdict
      }
    }
  }

  asked = @restricted(goal, range, reach)
  doubt = all_of([@restricted(given, range, reach), if verdict { negation(asked) } else { asked }])
  @count_in(range, doubt, 0, reach.without_hops()) == 0
}

// Returns the integers in the range that aren't known to fail, in order.
// allow(may-not-terminate): each call has half of the range.
fn Reasoner.integers_in(self, range: Range, whole: Constraint, reach: Reach) -> List<Value> {
  claim @has_passing(range, whole, result)

  constraint = @restricted(whole, range, reach)
  inner = reach.without_hops()
  if constraint.is_anything() { return range.values() }
  if not range.is_long() { return @unjudged(range.values(), constraint, false, inner) }
  if @count_in(range, constraint, 0, inner) == 0 { return [] }

  (first, second) = range.halves()
  @integers_in(first, constraint, inner) + @integers_in(second, constraint, inner)
}

// Counts those same integers, or returns none if there are more than `limit`.
// allow(may-not-terminate): each call has at most half of the range, rounded up.
pub fn Reasoner.count_in(
  self,
  range: Range,
  whole: Constraint,
  limit: i128,
  reach: Reach = Reach {},
) -> i128? {
  claim if result is some(count) { count >= 0 and (count > 0 or @has_passing(range, whole, [])) }

  constraint = @restricted(whole, range, reach)
  if constraint.is_nothing() { return 0 }

  inner = reach.without_hops()
  count: i128 = if not range.is_long() {
    @unjudged(range.values(), constraint, false, inner).size
  } else if period_of(constraint) is some(period) and 2 * i128(period) <= range.size() {
    repeats = range.size() / period
    each = try @count_in(range.first(period), constraint, limit / repeats, inner)
    if each == 0 {
      proof first_period_decides(self, range, constraint, period)
      return 0
    }

    extra = range.size() % period
    each * repeats
      + if extra > 0 { try @count_in(range.first(extra), constraint, limit, inner) } else { 0 }
  } else {
    (first, second) = range.halves()
    earlier = try @count_in(first, constraint, limit, inner)
    earlier + try @count_in(second, constraint, limit - earlier, inner)
  }

  if count > limit { none } else { count }
}

spec fn Reasoner.agree_in(self, range: Range, one: Constraint, other: Constraint) -> Bool {
  every context: Context, value: Value {
    if extends(context, @definitions) and range.has(value) {
      holds(context, one, value) == holds(context, other, value)
    }
  }
}

// Leaves out what gives one verdict on the whole range, and inlines the references.
// allow(may-not-terminate): each call has a smaller constraint, or fewer hops left.
fn Reasoner.restricted(self, whole: Constraint, range: Range, reach: Reach) -> Constraint {
  claim @agree_in(range, result, whole)

  match whole {
    :rule(:values(values)) => {
      kept = values.filter(value => value is :number(:int(at)) and range.low <= at <= range.high)
      if kept.is_empty() { nothing() } else { :rule(:values(kept)) }
    }
    :rule(:multiple_of_all(steps, _)) =>
      all_of(@each_restricted(steps.map(step => Constraint.rule(:multiple_of(step))), range, reach))
    :rule(rule) => match verdict_in(rule, range) {
      some(true) => anything()
      some(false) => nothing()
      none => whole
    }
    :text(check) if number_rules(check).all(rule => verdict_in(rule, range) == true) => anything()
    :inside(_, _) => anything()
    :all_of(parts) => all_of(@each_restricted(parts, range, reach))
    :any_of(parts) => any_of(@each_restricted(parts, range, reach))
    :one_of(parts) => one_of(@each_restricted(parts, range, reach))
    :negation(inner) => negation(@restricted(inner, range, reach))
    :conditional(test, yes, no) => :conditional(
      @restricted(test, range, reach),
      @restricted(yes, range, reach),
      @restricted(no, range, reach),
    )
    :reference(index) if reach.hops > 0 =>
      @restricted(@definitions[index], range, reach.after_hop())
    :text(_) | :reference(_) => whole
  }
}

fn Reasoner.each_restricted(
  self,
  parts: [Constraint],
  range: Range,
  reach: Reach,
) -> List<Constraint> {
  claim result.size == parts.size
  claim every at in 0..parts.size { @agree_in(range, result[at], parts[at]) }

  parts.map(part => @restricted(part, range, reach))
}

// Returns the verdict that a rule gives on all of the range, if it's seen to give just one.
fn verdict_in(rule: Rule, range: Range) -> Bool? {
  claim if result is some(verdict) {
    every value: Value {
      if range.has(value) { satisfies(value, rule) == verdict }
    }
  }

  match rule {
    :bound(_) => {
      first = rule.accepts(:number(:int(range.low)))
      if first == rule.accepts(:number(:int(range.high))) { first } else { none }
    }
    :multiple_of(step) => {
      divisor = try divisor_for(step)
      if range.high.floor_mod(divisor) >= range.size() { false } else { none }
    }
    else => verdict_by_kind(rule, :integer)
  }
}

// Returns a period of a constraint that has nothing but steps in it.
fn period_of(whole: Constraint) -> Int? {
  claim if result is some(period) { period > 0 and has_period(whole, period) }

  var period = 1
  divisors = try divisors_in(whole)
  for at, divisor in divisors {
    invariant period > 0 and every done in divisors[..at] { period % done == 0 }

    period = try period.checked_mul(divisor / divisor.gcd(period))
  }

  prove every one: Int, other: Int {
    if (one - other) % period == 0 { are_in_step(one, other, divisors) }
  } by {
    prove every divisor in divisors { (one % divisor == 0) == (other % divisor == 0) }
  }

  period
}

// Two Ints get the same verdict if they differ by a multiple of the period.
spec fn has_period(whole: Constraint, period: Int) -> Bool {
  period > 0 and every context: Context, one: Int, other: Int {
    if (one - other) % period == 0 {
      holds(context, whole, :number(:int(one))) == holds(context, whole, :number(:int(other)))
    }
  }
}

// If no integer in the first period passes, then none in the range does.
proof fn first_period_decides(reasoner: Reasoner, range: Range, whole: Constraint, period: Int) {
  require has_period(whole, period) and range.low + period <= range.high
  require reasoner.has_passing(Range { low: range.low, high: range.low + period - 1 }, whole, [])
  claim reasoner.has_passing(range, whole, [])

  prove every context: Context, whole_number: Int {
    if extends(context, reasoner.definitions) and range.low <= whole_number <= range.high {
      not holds(context, whole, :number(:int(whole_number)))
    }
  } by {
    early = range.low + (whole_number - range.low) % period
    prove not holds(context, whole, :number(:int(early)))
  }
}

spec fn are_in_step(one: Int, other: Int, divisors: [Int]) -> Bool {
  every divisor in divisors {
    divisor > 0 and (one % divisor == 0) == (other % divisor == 0)
  }
}

// Returns the Ints whose multiples decide an Int's verdict, if nothing else has a say.
// allow(may-not-terminate): it walks a tree.
fn divisors_in(whole: Constraint) -> List<Int>? {
  claim if result is some(divisors) {
    (every divisor in divisors { divisor > 0 }) and every context: Context, one: Int, other: Int {
      if are_in_step(one, other, divisors) {
        holds(context, whole, :number(:int(one))) == holds(context, whole, :number(:int(other)))
      }
    }
  }

  match whole {
    :rule(:multiple_of(step)) => [try divisor_for(step)]
    :rule(_) | :text(_) | :inside(_, _) | :reference(_) => none
    :negation(inner) => divisors_in(inner)
    :conditional(test, yes, no) =>
      try divisors_in(test) + try divisors_in(yes) + try divisors_in(no)
    :all_of(parts) | :any_of(parts) | :one_of(parts) => {
      var found = List<Int>()
      for at, part in parts {
        invariant every context: Context, one: Int, other: Int {
          if are_in_step(one, other, found) {
            every done in parts[..at] {
              holds(context, done, :number(:int(one))) == holds(context, done, :number(:int(other)))
            }
          }
        }

        found.append(try divisors_in(part))
      }

      found
    }
  }
}
