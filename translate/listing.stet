// Reasons about a constraint that few values pass, by trying each of them.

part of reasoner

// Returns a list that has every value that passes, or none if there may be more than `max_count`.
// It leaves out each value that's known to fail.
pub fn Reasoner.passing_values(self, given: Constraint, max_count: Int) -> List<Value>? {
  claim if result is some(values) {
    every kind: Kind { @is_listed(kind, given, values) }
  }

  var tried = List<Value>()
  for at, kind in Kind.all {
    invariant every earlier in Kind.all[..at] { @is_listed(earlier, given, tried) }

    tried.append(try @candidates(kind, given, Reach {}))
  }

  if @is_long(given) {
    left = @unjudged(tried, given, false, Reach {})
    return if left.size > max_count { none } else { left }
  }

  var found = Set<Value>()
  for at, value in tried {
    invariant every context: Context {
      every earlier in tried[..at] {
        if extends(context, @definitions) and holds(context, given, earlier) { found.has(earlier) }
      }
    }

    if not @judges(value, given, false) { found.add(value) }
    if found.size > max_count { return none }
  }

  found.keys()
}

fn Reasoner.settles_each(
  self,
  kind: Kind,
  given: Constraint,
  goal: Constraint,
  verdict: Bool,
  reach: Reach,
) -> Bool {
  claim if result { @entails_for(kind, given, goal, verdict) }

  values = @candidates(kind, given, reach) else return false
  for at, value in values {
    invariant every context: Context {
      every earlier in values[..at] {
        if extends(context, @definitions) and holds(context, given, earlier) {
          holds(context, goal, earlier) == verdict
        }
      }
    }

    if not (@judges(value, goal, verdict, reach) or @judges(value, given, false, reach)) {
      return false
    }
  }

  true
}

// Returns true only if the constraint gives this verdict on the value, whatever its patterns mean.
fn Reasoner.judges(
  self,
  value: Value,
  constraint: Constraint,
  verdict: Bool,
  reach: Reach = Reach {},
) -> Bool {
  claim if result {
    every context: Context {
      if extends(context, @definitions) { holds(context, constraint, value) == verdict }
    }
  }

  // Asking about one value is asking about an enum that has only that value.
  only: Constraint = :rule(:values([value]))
  @follows(value.kind(), only, constraint, verdict, reach)
}

// The list has every value of this kind that passes `given`.
pub spec fn Reasoner.is_listed(self, kind: Kind, given: Constraint, values: [Value]) -> Bool {
  every context: Context, value: Value {
    if extends(context, @definitions) and value.kind() == kind and holds(context, given, value) {
      values.has(value)
    }
  }
}

// allow(may-not-terminate): each call has a smaller constraint, or fewer hops left.
fn Reasoner.candidates(self, kind: Kind, given: Constraint, reach: Reach) -> List<Value>? {
  claim if result is some(values) { @is_listed(kind, given, values) }

  if kind == :null { return [:null] }
  if kind == :boolean { return [:boolean(false), :boolean(true)] }

  match given {
    :rule(:values(values)) => values.filter(value => value.kind() == kind)
    :rule(rule) if verdict_by_kind(rule, kind) == false => List<Value>()
    :all_of(parts) => {
      for part in parts {
        if @candidates(kind, part, reach) is some(values) { return values }
      }

      if kind == :integer { @integers_in_range(given, reach) } else { none }
    }
    :any_of(branches) | :one_of(branches) => {
      // Many short ranges add up to a long one, but whatever is written out may be tried.
      limit = @max_scanned + given.size()
      var values = List<Value>()
      for at, branch in branches {
        invariant every earlier in 0..at { @is_listed(kind, branches[earlier], values) }

        values.append(try @candidates(kind, branch, reach))
        if values.size > limit { return none }
      }

      values
    }
    :reference(index) if reach.hops > 0 => @candidates(kind, @definitions[index], reach.after_hop())
    else => none
  }
}

fn Reasoner.integers_in_range(self, given: Constraint, reach: Reach) -> List<Value>? {
  claim if result is some(values) { @is_listed(:integer, given, values) }

  low = try @integer_limit(given, :lower, reach)
  high = try @integer_limit(given, :upper, reach)
  if i128(high) - low >= @max_scanned { return none }

  integers_between(low, high)
}

fn integers_between(low: Int, high: Int) -> List<Value> {
  claim every value: Value {
    if value is :number(:int(whole)) and low <= whole <= high { result.has(value) }
  }

  var values = List<Value>()
  for next in low..=high { values.push(:number(:int(next))) }

  values
}

// Returns an inclusive limit on the integers that pass.
// allow(may-not-terminate): each call has a smaller constraint, or fewer hops left.
fn Reasoner.integer_limit(self, given: Constraint, side: Side, reach: Reach) -> Int? {
  claim if result is some(limit) {
    @entails_for(:integer, given, :rule(:bound(Bound { side, limit: :int(limit) })), true)
  }

  match given {
    :rule(:bound(bound)) if bound.side == side => {
      rounded = for_integers(bound)
      if rounded.limit is :int(limit) and not rounded.is_exclusive { limit } else { none }
    }
    :all_of(parts) => {
      var tightest: Int? = none
      for part in parts {
        limit = @integer_limit(part, side, reach) else continue
        known = tightest else limit
        tightest = if side == :lower { max(known, limit) } else { min(known, limit) }
      }

      tightest
    }
    :reference(index) if reach.hops > 0 =>
      @integer_limit(@definitions[index], side, reach.after_hop())
    else => none
  }
}
