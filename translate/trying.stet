// Reasons about a constraint that few values pass, by trying its candidates. There are three ways:
// - A long range is scanned, as in scanning.stet. `Range.is_long` says which ones are.
// - Single values are tried by narrowing, as in narrowing.stet, if the constraints that judge them
//   list many values. `lists_many` says which ones do.
// - Otherwise they're tried one by one, by `judges`. The other two ways also end with that.

part of reasoner

// Returns a list that has every value that passes, or none if there may be more than `max_count`.
// It leaves out each value that's known to fail.
pub fn Reasoner.passing_values(self, given: Constraint, max_count: Int) -> List<Value>? {
  claim if result is some(values) {
    every kind: Kind { @is_listed(kind, given, values) }
  }

  var candidates = List<Candidate>()
  for at, kind in Kind.all {
    invariant every earlier in Kind.all[..at] { @is_covered(earlier, given, candidates) }

    candidates.append(try @candidates(kind, given, Reach {}))
  }

  tried = @values_among(candidates, given)
  if @lists_many(given) {
    left = @unjudged_by_narrowing(tried, given, false, Reach {})
    return if left.size > max_count { none } else { left }
  }

  // There may be millions, so they're moved into the set and out again, and not copied.
  var found = Set<Value>()
  spec all = tried
  for at, value in take tried {
    invariant every context: Context {
      every earlier in all[..at] {
        if extends(context, @definitions) and holds(context, given, earlier) { found.has(earlier) }
      }
    }

    if not @judges(value, given, false) { found.put(value) }
    if found.size > max_count { return none }
  }

  found.into_list()
}

// Returns the candidates one by one, without the integers of a range that are known to fail.
fn Reasoner.values_among(self, candidates: [Candidate], given: Constraint) -> List<Value> {
  claim every kind: Kind {
    if @is_covered(kind, given, candidates) { @is_listed(kind, given, result) }
  }

  var values = List<Value>()
  for at, candidate in candidates {
    invariant every context: Context, value: Value {
      if extends(context, @definitions)
          and holds(context, given, value)
          and has_candidate(candidates[..at], value) {
        values.has(value)
      }
    }

    match candidate {
      :value(value) => values.push(value)
      :range(range) => values.append(@integers_in(range, given, Reach {}))
    }
  }

  values
}

// Returns true only if each candidate gets this verdict from `goal`, or fails `given`.
fn Reasoner.settles_candidates(
  self,
  kind: Kind,
  given: Constraint,
  goal: Constraint,
  verdict: Bool,
  reach: Reach,
  by_narrowing: Bool,
) -> Bool {
  claim if result { @entails_for(kind, given, goal, verdict) }

  candidates = @candidates(kind, given, reach) else return false
  var put_off = List<Value>()
  for at, candidate in candidates {
    invariant every context: Context, value: Value {
      if extends(context, @definitions)
          and holds(context, given, value)
          and has_candidate(candidates[..at], value) {
        put_off.has(value) or holds(context, goal, value) == verdict
      }
    }

    match candidate {
      :range(range) => if not @settles_range(range, given, goal, verdict, reach) { return false }
      :value(value) if by_narrowing => put_off.push(value)
      :value(value) => if not (@judges(value, goal, verdict, reach)
          or @judges(value, given, false, reach)) {
        return false
      }
    }
  }

  put_off.is_empty() or @settles_by_narrowing(put_off, given, goal, verdict, reach)
}

// Each value is in `left`, or gets this verdict from the constraint.
spec fn Reasoner.accounts_for(
  self,
  values: [Value],
  left: [Value],
  constraint: Constraint,
  verdict: Bool,
) -> Bool {
  every context: Context, value: Value {
    if extends(context, @definitions) and values.has(value) and not left.has(value) {
      holds(context, constraint, value) == verdict
    }
  }
}

// Tries the values one by one, and returns those that `judges` doesn't give this verdict, in order.
fn Reasoner.unjudged(
  self,
  values: [Value],
  constraint: Constraint,
  verdict: Bool,
  reach: Reach,
) -> List<Value> {
  claim @accounts_for(values, result, constraint, verdict)

  values.filter(value => not @judges(value, constraint, verdict, reach))
}

// Returns true only if the constraint gives this verdict on the value, whatever its patterns mean.
fn Reasoner.judges(
  self,
  value: Value,
  constraint: Constraint,
  verdict: Bool,
  reach: Reach = Reach {},
) -> Bool {
  claim if result {
    every context: Context {
      if extends(context, @definitions) { holds(context, constraint, value) == verdict }
    }
  }

  // Asking about one value is asking about an enum that has only that value.
  only: Constraint = :rule(:values([value]))
  @follows(value.kind(), only, constraint, verdict, reach)
}
