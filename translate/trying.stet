// Reasons about a constraint that few values pass, by trying its candidates. There are three ways:
// - A long range is scanned, as in scanning.stet, and never taken apart into its values.
// - Single values are tried by narrowing, as in narrowing.stet, if the constraints that judge them
//   list many values. That's what `lists_many` says.
// - Otherwise they're tried one by one. The other two ways end like that too, once a piece is
//   small.

part of reasoner

// Returns a list that has every value that passes, or none if there may be more than `max_count`.
// It leaves out each value that's known to fail.
pub fn Reasoner.passing_values(self, given: Constraint, max_count: Int) -> List<Value>? {
  claim if result is some(values) {
    every kind: Kind { @is_listed(kind, given, values) }
  }

  var candidates = List<Candidate>()
  for at, kind in Kind.all {
    invariant every earlier in Kind.all[..at] { @is_covered(earlier, given, candidates) }

    candidates.append(try @candidates(kind, given, Reach {}))
  }

  tried = @values_among(candidates, given)
  if @lists_many(given) {
    left = @unjudged(tried, given, false, Reach {})
    return if left.size > max_count { none } else { left }
  }

  var found = Set<Value>()
  for at, value in tried {
    invariant every context: Context {
      every earlier in tried[..at] {
        if extends(context, @definitions) and holds(context, given, earlier) { found.has(earlier) }
      }
    }

    if not @judges(value, given, false) { found.add(value) }
    if found.size > max_count { return none }
  }

  found.keys()
}

// Returns the candidates one by one, without the integers of a range that are known to fail.
fn Reasoner.values_among(self, candidates: [Candidate], given: Constraint) -> List<Value> {
  claim every kind: Kind {
    if @is_covered(kind, given, candidates) { @is_listed(kind, given, result) }
  }

  var values = List<Value>()
  for at, candidate in candidates {
    invariant every context: Context, value: Value {
      if extends(context, @definitions)
          and holds(context, given, value)
          and has_candidate(candidates[..at], value) {
        values.has(value)
      }
    }

    match candidate {
      :value(value) => values.push(value)
      :range(range) => values.append(@integers_in(range, given, Reach {}))
    }
  }

  values
}

fn Reasoner.settles_each(
  self,
  kind: Kind,
  given: Constraint,
  goal: Constraint,
  verdict: Bool,
  reach: Reach,
) -> Bool {
  claim if result { @entails_for(kind, given, goal, verdict) }

  candidates = @candidates(kind, given, reach) else return false
  for at, candidate in candidates {
    invariant every context: Context, value: Value {
      if extends(context, @definitions)
          and holds(context, given, value)
          and has_candidate(candidates[..at], value) {
        holds(context, goal, value) == verdict
      }
    }

    is_settled = match candidate {
      :value(value) => @judges(value, goal, verdict, reach) or @judges(value, given, false, reach)
      :range(range) => @settles_range(range, given, goal, verdict, reach)
    }

    if not is_settled { return false }
  }

  true
}

// Returns true only if the constraint gives this verdict on the value, whatever its patterns mean.
fn Reasoner.judges(
  self,
  value: Value,
  constraint: Constraint,
  verdict: Bool,
  reach: Reach = Reach {},
) -> Bool {
  claim if result {
    every context: Context {
      if extends(context, @definitions) { holds(context, constraint, value) == verdict }
    }
  }

  // Asking about one value is asking about an enum that has only that value.
  only: Constraint = :rule(:values([value]))
  @follows(value.kind(), only, constraint, verdict, reach)
}
