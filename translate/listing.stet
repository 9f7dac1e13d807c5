// Reasons about a constraint that few values pass, by trying each of them.

part of reasoner

// A value to try, or a range that's too long to try one by one.
type Candidate = value(Value) | range(Range)

// Returns a list that has every value that passes, or none if there may be more than `max_count`.
// It leaves out each value that's known to fail.
pub fn Reasoner.passing_values(self, given: Constraint, max_count: Int) -> List<Value>? {
  claim if result is some(values) {
    every kind: Kind { @is_listed(kind, given, values) }
  }

  var candidates = List<Candidate>()
  for at, kind in Kind.all {
    invariant every earlier in Kind.all[..at] { @is_covered(earlier, given, candidates) }

    candidates.append(try @candidates(kind, given, Reach {}))
  }

  tried = @values_among(candidates, given)
  if @is_long(given) {
    left = @unjudged(tried, given, false, Reach {})
    return if left.size > max_count { none } else { left }
  }

  var found = Set<Value>()
  for at, value in tried {
    invariant every context: Context {
      every earlier in tried[..at] {
        if extends(context, @definitions) and holds(context, given, earlier) { found.has(earlier) }
      }
    }

    if not @judges(value, given, false) { found.add(value) }
    if found.size > max_count { return none }
  }

  found.keys()
}

// Returns the candidates one by one, without the integers of a range that are known to fail.
fn Reasoner.values_among(self, candidates: [Candidate], given: Constraint) -> List<Value> {
  claim every kind: Kind {
    if @is_covered(kind, given, candidates) { @is_listed(kind, given, result) }
  }

  var values = List<Value>()
  for at, candidate in candidates {
    invariant every context: Context, value: Value {
      if extends(context, @definitions)
          and holds(context, given, value)
          and has_candidate(candidates[..at], value) {
        values.has(value)
      }
    }

    match candidate {
      :value(value) => values.push(value)
      :range(range) => values.append(@integers_in(range, given, Reach {}))
    }
  }

  values
}

// Returns a range that covers the long ones whose integers may pass, if there are any.
pub fn Reasoner.long_range(self, given: Constraint) -> Range? {
  ranges = ranges_among(try @candidates(:integer, given, Reach {}))
  Range {
    low: try ranges.map(range => range.low).min(),
    high: try ranges.map(range => range.high).max(),
  }
}

fn ranges_among(candidates: [Candidate]) -> List<Range> {
  candidates.filter_map(candidate => if candidate is :range(range) { some(range) } else { none })
}

fn Reasoner.settles_each(
  self,
  kind: Kind,
  given: Constraint,
  goal: Constraint,
  verdict: Bool,
  reach: Reach,
) -> Bool {
  claim if result { @entails_for(kind, given, goal, verdict) }

  candidates = @candidates(kind, given, reach) else return false
  for at, candidate in candidates {
    invariant every context: Context, value: Value {
      if extends(context, @definitions)
          and holds(context, given, value)
          and has_candidate(candidates[..at], value) {
        holds(context, goal, value) == verdict
      }
    }

    is_settled = match candidate {
      :value(value) => @judges(value, goal, verdict, reach) or @judges(value, given, false, reach)
      :range(range) => @settles_range(range, given, goal, verdict, reach)
    }

    if not is_settled { return false }
  }

  true
}

// Returns true only if the constraint gives this verdict on the value, whatever its patterns mean.
fn Reasoner.judges(
  self,
  value: Value,
  constraint: Constraint,
  verdict: Bool,
  reach: Reach = Reach {},
) -> Bool {
  claim if result {
    every context: Context {
      if extends(context, @definitions) { holds(context, constraint, value) == verdict }
    }
  }

  // Asking about one value is asking about an enum that has only that value.
  only: Constraint = :rule(:values([value]))
  @follows(value.kind(), only, constraint, verdict, reach)
}

// The list has every value of this kind that passes `given`.
pub spec fn Reasoner.is_listed(self, kind: Kind, given: Constraint, values: [Value]) -> Bool {
  every context: Context, value: Value {
    if extends(context, @definitions) and value.kind() == kind and holds(context, given, value) {
      values.has(value)
    }
  }
}

// So do the candidates.
spec fn Reasoner.is_covered(self, kind: Kind, given: Constraint, candidates: [Candidate]) -> Bool {
  every context: Context, value: Value {
    if extends(context, @definitions) and value.kind() == kind and holds(context, given, value) {
      has_candidate(candidates, value)
    }
  }
}

spec fn has_candidate(candidates: [Candidate], value: Value) -> Bool {
  any candidate in candidates {
    match candidate {
      :value(only) => only == value
      :range(range) => range.has(value)
    }
  }
}

// allow(may-not-terminate): each call has a smaller constraint, or fewer hops left.
fn Reasoner.candidates(self, kind: Kind, given: Constraint, reach: Reach) -> List<Candidate>? {
  claim if result is some(found) { @is_covered(kind, given, found) }

  if kind == :null { return [:value(:null)] }
  if kind == :boolean { return [:value(:boolean(false)), :value(:boolean(true))] }

  match given {
    :rule(:values(values)) => values.filter_map(value => if value.kind() == kind {
      some(Candidate.value(value))
    } else {
      none
    })
    :rule(rule) if verdict_by_kind(rule, kind) == false => List<Candidate>()
    :all_of(parts) => {
      for part in parts {
        if @candidates(kind, part, reach) is some(found) { return found }
      }

      if kind == :integer { @integers_in_range(given, reach) } else { none }
    }
    :any_of(branches) | :one_of(branches) => {
      // Many short ranges add up to a long one, but whatever an enum lists may be tried.
      limit = @max_scanned + given.size()
      var found = List<Candidate>(), count: i128 = 0
      for at, branch in branches {
        invariant every earlier in 0..at { @is_covered(kind, branches[earlier], found) }

        more = try @candidates(kind, branch, reach)
        for each in more {
          count += if each is :range(range) { range.size() } else { 1 }
        }

        if count > limit { return none }
        found.append(more)
      }

      found
    }
    :reference(index) if reach.hops > 0 => @candidates(kind, @definitions[index], reach.after_hop())
    else => none
  }
}

fn Reasoner.integers_in_range(self, given: Constraint, reach: Reach) -> List<Candidate>? {
  claim if result is some(found) { @is_covered(:integer, given, found) }

  low = try @integer_limit(given, :lower, reach)
  high = try @integer_limit(given, :upper, reach)
  range = Range { low, high }
  if range.size() > @max_scanned { return none }
  if range.size() > max_compared { return [:range(range)] }

  range.values().map(value => Candidate.value(value))
}

// Returns an inclusive limit on the integers that pass.
// allow(may-not-terminate): each call has a smaller constraint, or fewer hops left.
fn Reasoner.integer_limit(self, given: Constraint, side: Side, reach: Reach) -> Int? {
  claim if result is some(limit) {
    @entails_for(:integer, given, :rule(:bound(Bound { side, limit: :int(limit) })), true)
  }

  match given {
    :rule(:bound(bound)) if bound.side == side => {
      rounded = for_integers(bound)
      if rounded.limit is :int(limit) and not rounded.is_exclusive { limit } else { none }
    }
    :all_of(parts) => {
      var tightest: Int? = none
      for part in parts {
        limit = @integer_limit(part, side, reach) else continue
        known = tightest else limit
        tightest = if side == :lower { max(known, limit) } else { min(known, limit) }
      }

      tightest
    }
    :reference(index) if reach.hops > 0 =>
      @integer_limit(@definitions[index], side, reach.after_hop())
    else => none
  }
}
