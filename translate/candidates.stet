// Finds the values that might pass a constraint, if there are few enough to try.

part of reasoner

// A value to try, or a range that's too long to try one by one.
type Candidate = value(Value) | range(Range)

// The list has every value of this kind that passes `given`.
pub spec fn Reasoner.is_listed(self, kind: Kind, given: Constraint, values: [Value]) -> Bool {
  every context: Context, value: Value {
    if extends(context, @definitions) and value.kind() == kind and holds(context, given, value) {
      values.has(value)
    }
  }
}

// So do the candidates.
spec fn Reasoner.is_covered(self, kind: Kind, given: Constraint, candidates: [Candidate]) -> Bool {
  every context: Context, value: Value {
    if extends(context, @definitions) and value.kind() == kind and holds(context, given, value) {
      has_candidate(candidates, value)
    }
  }
}

spec fn has_candidate(candidates: [Candidate], value: Value) -> Bool {
  any candidate in candidates {
    match candidate {
      :value(only) => only == value
      :range(range) => range.has(value)
    }
  }
}

// allow(may-not-terminate): each call has a smaller constraint, or fewer hops left.
fn Reasoner.candidates(self, kind: Kind, given: Constraint, reach: Reach) -> List<Candidate>? {
  claim if result is some(found) { @is_covered(kind, given, found) }

  if kind == :null { return [:value(:null)] }
  if kind == :boolean { return [:value(:boolean(false)), :value(:boolean(true))] }

  match given {
    :rule(:values(values)) => values.filter_map(value => if value.kind() == kind {
      some(Candidate.value(value))
    } else {
      none
    })
    :rule(rule) if verdict_by_kind(rule, kind) == false => List<Candidate>()
    :all_of(parts) => {
      for part in parts {
        if @candidates(kind, part, reach) is some(found) { return found }
      }

      if kind == :integer { @integers_in_range(given, reach) } else { none }
    }
    :any_of(branches) | :one_of(branches) => {
      // Many short ranges add up to a long one, but whatever an enum lists may be tried.
      limit = @max_scanned + given.size()
      var found = List<Candidate>(), count: i128 = 0
      for at, branch in branches {
        invariant every earlier in 0..at { @is_covered(kind, branches[earlier], found) }

        more = try @candidates(kind, branch, reach)
        for each in more {
          count += if each is :range(range) { range.size() } else { 1 }
        }

        if count > limit { return none }
        found.append(more)
      }

      found
    }
    :reference(index) if reach.hops > 0 => @candidates(kind, @definitions[index], reach.after_hop())
    else => none
  }
}

fn Reasoner.integers_in_range(self, given: Constraint, reach: Reach) -> List<Candidate>? {
  claim if result is some(found) { @is_covered(:integer, given, found) }

  low = try @integer_limit(given, :lower, reach)
  high = try @integer_limit(given, :upper, reach)
  range = Range { low, high }
  if range.size() > @max_scanned { return none }
  if range.is_long() { return [:range(range)] }

  range.values().map(value => Candidate.value(value))
}

// Returns an inclusive limit on the integers that pass.
// allow(may-not-terminate): each call has a smaller constraint, or fewer hops left.
fn Reasoner.integer_limit(self, given: Constraint, side: Side, reach: Reach) -> Int? {
  claim if result is some(limit) {
    @entails_for(:integer, given, :rule(:bound(Bound { side, limit: :int(limit) })), true)
  }

  match given {
    :rule(:bound(bound)) if bound.side == side => {
      rounded = for_integers(bound)
      if rounded.limit is :int(limit) and not rounded.is_exclusive { limit } else { none }
    }
    :all_of(parts) => {
      var tightest: Int? = none
      for part in parts {
        limit = @integer_limit(part, side, reach) else continue
        known = tightest else limit
        tightest = if side == :lower { max(known, limit) } else { min(known, limit) }
      }

      tightest
    }
    :reference(index) if reach.hops > 0 =>
      @integer_limit(@definitions[index], side, reach.after_hop())
    else => none
  }
}

// Returns a range that covers the long ones whose integers may pass, if there are any.
pub fn Reasoner.long_range(self, given: Constraint) -> Range? {
  ranges = ranges_among(try @candidates(:integer, given, Reach {}))
  Range {
    low: try ranges.map(range => range.low).min(),
    high: try ranges.map(range => range.high).max(),
  }
}

fn ranges_among(candidates: [Candidate]) -> List<Range> {
  candidates.filter_map(candidate => if candidate is :range(range) { some(range) } else { none })
}
