// Judges many values by a constraint that lists many. Trying each against the whole list would take
// the square of the time, so they're halved, and each half gets just the entries that are about it.

part of reasoner

// A constraint that lists this many values is quick enough to judge by as it is.
const max_unnarrowed = 32

// Halving stops at this many values, since narrowing again would cost more than it saves.
const max_batch = 32

fn Reasoner.lists_many(self, constraint: Constraint) -> Bool {
  listed_count(constraint, @definitions) > max_unnarrowed
}

// Counts the values in the enums that `narrowed` shortens, once references are inlined a level.
// allow(may-not-terminate): it walks a tree, and follows no reference in a definition.
fn listed_count(constraint: Constraint, definitions: [Constraint]) -> Int {
  match constraint {
    :rule(:values(values)) => values.size
    :all_of(parts) | :any_of(parts) | :one_of(parts) =>
      parts.sum(part => listed_count(part, definitions))
    :reference(index) if index < definitions.size => listed_count(definitions[index], [])
    else => 0
  }
}

// Returns true only if each of the values gets this verdict from `goal`, or fails `given`.
fn Reasoner.settles_by_narrowing(
  self,
  values: [Value],
  given: Constraint,
  goal: Constraint,
  verdict: Bool,
  reach: Reach,
) -> Bool {
  claim if result {
    every context: Context, value: Value {
      if extends(context, @definitions) and values.has(value) and holds(context, given, value) {
        holds(context, goal, value) == verdict
      }
    }
  }

  doubtful = @unjudged_by_narrowing(values, goal, verdict, reach)

  // `settles_for` takes a choice a branch at a time, so it doesn't see that a oneOf rejects what
  // two branches list. Nor may this, or the answer would depend on the choice's length.
  if given is :any_of(_) | :one_of(_) { return doubtful.is_empty() }

  @unjudged_by_narrowing(doubtful, given, false, reach).is_empty()
}

// A quicker way to what `unjudged` would find.
fn Reasoner.unjudged_by_narrowing(
  self,
  values: [Value],
  constraint: Constraint,
  verdict: Bool,
  reach: Reach,
) -> List<Value> {
  claim @accounts_for(values, result, constraint, verdict)

  if values.is_empty() { return [] }

  distinct = Set.of(values).keys()
  if reach.hops == 0 {
    return @unjudged_by_halves(distinct, constraint, verdict, reach)
  }

  @unjudged_by_halves(distinct, inlined(@definitions, constraint), verdict, reach.after_hop())
}

// allow(may-not-terminate): each call has half of the values.
fn Reasoner.unjudged_by_halves(
  self,
  values: [Value],
  whole: Constraint,
  verdict: Bool,
  reach: Reach,
) -> List<Value> {
  claim @accounts_for(values, result, whole, verdict)

  constraint = narrowed(whole, Set.of(values))
  if values.size <= max_batch { return @unjudged(values, constraint, verdict, reach) }

  half = values.size / 2
  @unjudged_by_halves(values[..half], constraint, verdict, reach)
    + @unjudged_by_halves(values[half..], constraint, verdict, reach)
}

// Leaves the other values out of each enum, and then the branches that nothing can pass.
// allow(may-not-terminate): it walks a tree.
fn narrowed(whole: Constraint, wanted: Set<Value>) -> Constraint {
  claim every context: Context, value: Value {
    if wanted.has(value) {
      holds(context, result, value) == holds(context, whole, value)
    }
  }

  match whole {
    :rule(:values(values)) => {
      kept = values.filter(value => wanted.has(value))
      if kept.is_empty() { nothing() } else { :rule(:values(kept)) }
    }
    :all_of(parts) => all_of(each_narrowed(parts, wanted))
    :any_of(parts) => any_of(each_narrowed(parts, wanted))
    :one_of(parts) => one_of(each_narrowed(parts, wanted))
    else => whole
  }
}

fn each_narrowed(parts: [Constraint], wanted: Set<Value>) -> List<Constraint> {
  claim result.size == parts.size
  claim every context: Context, value: Value {
    if wanted.has(value) {
      every at in 0..parts.size {
        holds(context, result[at], value) == holds(context, parts[at], value)
      }
    }
  }

  parts.map(part => narrowed(part, wanted))
}
