// Decides whether one constraint follows from another. It may miss that one does, but it never
// says so wrongly, so other modules can guess freely and have their guesses checked here.

part candidates, narrowing, scanning, trying

import ../model/combine { all_of, any_of, negation, one_of }
import ../model/constraint { Constraint, anything, nothing }
import ../model/format { number_rules }
import ../model/meaning { Context, extends, holds }
import ../model/rule { Bound, Rule, Side, divisor_for, satisfies }
import ../model/rule_logic { for_integers, verdict_by_kind }
import ../model/value { Kind, Value }
import ./rewrite { inlined }

pub const max_hops = 4

// A part that has at most this many constraints is quick to ask about.
const max_small = 32

// How much further a question may go before it's given up.
data Reach {
  // Following references without end would be slow, or on a recursive schema endless.
  hops: Int = max_hops,

  // The branches of a oneOf and the test of an `if` are asked about twice, so each of these that's
  // inside another doubles the time.
  forks: Int = 5,
}

fn Reach.after_hop(self) -> Reach { Reach { ..self, hops: @hops - 1 } }

fn Reach.after_fork(self) -> Reach { Reach { ..self, forks: @forks - 1 } }

fn Reach.without_hops(self) -> Reach { Reach { ..self, hops: 0 } }

// A range of up to `max_scanned` integers may be searched for those that pass.
pub data Reasoner { definitions: [Constraint], max_scanned: Int }

// Every value that passes `given` gets this verdict from `goal`.
pub spec fn Reasoner.entails(self, given: Constraint, goal: Constraint, verdict: Bool) -> Bool {
  every context: Context, value: Value {
    if extends(context, @definitions) and holds(context, given, value) {
      holds(context, goal, value) == verdict
    }
  }
}

// The same, for the values of one kind.
pub spec fn Reasoner.entails_for(
  self,
  kind: Kind,
  given: Constraint,
  goal: Constraint,
  verdict: Bool,
) -> Bool {
  every context: Context, value: Value {
    if extends(context, @definitions) and value.kind() == kind and holds(context, given, value) {
      holds(context, goal, value) == verdict
    }
  }
}

pub fn Reasoner.implies(self, given: Constraint, goal: Constraint) -> Bool {
  claim if result { @entails(given, goal, true) }

  @settles(given, goal, true, Reach {})
}

// Returns true only if no value passes both.
pub fn Reasoner.excludes(self, given: Constraint, goal: Constraint) -> Bool {
  claim if result { @entails(given, goal, false) }

  @settles(given, goal, false, Reach {})
}

// Returns true only if no value of this kind passes.
pub fn Reasoner.rules_out(self, given: Constraint, kind: Kind) -> Bool {
  claim if result { @entails_for(kind, given, nothing(), true) }

  @settles_for(kind, given, nothing(), true, Reach {})
}

// Taking one kind at a time turns every `type` into a plain true or false.
// allow(may-not-terminate): each call has smaller constraints, or fewer hops left.
fn Reasoner.settles(
  self,
  given: Constraint,
  goal: Constraint,
  verdict: Bool,
  reach: Reach,
) -> Bool {
  claim if result { @entails(given, goal, verdict) }

  Kind.all.all(kind => @settles_for(kind, given, goal, verdict, reach))
}

fn Reasoner.settles_for(
  self,
  kind: Kind,
  given: Constraint,
  goal: Constraint,
  verdict: Bool,
  reach: Reach,
) -> Bool {
  claim if result { @entails_for(kind, given, goal, verdict) }

  if verdict and given == goal { return true }

  // If both list many values, going through them piece by piece would take the square of the time.
  both_list_many = given is not :reference(_) and @lists_many(given) and @lists_many(goal)
  if both_list_many and @settles_candidates(kind, given, goal, verdict, reach, by_narrowing: true) {
    return true
  }

  match given {
    :any_of(branches) | :one_of(branches) =>
      branches.all(branch => @settles_branch(kind, branch, goal, verdict, reach))
    :reference(index) if reach.hops > 0 =>
      @settles_for(kind, @definitions[index], goal, verdict, reach.after_hop())
    else => @follows(kind, given, goal, verdict, reach)
      or (not both_list_many
        and @settles_candidates(kind, given, goal, verdict, reach, by_narrowing: false))
  }
}

// A branch for another kind is passed over first, without going through all of a large goal.
fn Reasoner.settles_branch(
  self,
  kind: Kind,
  branch: Constraint,
  goal: Constraint,
  verdict: Bool,
  reach: Reach,
) -> Bool {
  claim if result { @entails_for(kind, branch, goal, verdict) }

  @states(kind, branch, nothing(), true, reach) or @settles_for(kind, branch, goal, verdict, reach)
}

// Takes the goal apart, and looks for its pieces in what's given.
fn Reasoner.derives(
  self,
  kind: Kind,
  given: Constraint,
  goal: Constraint,
  verdict: Bool,
  reach: Reach,
) -> Bool {
  claim if result { @entails_for(kind, given, goal, verdict) }

  match goal {
    :rule(rule) => verdict_by_kind(rule, kind) == verdict
    :text(check) => verdict
      and kind != :string
      and number_rules(check).all(rule => @follows(kind, given, :rule(rule), true, reach))
    :inside(place, _) if verdict => kind != place.kind()
    :inside(:property(name), inner) => kind == :object
      and @states(kind, given, :rule(:required(name)), true, reach)
      and @states(kind, given, :inside(:property(name), :negation(inner)), true, reach)
    :inside(_, _) => false
    :all_of(parts) => @derives_all(kind, given, parts, verdict, reach)
    :any_of(parts) if verdict => parts.any(part => @follows(kind, given, part, true, reach))
    :any_of(parts) => parts.all(part => @follows(kind, given, part, false, reach))
    :one_of(_) | :conditional(_, _, _) if reach.forks == 0 => false
    :one_of(parts) if verdict => @selects_one(kind, given, parts, reach.after_fork())
    :one_of(parts) => parts.all(part => @follows(kind, given, part, false, reach.after_fork()))
      or @selects_two(kind, given, parts, reach.after_fork())
    :negation(inner) => @follows(kind, given, inner, not verdict, reach)
    :conditional(test, yes, no) => (@follows(kind, given, yes, verdict, reach)
        or @follows(kind, given, test, false, reach.after_fork()))
      and (@follows(kind, given, no, verdict, reach)
        or @follows(kind, given, test, true, reach.after_fork()))
    :reference(index) =>
      reach.hops > 0 and @follows(kind, given, @definitions[index], verdict, reach.after_hop())
  }
}

// The small parts go first. A tag then tells two objects apart wherever it stands, before anything
// is asked about a property that leads back to the whole choice.
fn Reasoner.derives_all(
  self,
  kind: Kind,
  given: Constraint,
  parts: List<Constraint>,
  verdict: Bool,
  reach: Reach,
) -> Bool {
  claim if result { @entails_for(kind, given, :all_of(parts), verdict) }

  var large = List<read Constraint>()
  for at, part in parts {
    invariant every each in large { parts.has(each) }
    invariant every done in parts[..at] {
      large.has(done) or not verdict or @entails_for(kind, given, done, true)
    }

    if @size_up_to(part, max_small) > max_small {
      large.push(part)
    } else if @follows(kind, given, part, verdict, reach) != verdict {
      return not verdict
    }
  }

  if verdict {
    large.all(part => @follows(kind, given, part, true, reach))
  } else {
    large.any(part => @follows(kind, given, part, false, reach))
  }
}

// Counts the constraints in this one and in its definitions, but stops once that's over the limit.
// allow(may-not-terminate): each call has a lower limit.
fn Reasoner.size_up_to(self, whole: Constraint, limit: Int) -> Int {
  if limit <= 0 { return 1 }

  match whole {
    :rule(_) | :text(_) => 1
    :inside(_, inner) | :negation(inner) => 1 + @size_up_to(inner, limit - 1)
    :reference(index) => 1 + @size_up_to(@definitions[index], limit - 1)
    :all_of(parts) | :any_of(parts) | :one_of(parts) => {
      var size = 1
      for part in parts {
        if size > limit { break }
        size += @size_up_to(part, limit - size)
      }

      size
    }
    :conditional(test, yes, no) => {
      var size = 1 + @size_up_to(test, limit - 1)
      size += @size_up_to(yes, limit - size)
      size + @size_up_to(no, limit - size)
    }
  }
}

fn Reasoner.selects_one(
  self,
  kind: Kind,
  given: Constraint,
  parts: List<Constraint>,
  reach: Reach,
) -> Bool {
  claim if result { @entails_for(kind, given, :one_of(parts), true) }

  chosen = parts.find_where(part => @follows(kind, given, part, true, reach)) else return false
  for at, part in parts {
    invariant every other in 0..at {
      other == chosen or @entails_for(kind, given, parts[other], false)
    }

    if at != chosen and not @follows(kind, given, part, false, reach) { return false }
  }

  true
}

fn Reasoner.selects_two(
  self,
  kind: Kind,
  given: Constraint,
  parts: List<Constraint>,
  reach: Reach,
) -> Bool {
  claim if result { @entails_for(kind, given, :one_of(parts), false) }

  first = parts.find_where(part => @follows(kind, given, part, true, reach)) else return false
  for later in first + 1..parts.size {
    if @follows(kind, given, parts[later], true, reach) { return true }
  }

  false
}

fn Reasoner.follows(
  self,
  kind: Kind,
  given: Constraint,
  goal: Constraint,
  verdict: Bool,
  reach: Reach,
) -> Bool {
  claim if result { @entails_for(kind, given, goal, verdict) }

  @derives(kind, given, goal, verdict, reach) or @states(kind, given, goal, verdict, reach)
}

// Takes what's given apart, and looks for a piece that settles the goal as it stands.
fn Reasoner.states(
  self,
  kind: Kind,
  given: Constraint,
  goal: Constraint,
  verdict: Bool,
  reach: Reach,
) -> Bool {
  claim if result { @entails_for(kind, given, goal, verdict) }

  if verdict and given == goal { return true }

  match given {
    :rule(known) => verdict_by_kind(known, kind) == false
      or (goal is :rule(asked) and rule_logic.settles(kind, known, asked, verdict))
    :text(_) => false
    :inside(place, known) => verdict
      and kind == place.kind()
      and goal is :inside(asked_place, asked)
      and place == asked_place
      and @settles(known, asked, true, reach)
    :all_of(parts) => parts.any(part => @states(kind, part, goal, verdict, reach))
    :any_of(parts) | :one_of(parts) => parts.all(part => @states(kind, part, goal, verdict, reach))
    :negation(inner) =>
      (not verdict and inner == goal) or @derives(kind, anything(), inner, true, reach)
    :conditional(_, yes, no) =>
      @states(kind, yes, goal, verdict, reach) and @states(kind, no, goal, verdict, reach)
    :reference(index) =>
      reach.hops > 0 and @states(kind, @definitions[index], goal, verdict, reach.after_hop())
  }
}
