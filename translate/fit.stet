// Fits one constraint to a target: keeps what the target can check, and leaves the rest over.

part booleans
part choices
part combining
part fields
part flattening
part idle_choices
part inlining
part integer_formats
part logic
part loosening
part merging
part shaping
part spelling

import ../model/checks { Checks }
import ../model/combine {
  all_of, any_of, conditional, conjuncts, copied_conjuncts, inside, negation, one_of,
}
import ../model/constraint { Constraint, Place, anything, is_monotone, nothing }
import ../model/document { Document }
import ../model/format { is_integer_format, number_rules }
import ../model/meaning { Context, Matcher, extends, found_at, holds }
import ../model/rule { Type }
import ../model/rule_logic { verdict_by_kind }
import ../model/shape { can_write_within, is_writable, is_writable_within }
import ../model/sharing { Room, Slot, are_sharing, can_share, is_rest, slot_of }
import ../model/target {
  Feature, Target, feature_of, is_supported, missing_at, missing_for, supports,
}
import ../model/value { Value }
import ./guesses
import ./reasoner { Reasoner, max_hops }
import ./rewrite
import ./split {
  Cause, Loss, Split, divides, fails_at, from_outside, gives_up, has_kept_halves, is_caught,
  is_sound, is_unchanged, reports,
}
import ./widening { NamedPlaces }

// A range may be this many times longer than a list of its values, since `multipleOf` thins it out.
const scanned_per_listed = 100

// What stays the same throughout one translation.
pub data Setup {
  checks: read Checks,
  target: read Target,
  is_recursive: List<Bool>,
  lost_ranges: LostRanges,
}

pub fn Setup.new(checks: Checks, target: Target) -> Setup {
  Setup {
    checks,
    target,
    is_recursive: checks.document.recursive_definitions(),
    lost_ranges: LostRanges.of(checks.document, target),
  }
}

pub fn Setup.definitions(self) -> [Constraint] { @checks.document.definitions }

// Fits the root, or one definition. The target may refer to the first `reference_limit`
// definitions, and negate those in `may_negate`.
pub data Fitter {
  target: read Target,
  reasoner: Reasoner,
  is_recursive: [Bool],
  lost_ranges: read LostRanges,
  may_negate: [Bool],
  reference_limit: Size,
}

// Returns the fitter for the definition at `index`. The root counts as coming after the last one.
pub fn Setup.fitter(self, index: Size, may_negate: [Bool]) -> Fitter {
  Fitter {
    target: @target,
    reasoner: Reasoner {
      definitions: @definitions(),
      max_scanned: scanned_per_listed * @target.max_listed,
    },
    is_recursive: @is_recursive,
    lost_ranges: @lost_ranges,
    may_negate,
    reference_limit: if @target.features.has(:recursion) { @definitions().size } else { index },
  }
}

// Where the fitting has got to. `nesting` counts the constraints that it's inside, `depth` counts
// the substitutes among them, and `unrolled` counts those that inlined a recursive definition. A
// merge counts even if it left its recursive reference over, so `unrolled` may be past the limit.
pub data Position { nesting: Int = 0, depth: Int = 0, unrolled: Int = 0 }

// How many more constraints the substitutes may have, in all. `most_unrolled` is the furthest that
// recursion was unrolled in the schema that's being fitted.
pub data Budget { left: Int, most_unrolled: Int = 0 }

// A deeper substitute costs more, since each one that it's inside goes over it again.
fn Budget.spend(edit self, size: Int, position: Position) -> Bool {
  cost = size + position.depth
  if cost > @left { return false }

  @left -= cost
  true
}

fn Position.deeper(self) -> Position { Position { ..self, depth: @depth + 1 } }

fn Fitter.has(self, feature: Feature) -> Bool { @target.features.has(feature) }

// Returns the place that a part is about, if the target has the keyword for it.
fn Fitter.supported_place(self, part: Constraint) -> Place? {
  if part is :inside(place, _) and missing_at(@target, place) is none { place } else { none }
}

pub spec fn Fitter.is_allowed(self, constraint: Constraint) -> Bool {
  is_supported(@target, @reference_limit, constraint) and is_monotone(constraint, @may_negate)
}

fn Fitter.allows(self, constraint: Constraint) -> Bool {
  supports(@target, @reference_limit, constraint) and constraint.negates_only(@may_negate)
}

// Says whether it needs no more work, unless it's false.
fn Fitter.takes(self, constraint: Constraint) -> Bool {
  @allows(constraint) and can_write_within(@target, constraint)
}

spec fn Fitter.is_same(self, one: Constraint, other: Constraint) -> Bool {
  every context: Context, value: Value {
    if extends(context, @reasoner.definitions) {
      holds(context, one, value) == holds(context, other, value)
    }
  }
}

// What every way of fitting promises: the target can take the kept half, nothing is lost, and
// nothing is weakened silently.
pub spec fn Fitter.is_fit(self, split: Split, whole: Constraint) -> Bool {
  @is_allowed(split.kept) and @is_split_of(split, whole)
}

// The same, except that the kept half may need more work.
pub spec fn Fitter.is_split_of(self, split: Split, whole: Constraint) -> Bool {
  every context: Context, value: Value {
    if extends(context, @reasoner.definitions) { is_sound(split, whole, context, value) }
  }
}

// The kept half may be joined to others, and has yet to be finished as in shaping.stet.
// allow(may-not-terminate): it walks a tree, apart from substitutes, which use up the budget.
fn Fitter.fit(self, whole: Constraint, outer: Position, edit budget: Budget) -> Split {
  claim @is_fit(result, whole)

  budget.most_unrolled = max(budget.most_unrolled, outer.unrolled)
  if @takes(whole) { return Split.exact(whole) }

  position = Position { ..outer, nesting: outer.nesting + 1 }
  match whole {
    :rule(_) | :text(_) => @fit_plain(whole, edit budget)
    :inside(place, inner) => @fit_inside(place, inner, position, edit budget)
    :all_of(_) if not @has(:conjunctions) => @fit_merged(whole, position, edit budget)
    :all_of(parts) => @fit_all(parts, position, edit budget)
    :any_of(branches) => @fit_any(branches, position, edit budget)
    :one_of(branches) => @fit_one(branches, position, edit budget)
    :negation(inner) => @fit_negation(inner, position, edit budget)
    :conditional(test, yes, no) => @fit_conditional(test, yes, no, position, edit budget)
    :reference(_) => {
      losses = [Loss.here(whole, :missing(@lacking_for_reference()))]
      @fit_inlined(whole, losses, position, edit budget)
    }
  }
}

// Says why the target can't take a recursive reference.
fn Fitter.lacking_for_reference(self) -> Feature {
  if @has(:recursion) { :references } else { :recursion }
}

fn Fitter.fit_plain(self, whole: Constraint, edit budget: Budget) -> Split {
  proved require missing_for(@target, whole) is not none
  claim @is_fit(result, whole)

  split = @loosened(whole, @own_loss(whole), edit budget)
  if split.is_exact() { return split }

  Split.exact(@spelled(whole) else @as_ranges(whole) else return split)
}

fn Fitter.fit_each(
  self,
  parts: [Constraint],
  position: Position,
  edit budget: Budget,
) -> List<Split> {
  claim result.size == parts.size
  claim every at in 0..parts.size { @is_fit(result[at], parts[at]) }

  var splits = List<Split>()
  for part in parts { splits.push(@fit(part, position, edit budget)) }

  splits
}

fn Fitter.fit_all(self, parts: List<Constraint>, position: Position, edit budget: Budget) -> Split {
  claim @is_fit(result, :all_of(parts))

  needed = @without_needless(@without_idle_formats(@enriched(parts, edit budget)))
  splits = @without_rival_spellings(needed, @fit_each(needed, position, edit budget))
  Split { kept, rest, losses } = Split.all(splits)
  Split { kept: @pruned(@all_but_idle_choices(kept, splits)), rest, losses }
}

fn Fitter.fit_inside(
  self,
  place: Place,
  inner: Constraint,
  position: Position,
  edit budget: Budget,
) -> Split {
  claim @is_fit(result, :inside(place, inner))

  if @as_item_count(place, inner) is some(count) { return Split.exact(count) }
  if missing_at(@target, place) is some(feature) {
    return @left_over(:inside(place, inner), :missing(feature), edit budget)
  }

  Split { kept, rest, losses } = @fit_unless_false(inner, position, edit budget)
  if @as_item_count(place, kept) is some(count) { return Split.exact(count) }

  Split {
    kept: inside(place, kept),
    rest: inside(place, rest),
    losses: from_outside(place, losses),
  }
}

fn Fitter.left_over(self, whole: Constraint, cause: Cause, edit budget: Budget) -> Split {
  claim @is_fit(result, whole)

  @loosened(whole, [Loss.here(whole, cause)], edit budget)
}
