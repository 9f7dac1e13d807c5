// A constraint, divided into what the target checks and what is left over.

import json

import ../model/combine { all_of }
import ../model/constraint { Constraint, Place, anything }
import ../model/meaning { Context, found_at, holds, is_ordered }
import ../model/target { Feature }
import ../model/value { Value }

pub data Split { kept: Constraint, rest: Constraint, losses: List<Loss> }

// A constraint that the target won't fully check. `path` leads to the values that it applies to,
// from the one that the split is about. The constraint is shared, since each choice that a loss is
// in passes a copy of it on.
pub data Loss { path: List<Place>, constraint: Frozen<Constraint>, cause: Cause }

pub type Cause =
  | missing(Feature)
  | too_large            // A substitute would have gone past the target's max_growth.
  | too_deep             // A definition would have been inlined below the target's max_nesting.
  | loosened_definition  // It's a `not`, a `oneOf` or an `if` that needs a definition to be exact.

// A value passes both halves exactly when it passes the whole.
pub spec fn divides(split: Split, whole: Constraint, context: Context, value: Value) -> Bool {
  holds(context, whole, value)
    == (holds(context, split.kept, value) and holds(context, split.rest, value))
}

// If the kept half lets a bad value through, one of the losses says what's wrong with it.
pub spec fn reports(split: Split, whole: Constraint, context: Context, value: Value) -> Bool {
  holds(context, whole, value)
    or not holds(context, split.kept, value)
    or is_caught(context, split.losses, value)
}

pub spec fn is_sound(split: Split, whole: Constraint, context: Context, value: Value) -> Bool {
  divides(split, whole, context, value) and reports(split, whole, context, value)
}

pub spec fn is_caught(context: Context, losses: [Loss], value: Value) -> Bool {
  any loss in losses { fails_at(context, loss.path, loss.constraint, value) }
}

// The path leads to a part of the value that fails the check.
pub spec fn fails_at(context: Context, path: [Place], check: Constraint, value: Value) -> Bool {
  decreases path.size

  if path.size == 0 { return not holds(context, check, value) }

  any child in found_at(context.matcher, path[0], value) {
    fails_at(context, path[1..], check, child)
  }
}

// One of the losses is of all of `whole`, and so catches any value that fails it.
pub spec fn gives_up(losses: [Loss], whole: Constraint) -> Bool {
  any loss in losses { loss.path.size == 0 and loss.constraint.value == whole }
}

// The context is the target schema's, given the splits of the definitions.
pub spec fn has_kept_halves(weak: Context, splits: [Split]) -> Bool {
  weak.definitions.size == splits.size
    and is_ordered(weak.definitions)
    and every index, split in splits { weak.definitions[index] == split.kept }
}

// That target schema gives the same verdict with either constraint.
pub spec fn is_unchanged(splits: [Split], one: Constraint, other: Constraint) -> Bool {
  every weak: Context, value: Value {
    if has_kept_halves(weak, splits) { holds(weak, one, value) == holds(weak, other, value) }
  }
}

// Returns a loss on the value itself.
pub fn Loss.here(take constraint: Constraint, cause: Cause) -> Loss {
  Loss { path: [], constraint: Frozen.of(constraint), cause }
}

// Returns the losses as they're seen from the value that has this place.
pub fn from_outside(place: Place, take losses: List<Loss>) -> List<Loss> {
  claim every context: Context, value: Value {
    every child in found_at(context.matcher, place, value) {
      if is_caught(context, old losses, child) { is_caught(context, result, value) }
    }
  }

  for edit loss in losses { loss.path.insert(0, place) }
  losses
}

pub fn Split.exact(take kept: Constraint) -> Split { Split { kept, rest: anything(), losses: [] } }

pub fn Split.left_over(whole: Constraint, cause: Cause) -> Split {
  claim result.kept == anything() and result.rest == whole and gives_up(result.losses, whole)

  Split { kept: anything(), rest: whole, losses: [Loss.here(whole, cause)] }
}

// Joins the splits of several constraints that must all pass.
pub fn Split.all(splits: [Split]) -> Split {
  Split {
    kept: all_of(splits.map(split => split.kept)),
    rest: all_of(splits.map(split => split.rest)),
    losses: splits.flat_map(split => split.losses),
  }
}

// Divides the kept half again, as `next` does.
pub fn Split.then(take self, take next: Split) -> Split {
  claim result.kept == (old next).kept
  claim every whole: Constraint, context: Context, value: Value {
    if is_sound(old self, whole, context, value)
        and is_sound(old next, (old self).kept, context, value) {
      is_sound(result, whole, context, value)
    }
  }

  Split { kept: next.kept, rest: all_of([@rest, next.rest]), losses: @losses + next.losses }
}

pub fn Split.is_exact(self) -> Bool { @rest.is_anything() }

// Writes a path in the style of JSONPath, as in $.lines[*].price. A final ~ means a property's
// name.
pub fn write_path(path: [Place]) -> Text { "$" + path.map(write_step).join("") }

fn write_step(place: Place) -> Text {
  match place {
    :item(at) => "[{at}]"
    :items_from(0) => "[*]"
    :items_from(start) => "[{start}:]"
    :property(name) if is_plain(name) => ".{name}"
    :property(name) => "[{json.quote(name)}]"
    :matching(pattern) => ".*({json.quote(pattern)})"
    :other_properties(_, _) => ".*"
    :names => ".*~"
  }
}

fn is_plain(name: Str) -> Bool {
  not name.is_empty() and name.bytes.all(byte => byte.is_letter() or byte.is_digit() or byte == '_')
}
