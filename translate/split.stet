// A constraint, divided into what the target checks and what is left over.

import json

import ../model/constraint { Constraint, Place, anything }
import ../model/meaning { Context, holds }
import ../model/target { Feature }
import ../model/value { Value }

pub data Split { kept: Constraint, rest: Constraint, losses: List<Loss> }

// A constraint that the target won't fully check. `path` leads to the values that it applies to.
// The constraint is shared, since each choice that a loss is in passes a copy of it on.
pub data Loss { path: Text, constraint: Frozen<Constraint>, cause: Cause }

pub type Cause =
  | missing(Feature)
  | too_large            // A substitute would have gone past the target's max_growth.
  | loosened_definition  // It's a `not`, a `oneOf` or an `if` that needs a definition to be exact.

// A value passes both halves exactly when it passes the whole.
pub spec fn divides(split: Split, whole: Constraint, context: Context, value: Value) -> Bool {
  holds(context, whole, value)
    == (holds(context, split.kept, value) and holds(context, split.rest, value))
}

pub fn Split.exact(take kept: Constraint) -> Split { Split { kept, rest: anything(), losses: [] } }

pub fn Split.is_exact(self) -> Bool { @rest.is_anything() }

// Extends a path in the style of JSONPath, as in $.lines[*].price. A final ~ means a property's
// name.
pub fn path_to(path: Str, place: Place) -> Text {
  match place {
    :item(at) => "{path}[{at}]"
    :items_from(0) => "{path}[*]"
    :items_from(start) => "{path}[{start}:]"
    :property(name) if is_plain(name) => "{path}.{name}"
    :property(name) => "{path}[{json.quote(name)}]"
    :matching(_) | :other_properties(_, _) => "{path}.*"
    :names => "{path}.*~"
  }
}

fn is_plain(name: Str) -> Bool {
  not name.is_empty() and name.bytes.all(byte => byte.is_letter() or byte.is_digit() or byte == '_')
}
