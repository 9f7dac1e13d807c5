// Words the losses as notes, and proves that those account for all that the target lets through.

import ../json_schema/writer
import ../model/constraint { Constraint, height, is_monotone, rank, refers_within }
import ../model/document { Document, avoids_unmarked }
import ../model/meaning { Context, Matcher, found_at, holds, is_ordered }
import ../model/value { Value, weight }
import ./definitions { Fitted, is_closed }
import ./split { Cause, Loss, Split, divides, fails_at, reports, write_path }

// A place that was weakened. `path` leads to the values there, from the root or from a definition
// of the target schema, and `check` is the JSON Schema that the target no longer fully checks.
pub data Note { definition: Text?, path: Text, check: Text, cause: Cause }

pub Note is Shown {
  fn text(self) -> Text {
    place = if @definition is some(name) { "{@path} in {name}" } else { @path }
    match @cause {
      :missing(feature) => "{place}: {@check} needs {feature.name}"
      :too_large => "{place}: {@check} needs a larger max_growth"
      :too_deep => "{place}: {@check} needs a larger max_nesting"
      :loosened_definition => "{place}: {@check} depends on a definition that was loosened"
    }
  }
}

// Some note leads to a part of the value that fails its check. Its path starts at the value itself,
// or at a part that the target schema applies the note's definition to.
pub spec fn explains(
  notes: [Note],
  original: Document,
  weaker: Document,
  matcher: Matcher,
  value: Value,
) -> Bool {
  own = Context { definitions: original.definitions, matcher }
  weak = Context { definitions: weaker.definitions, matcher }
  weaker.names == original.names
    and (is_noted(notes, original.names, own, none, value)
      or is_noted_within(notes, original.names, weak, own, weaker.root, value))
}

// A note with this definition leads from the value to a part that fails its check. The references
// in a check are to the original's definitions, which are `own`.
pub spec fn is_noted(
  notes: [Note],
  names: [Text],
  own: Context,
  definition: Text?,
  value: Value,
) -> Bool {
  any loss: Loss {
    has_note(notes, names, definition, loss) and fails_at(own, loss.path, loss.constraint, value)
  }
}

// Follows a constraint of the target schema, whose definitions are `weak`, to each one that it
// applies to a part of the value.
pub spec fn is_noted_within(
  notes: [Note],
  names: [Text],
  weak: Context,
  own: Context,
  kept: Constraint,
  value: Value,
) -> Bool {
  decreases (weight(value), rank(kept), height(kept))

  match kept {
    :rule(_) | :text(_) | :one_of(_) | :negation(_) => false
    :inside(place, inner) => any child in found_at(weak.matcher, place, value) {
      is_noted_within(notes, names, weak, own, inner, child)
    }
    :all_of(parts) | :any_of(parts) => any part in parts {
      is_noted_within(notes, names, weak, own, part, value)
    }
    :conditional(test, yes, no) => if holds(weak, test, value) {
      is_noted_within(notes, names, weak, own, yes, value)
    } else {
      is_noted_within(notes, names, weak, own, no, value)
    }
    :reference(index) => index < names.size
      and index < weak.definitions.size
      and rank(weak.definitions[index]) <= index
      and (is_noted(notes, names, own, names[index], value)
        or is_noted_within(notes, names, weak, own, weak.definitions[index], value))
  }
}

pub spec fn has_note(notes: [Note], names: [Text], definition: Text?, loss: Loss) -> Bool {
  any note in notes {
    note.definition == definition and describes(note, names, loss)
  }
}

spec fn describes(note: Note, names: [Text], loss: Loss) -> Bool {
  opaque
  write_path(loss.path) returns _
    and writer.write_part(loss.constraint, names) returns _
    and note.path == write_path(loss.path)
    and note.check == writer.write_part(loss.constraint, names)
    and note.cause == loss.cause
}

pub spec fn has_notes(notes: [Note], names: [Text], definition: Text?, split: Split) -> Bool {
  every loss in split.losses { has_note(notes, names, definition, loss) }
}

pub fn notes_on(root: Split, definitions: [Split], is_used: [Bool], names: [Text]) -> List<Note> {
  require definitions.size == is_used.size == names.size
  claim has_notes(result, names, none, root)
  claim every index, split in definitions {
    if is_used[index] { has_notes(result, names, names[index], split) }
  }

  var notes = notes_for(root, none, names)
  for index, split in definitions {
    invariant every done in 0..index {
      if is_used[done] { has_notes(notes, names, names[done], definitions[done]) }
    }

    if is_used[index] { notes.append(notes_for(split, names[index], names)) }
  }

  // A substitute can repeat a constraint, so one place may have the same loss twice.
  Set.of(notes).keys()
}

fn notes_for(split: Split, definition: Text?, names: [Text]) -> List<Note> {
  claim has_notes(result, names, definition, split)

  split.losses.map(loss => note_for(loss, definition, names))
}

fn note_for(loss: Loss, definition: Text?, names: [Text]) -> Note {
  claim result.definition == definition and describes(result, names, loss)

  Note {
    definition,
    path: write_path(loss.path),
    check: writer.write_part(loss.constraint, names),
    cause: loss.cause,
  }
}

// `weak` has the kept half of each definition in `own`.
pub spec fn is_fitted(weak: Context, own: Context, fitted: Fitted) -> Bool {
  identical(weak.matcher, own.matcher)
    and weak.definitions.size == own.definitions.size == fitted.splits.size
    and is_ordered(weak.definitions)
    and is_ordered(own.definitions)
    and is_closed(fitted.splits, fitted.is_exact)
    and every index, split in fitted.splits {
      weak.definitions[index] == split.kept
        and is_monotone(split.kept, fitted.is_exact)
        and every value: Value {
          divides(split, own.definitions[index], own, value)
            and reports(split, own.definitions[index], own, value)
        }
    }
}

// If a kept constraint only passes because definitions were loosened, one of them has a note on it.
pub proof fn gap_is_noted(
  notes: [Note],
  names: [Text],
  weak: Context,
  own: Context,
  fitted: Fitted,
  is_used: [Bool],
  kept: Constraint,
  value: Value,
) {
  require is_fitted(weak, own, fitted) and names.size == is_used.size == fitted.splits.size
  require every index, split in fitted.splits {
    if is_used[index] {
      avoids_unmarked(split.kept, is_used) and has_notes(notes, names, names[index], split)
    }
  }

  require is_monotone(kept, fitted.is_exact) and avoids_unmarked(kept, is_used)
  claim if holds(weak, kept, value) and not holds(own, kept, value) {
    is_noted_within(notes, names, weak, own, kept, value)
  }

  decreases (weight(value), rank(kept), height(kept))

  match kept {
    :rule(_) | :text(_) => {}
    :inside(place, inner) => {
      prove every child in found_at(weak.matcher, place, value) {
        if holds(weak, inner, child) and not holds(own, inner, child) {
          is_noted_within(notes, names, weak, own, inner, child)
        }
      } by {
        gap_is_noted(notes, names, weak, own, fitted, is_used, inner, child)
      }
    }
    :all_of(parts) | :any_of(parts) => {
      prove every part in parts {
        if holds(weak, part, value) and not holds(own, part, value) {
          is_noted_within(notes, names, weak, own, part, value)
        }
      } by {
        gap_is_noted(notes, names, weak, own, fitted, is_used, part, value)
      }
    }
    :one_of(_) | :negation(_) => exact_is_unchanged(weak, own, fitted, kept, value)
    :conditional(test, yes, no) => {
      exact_is_unchanged(weak, own, fitted, test, value)
      gap_is_noted(notes, names, weak, own, fitted, is_used, yes, value)
      gap_is_noted(notes, names, weak, own, fitted, is_used, no, value)
    }
    :reference(index) =>
      gap_is_noted(notes, names, weak, own, fitted, is_used, fitted.splits[index].kept, value)
  }
}

// A constraint that refers only to exact definitions means the same in the target schema.
proof fn exact_is_unchanged(
  weak: Context,
  own: Context,
  fitted: Fitted,
  kept: Constraint,
  value: Value,
) {
  require is_fitted(weak, own, fitted) and refers_within(kept, fitted.is_exact)
  claim holds(weak, kept, value) == holds(own, kept, value)
  decreases (weight(value), rank(kept), height(kept))

  match kept {
    :rule(_) | :text(_) => {}
    :inside(place, inner) => {
      prove every child in found_at(weak.matcher, place, value) {
        holds(weak, inner, child) == holds(own, inner, child)
      } by {
        exact_is_unchanged(weak, own, fitted, inner, child)
      }
    }
    :all_of(parts) | :any_of(parts) | :one_of(parts) => {
      prove every part in parts { holds(weak, part, value) == holds(own, part, value) } by {
        exact_is_unchanged(weak, own, fitted, part, value)
      }
    }
    :negation(inner) => exact_is_unchanged(weak, own, fitted, inner, value)
    :conditional(test, yes, no) => {
      exact_is_unchanged(weak, own, fitted, test, value)
      exact_is_unchanged(weak, own, fitted, yes, value)
      exact_is_unchanged(weak, own, fitted, no, value)
    }
    :reference(index) => exact_is_unchanged(weak, own, fitted, fitted.splits[index].kept, value)
  }
}
