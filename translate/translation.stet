// Fits a whole document to a target.

import ../json_schema/writer
import ../model/document { Document, unique_names }
import ../model/meaning { Context, Matcher, extends }
import ../model/target { Target }
import ../model/value { Value }
import ./definitions {
  fit_definitions, gap_is_exact, has_leftovers, more_change_nothing, reference_limit, residual_of,
}
import ./fit { Budget, Fitter, Position }
import ./reasoner { Reasoner }
import ./split { Cause, Loss, Split, write_path }

// A range may be this many times longer than a list of its values, since `multipleOf` thins it out.
const scanned_per_listed = 100

// A place that was weakened. `path` leads to the values there, from the root or from a definition
// of the target schema, and `check` is the JSON Schema that the target no longer fully checks.
pub data Note { definition: Text?, path: Text, check: Text, cause: Cause }

pub Note is Shown {
  fn text(self) -> Text {
    place = if @definition is some(name) { "{@path} in {name}" } else { @path }
    match @cause {
      :missing(feature) => "{place}: {@check} needs {feature.name}"
      :too_large => "{place}: {@check} needs a larger max_growth"
      :loosened_definition => "{place}: {@check} depends on a definition that was loosened"
    }
  }
}

pub data Outcome { target: Document, residual: Document, notes: List<Note> }

pub fn translate(document: Document, target: Target) -> Outcome {
  claim result.target.suits(target)
  claim every value: Value, matcher: Matcher {
    document.passes(value, matcher)
      == (result.target.passes(value, matcher) and result.residual.passes(value, matcher))
  }

  reasoner = Reasoner {
    definitions: document.definitions,
    max_scanned: scanned_per_listed * target.max_listed,
  }

  is_recursive = document.recursive_definitions()
  var budget = Budget { left: target.max_growth }
  fitted = fit_definitions(target, reasoner, is_recursive, edit budget)

  count = document.definitions.size
  limit = reference_limit(target, count, count)
  fitter = Fitter {
    target,
    reasoner,
    is_recursive,
    may_negate: fitted.is_exact,
    reference_limit: limit,
  }

  root = fitter.fit(document.root, Position {}, edit budget)

  weaker = Document.new(root.kept, fitted.splits.map(split => split.kept), document.names)
  residual = Document.new(
    residual_of(root, fitted.is_exact),
    document.definitions + fitted.splits.map(split => residual_of(split, fitted.is_exact)),
    unique_names(document.names + document.names.map(name => "{name}_leftover")),
  )
  prove every value: Value, matcher: Matcher {
    document.passes(value, matcher)
      == (weaker.passes(value, matcher) and residual.passes(value, matcher))
  } by {
    own = Context { definitions: document.definitions, matcher }
    weak = Context { definitions: weaker.definitions, matcher }
    full = Context { definitions: residual.definitions, matcher }

    // The root means the same in the residual's context, where its halves then divide it.
    more_change_nothing(own, full, document.root, value)
    gap_is_exact(weak, full, fitted.splits, fitted.is_exact, root.kept, value)
  }

  notes = notes_on(weaker, root, fitted.splits)
  Outcome { target: weaker, residual, notes }
}

// A substitute can repeat a constraint, so one place may have the same loss twice.
fn notes_on(weaker: Document, root: Split, definitions: [Split]) -> List<Note> {
  var notes = Set.of(root.losses.map(loss => note_for(loss, none, weaker.names)))
  for index, is_used in weaker.used_definitions() {
    if not is_used { continue }
    for loss in definitions[index].losses {
      notes.add(note_for(loss, weaker.names[index], weaker.names))
    }
  }

  notes.keys()
}

fn note_for(loss: Loss, take definition: Text?, names: [Text]) -> Note {
  Note {
    definition,
    path: write_path(loss.path),
    check: writer.write_part(loss.constraint, names),
    cause: loss.cause,
  }
}
