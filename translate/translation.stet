// Fits a whole document to a target.

import /json_schema/writer
import /model/document { Document }
import /model/target { Target }
import ./fit { Budget, Fitter, Position }
import ./reasoner { Reasoner }
import ./split { Cause }

// A range may be this many times longer than a list of its values, since a `multipleOf` thins it
// out.
const scanned_per_listed = 100

// A place that was weakened. `path` leads to the values there, and `check` is the JSON Schema that
// the target no longer fully checks.
pub data Note { path: Text, check: Text, cause: Cause }

pub Note is Shown {
  fn text(self) -> Text {
    match @cause {
      :missing(feature) => "{@path}: {@check} needs {feature.name}"
      :too_large => "{@path}: {@check} needs a larger max_growth"
    }
  }
}

pub data Outcome { target: Document, residual: Document, notes: List<Note> }

pub fn translate(document: Document, target: Target) -> Outcome {
  is_recursive = document.recursive_definitions()
  reasoner = Reasoner {
    definitions: document.definitions,
    max_scanned: scanned_per_listed * target.max_listed,
  }

  fitter = Fitter { target, reasoner, is_recursive }
  var budget = Budget { left: target.max_growth }
  split = fitter.fit(document.root, Position { path: "$" }, edit budget)
  notes = split.losses.map(loss => Note {
    path: loss.path,
    check: writer.write_part(loss.constraint, document.names),
    cause: loss.cause,
  })

  Outcome {
    target: Document.new(split.kept, [], []),
    residual: Document.new(split.rest, document.definitions, document.names),
    notes: Set.of(notes).keys(),
  }
}
