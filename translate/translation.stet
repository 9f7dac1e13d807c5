// Fits a whole document to a target.

import /json_schema/writer
import /model/document { Document }
import /model/target { Target }
import ./fit { Fitter }
import ./split { Cause }

// A place that was weakened. `path` leads to the values there, and `check` is the JSON Schema that
// the target no longer fully checks.
pub data Note { path: Text, check: Text, cause: Cause }

pub Note is Shown {
  fn text(self) -> Text {
    match @cause {
      :missing(feature) => "{@path}: {@check} needs {feature.name}"
    }
  }
}

pub data Outcome { target: Document, residual: Document, notes: List<Note> }

pub fn translate(document: Document, target: Target) -> Outcome {
  split = Fitter { target }.fit(document.root, "$")
  notes = split.losses.map(loss => Note {
    path: loss.path,
    check: writer.write_part(loss.constraint, document.names),
    cause: loss.cause,
  })

  Outcome {
    target: Document.new(split.kept, [], []),
    residual: Document.new(split.rest, document.definitions, document.names),
    notes: Set.of(notes).keys(),
  }
}
