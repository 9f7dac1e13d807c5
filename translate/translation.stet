// Fits a whole document to a target.

import ../model/checks { Checks }
import ../model/document { Document }
import ../model/meaning { Matcher }
import ../model/target { Target }
import ../model/value { Value }
import ./draft { Draft }
import ./fit { Setup }
import ./notes { Note, explains }

pub data Outcome { target: Document, residual: Document, notes: List<Note> }

// `has_heading` says whether the target schema will be written with a title or a description.
pub fn translate(original: Document, target: Target, has_heading: Bool) -> Outcome {
  claim result.target.suits(target)
  claim if has_heading and not target.features.has(:conjunctions) {
    result.target.root.lone_reference() is none
  }

  claim every value: Value, matcher: Matcher {
    original.passes(value, Matcher { matches: matcher.matches })
      == (result.target.passes(value, matcher) and result.residual.passes(value, matcher))
  }

  claim every value: Value, matcher: Matcher {
    if Checks.to_translate(original) returns checks {
      if result.target.passes(value, matcher) and not checks.document.passes(value, matcher) {
        explains(result.notes, checks.document, result.target, matcher, value)
      }
    }
  }

  checks = Checks.to_translate(original)
  setup = Setup(checks, target)
  fitted = Draft.fit(setup)

  // The fields come after the residual, so that they cost no check.
  residual = fitted.residual()
  var finished = fitted.with_fields(original)
  if has_heading and not target.features.has(:conjunctions) {
    finished = finished.with_room_for_heading()
  }

  weaker = finished.target_schema()
  Outcome { notes: finished.notes(weaker), target: weaker, residual }
}
