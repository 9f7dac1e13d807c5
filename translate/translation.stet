// Fits a whole document to a target.

import ../model/checks { Checks }
import ../model/document { Document, equal_definitions_change_nothing, unique_names }
import ../model/meaning { Context, Matcher, extends, holds }
import ../model/target { Target, higher_limit_is_supported, is_supported }
import ../model/value { Value }
import ./definitions {
  are_sound, definitions_with_fields, fit_definitions, gap_is_exact, has_leftovers,
  more_change_nothing, residual_of, without_lone_reference,
}
import ./fit { Budget, FieldRestorer, Setup }
import ./notes { Note, explains, gap_is_noted, is_fitted, notes_on }
import ./split { has_kept_halves, is_sound }

pub data Outcome { target: Document, residual: Document, notes: List<Note> }

// `has_heading` says whether the target schema will be written with a title or a description.
pub fn translate(original: Document, target: Target, has_heading: Bool) -> Outcome {
  claim result.target.suits(target)
  claim if has_heading and not target.features.has(:conjunctions) {
    result.target.root.lone_reference() is none
  }

  claim every value: Value, matcher: Matcher {
    original.passes(value, Matcher { matches: matcher.matches })
      == (result.target.passes(value, matcher) and result.residual.passes(value, matcher))
  }

  claim every value: Value, matcher: Matcher {
    if Checks.to_translate(original) returns checks {
      if result.target.passes(value, matcher) and not checks.document.passes(value, matcher) {
        explains(result.notes, checks.document, result.target, matcher, value)
      }
    }
  }

  checks = Checks.to_translate(original)
  document = checks.document
  setup = Setup(checks, target)
  var budget = Budget { left: target.max_growth }
  fitted = fit_definitions(setup, edit budget)

  count = document.definitions.size
  fitter = setup.fitter(count, fitted.is_exact)
  root = fitter.fit_body(document.root, edit budget)
  residual = Document.new(
    residual_of(root, fitted.is_exact),
    document.definitions + fitted.splits.map(split => residual_of(split, fitted.is_exact)),
    unique_names(document.names + document.names.map(name => "{name}_leftover")),
  )

  bare = Document.new(root.kept, fitted.splits.map(split => split.kept), document.names)
  prove every value: Value, matcher: Matcher {
    document.passes(value, matcher)
      == (bare.passes(value, matcher) and residual.passes(value, matcher))
  } by {
    own = Context { definitions: document.definitions, matcher }
    weak = Context { definitions: bare.definitions, matcher }
    full = Context { definitions: residual.definitions, matcher }

    // The root means the same in the residual's context, where its halves then divide it.
    more_change_nothing(own, full, document.root, value)
    gap_is_exact(weak, full, fitted.splits, fitted.is_exact, root.kept, value)
  }

  // The fields come after the residual, and have a budget of their own, so that they cost no check.
  restorer = FieldRestorer { fitter, originals: original.definitions, splits: fitted.splits }
  var field_budget = Budget { left: target.max_growth }
  restored_root = restorer.with_fields(root, original.root, edit field_budget)
  restored = definitions_with_fields(setup, restorer, fitted, edit field_budget)

  // Without conjunctions, a heading can't stand beside a `$ref`, or above an `allOf` of one.
  spec before = restored_root
  needs_room = has_heading and not target.features.has(:conjunctions)
  top = if needs_room {
    without_lone_reference(restored_root, restored.splits)
  } else {
    restored_root
  }

  prove is_supported(target, count, top.kept) by {
    prove every index, split in restored.splits { is_supported(target, count, split.kept) } by {
      higher_limit_is_supported(target, index, count, split.kept)
    }
  }

  weaker = Document.new(top.kept, restored.splits.map(split => split.kept), document.names)
  prove every value: Value, matcher: Matcher {
    weaker.passes(value, matcher) == bare.passes(value, matcher)
  } by {
    weak = Context { definitions: weaker.definitions, matcher }
    unrestored = Context { definitions: bare.definitions, matcher }
    prove has_kept_halves(unrestored, fitted.splits) and has_kept_halves(weak, restored.splits)
    equal_definitions_change_nothing(weak, unrestored, before.kept, value)
  }

  is_used = weaker.used_definitions()
  notes = notes_on(top, restored.splits, is_used, document.names)
  prove every value: Value, matcher: Matcher {
    if weaker.passes(value, matcher) and not document.passes(value, matcher) {
      explains(notes, document, weaker, matcher, value)
    }
  } by {
    own = Context { definitions: document.definitions, matcher }
    weak = Context { definitions: weaker.definitions, matcher }
    prove is_sound(before, document.root, own, value) and are_sound(restored.splits, own, value)
    prove is_sound(top, document.root, own, value)
    prove is_fitted(weak, own, restored)
    gap_is_noted(notes, document.names, weak, own, restored, is_used, top.kept, value)
  }

  Outcome { target: weaker, residual, notes }
}
