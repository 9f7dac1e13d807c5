// A target schema in the making, and the stages that translation.stet takes it through.

import ../model/constraint { is_monotone, rank }
import ../model/document { Document, equal_definitions_change_nothing, unique_names }
import ../model/meaning { Context, Matcher, extends, holds }
import ../model/shape { is_writable }
import ../model/target { higher_limit_is_supported, is_supported }
import ../model/value { Value }
import ./definitions {
  Fitted, are_sound, definitions_with_fields, fit_definitions, gap_is_exact, more_change_nothing,
  residual_of, without_lone_reference,
}
import ./fit { Budget, Setup }
import ./notes { Note, explains, gap_is_noted, is_fitted, notes_on }
import ./split { Split, has_kept_halves, is_sound }

// The root and each definition, divided into what the target checks and what's left over.
pub type Draft { pub readonly setup: read Setup, pub readonly root: Split, definitions: Fitted }
  claim @definitions.is_fit(@setup) and is_fit_root(@setup, @root, @definitions)
  claim every index, split in @definitions.splits { rank(split.kept) <= index }

// The target can take the root's kept half, and nothing of it is lost, or weakened silently.
spec fn is_fit_root(setup: Setup, root: Split, definitions: Fitted) -> Bool {
  is_supported(setup.target, setup.definitions().size, root.kept)
    and is_monotone(root.kept, definitions.is_exact)
    and is_writable(setup.target, root.kept)
    and every context: Context, value: Value {
      if extends(context, setup.definitions()) {
        is_sound(root, setup.checks.document.root, context, value)
      }
    }
}

// What gives the references in the kept halves their meaning.
spec fn Draft.context(self, matcher: Matcher) -> Context {
  Context { definitions: @definitions.splits.map(split => split.kept), matcher }
}

// Whether a value passes the kept halves.
pub spec fn Draft.passes(self, value: Value, matcher: Matcher) -> Bool {
  holds(@context(matcher), @root.kept, value)
}

// It's a draft of the same translation, and its kept halves accept the same.
pub spec fn Draft.is_like(self, other: Draft) -> Bool {
  identical(@setup, other.setup) and every value: Value, matcher: Matcher {
    @passes(value, matcher) == other.passes(value, matcher)
  }
}

// Fitting keeps the definitions in a Document's order, so a flaw here is a bug of ours.
fn Draft.new(setup: Setup, take root: Split, take definitions: Fitted) -> Draft {
  from setup
  proved require definitions.is_fit(setup) and is_fit_root(setup, root, definitions)
  claim identical(result.setup, setup)
    and result.root == old root
    and result.definitions == old definitions

  for index, split in definitions.splits {
    if not split.kept.is_ranked_within(index) { panic("the definitions are out of order") }
  }

  Draft { setup, root, definitions }
}

pub fn Draft.fit(setup: Setup) -> Draft {
  claim identical(result.setup, setup)

  var budget = Budget { left: setup.target.max_growth }
  definitions = fit_definitions(setup, edit budget)
  fitter = setup.fitter(setup.definitions().size, definitions.is_exact)
  root = fitter.fit_body(setup.checks.document.root, edit budget)
  Draft(setup, root, definitions)
}

pub fn Draft.residual(self) -> Document {
  claim every value: Value, matcher: Matcher {
    @setup.checks.document.passes(value, matcher)
      == (@passes(value, matcher) and result.passes(value, matcher))
  }

  whole = @setup.checks.document
  Fitted { splits, is_exact } = @definitions
  residual = Document.new(
    residual_of(@root, is_exact),
    whole.definitions + splits.map(split => residual_of(split, is_exact)),
    unique_names(whole.names + whole.names.map(name => "{name}_leftover")),
  )

  prove every value: Value, matcher: Matcher {
    whole.passes(value, matcher) == (@passes(value, matcher) and residual.passes(value, matcher))
  } by {
    own = Context { definitions: whole.definitions, matcher }
    full = Context { definitions: residual.definitions, matcher }

    // The root means the same in the residual's context, where its halves then divide it.
    more_change_nothing(own, full, whole.root, value)
    gap_is_exact(@context(matcher), full, splits, is_exact, @root.kept, value)
  }

  residual
}

// Restores the original's empty fields. They have a budget of their own.
pub fn Draft.with_fields(self, original: Document) -> Draft {
  from self
  claim result.is_like(self)

  var budget = Budget { left: @setup.target.max_growth }
  restorer = @definitions.restorer(@setup, original, @setup.definitions().size)
  root = restorer.with_fields(@root, original.root, edit budget)
  restored =
    Draft(@setup, root, definitions_with_fields(@setup, @definitions, original, edit budget))
  prove every value: Value, matcher: Matcher {
    restored.passes(value, matcher) == @passes(value, matcher)
  } by {
    prove has_kept_halves(@context(matcher), @definitions.splits)
    equal_definitions_change_nothing(
      restored.context(matcher),
      @context(matcher),
      restored.root.kept,
      value,
    )
  }

  restored
}

// Without conjunctions, a heading can't stand beside a `$ref`, or above an `allOf` of one.
pub fn Draft.with_room_for_heading(take self) -> Draft {
  claim result.is_like(old self) and result.root.kept.lone_reference() is none

  spec count = @setup.definitions().size
  prove every index, split in @definitions.splits {
    is_supported(@setup.target, count, split.kept)
  } by {
    higher_limit_is_supported(@setup.target, index, count, split.kept)
  }

  prove every matcher: Matcher { has_kept_halves(@context(matcher), @definitions.splits) }
  root = without_lone_reference(@root, @definitions.splits)
  Draft { setup: @setup, root, definitions: @definitions }
}

// The document is made of the kept halves.
pub spec fn Draft.is_kept_in(self, weaker: Document) -> Bool {
  weaker.root == @root.kept
    and weaker.definitions == @definitions.splits.map(split => split.kept)
    and weaker.names == @setup.checks.document.names
}

pub fn Draft.target_schema(self) -> Document {
  claim @is_kept_in(result) and result.suits(@setup.target)
  claim every value: Value, matcher: Matcher {
    result.passes(value, matcher) == @passes(value, matcher)
  }

  bodies = @definitions.splits.map(split => split.kept)
  Document.new(@root.kept, bodies, @setup.checks.document.names)
}

// `weaker` is the target schema. A definition that it doesn't use gets no notes.
pub fn Draft.notes(self, weaker: Document) -> List<Note> {
  proved require @is_kept_in(weaker)
  claim every value: Value, matcher: Matcher {
    if weaker.passes(value, matcher) and not @setup.checks.document.passes(value, matcher) {
      explains(result, @setup.checks.document, weaker, matcher, value)
    }
  }

  whole = @setup.checks.document
  is_used = weaker.used_definitions()
  notes = notes_on(@root, @definitions.splits, is_used, whole.names)
  prove every value: Value, matcher: Matcher {
    if weaker.passes(value, matcher) and not whole.passes(value, matcher) {
      explains(notes, whole, weaker, matcher, value)
    }
  } by {
    own = Context { definitions: whole.definitions, matcher }
    weak = Context { definitions: weaker.definitions, matcher }
    gap_is_noted(notes, whole.names, weak, own, @definitions, is_used, @root.kept, value)
  }

  notes
}
