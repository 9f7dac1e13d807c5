// A schema's checks, without the empty fields that it has for a form's sake. Values are judged by
// these, and these are what's fitted to a target, so an empty field has no say in either.

import ./combine { all_of, inside }
import ./constraint { Constraint, has_text_check }
import ./document { Document, equal_definitions_change_nothing }
import ./format_ranges { with_all_ranges }
import ./meaning { Context, Matcher, holds }
import ./value { Value }

// Only this module can make one, so its document never has an empty field.
pub type Checks { pub readonly document: Document }

pub fn Checks.of(document: Document) -> Checks {
  claim every value: Value, matcher: Matcher {
    result.document.passes(value, matcher) == document.passes(value, matcher)
  }

  claim if result.document.has_text_check() { document.has_text_check() }

  definitions = each_without_empty_fields(document.definitions)
  bare = Document.new(without_empty_fields(document.root), definitions, document.names)
  prove every value: Value, matcher: Matcher {
    bare.passes(value, matcher) == document.passes(value, matcher)
  } by {
    equal_definitions_change_nothing(
      Context { definitions: document.definitions, matcher },
      Context { definitions: bare.definitions, matcher },
      document.root,
      value,
    )
  }

  Checks { document: bare }
}

// Returns what a translation has to keep or leave over, which includes each integer format's range.
pub fn Checks.to_translate(document: Document) -> Checks {
  claim every value: Value, matcher: Matcher {
    result.document.passes(value, matcher)
      == document.passes(value, Matcher { matches: matcher.matches })
  }

  Checks { document: with_all_ranges(Checks.of(document).document) }
}

// Leaves out the properties that check nothing, and any place that had only those. There are none
// inside a choice, a `not` or an `if`.
// allow(may-not-terminate): it walks a tree.
fn without_empty_fields(take whole: Constraint) -> Constraint {
  claim every context: Context, value: Value {
    holds(context, result, value) == holds(context, old whole, value)
  }

  claim if has_text_check(result) { has_text_check(old whole) }

  match take whole {
    :inside(place, inner) => inside(place, without_empty_fields(inner))
    :all_of(parts) => all_of(each_without_empty_fields(parts))
    other => other
  }
}

fn each_without_empty_fields(take parts: List<Constraint>) -> List<Constraint> {
  claim result.size == (old parts).size
  claim every context: Context, value: Value {
    every at in 0..result.size {
      holds(context, result[at], value) == holds(context, (old parts)[at], value)
    }
  }

  claim every at in 0..result.size {
    if has_text_check(result[at]) { has_text_check((old parts)[at]) }
  }

  var shorter = List<Constraint>()
  for part in take parts { shorter.push(without_empty_fields(part)) }

  shorter
}
