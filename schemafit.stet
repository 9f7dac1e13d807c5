// Rewrites a JSON Schema using only the features that a weaker validator supports, and returns the
// leftover checks that must run elsewhere.

pub module

import json

import ./json_schema/arrange
import ./json_schema/reader
import ./json_schema/writer
import ./model/checks { Checks }
import ./model/constraint { Constraint }
import ./model/document { Document }
import ./model/heading { Heading }
import ./model/meaning { Context, Matcher, holds, is_ordered }
import ./model/target as targets
import ./model/value { Value }
import ./translate/notes { explains }
import ./translate/split
import ./translate/translation

pub type Target = targets.Target
pub type Feature = targets.Feature
pub type Note = notes.Note
pub type Cause = split.Cause
pub type InvalidSchema = reader.InvalidSchema

// A `pattern` or a `format`, for the caller's own code to judge.
pub type TextCheck = constraint.TextCheck

// How deeply JSON may be nested, unless the caller says otherwise.
pub const default_max_depth = 1000

// A schema for a target that lacks `boolean_schemas` is written with `{}` in place of `true`.
// Only a target schema is written with its heading.
pub type Schema {
  document: Document,
  heading: Heading = Heading {},
  may_write_true: Bool = true,
  may_write_heading: Bool = false,
}

fn Schema.written_heading(self) -> Heading {
  if @may_write_heading { @heading } else { Heading {} }
}

// The verdict of the schema's own validator, which applies the integer formats to numbers.
spec fn Schema.passes(self, json_value: Value, matcher: Matcher) -> Bool {
  @document.passes(json_value, Matcher { matches: matcher.matches })
}

// Reads a JSON Schema, of draft 2020-12 or draft 7.
pub fn Schema.parse(source: Str, max_depth: Int = default_max_depth) -> Schema
    fails json.Error | InvalidSchema {
  claim if succeeds { result.written_heading().is_empty() }

  tree = json.parse_with(source, json.Options { max_depth }).tree()

  // The parser would read it as U+FFFD, which would change a pattern or a value without a word.
  if json.has_lone_surrogate(source) {
    fail InvalidSchema { pointer: "#", reason: "has an escape for half of a surrogate pair" }
  }

  Schema { document: reader.read(tree), heading: reader.read_heading(tree) }
}

// Returns the schema as JSON on one line, in draft 2020-12.
pub fn Schema.json(self) -> Text { writer.write(@document, @written_heading(), @may_write_true) }

// A value passes the original schema exactly when it passes both `target` and `residual`.
pub data Translation { target: Schema, residual: Schema, notes: List<Note> }

// Says whether the target schema is all that's needed.
pub fn Translation.is_exact(self) -> Bool { @residual.document.root.is_anything() }

// Rewrites the schema using only the target's features.
pub fn Schema.translate(self, target: Target) -> Translation {
  // The target schema uses only what the target supports, and so do the keywords it's written with.
  claim result.target.document.suits(target)
  claim if arrange.outline(
    result.target.document,
    result.target.written_heading(),
  ) returns written {
    written.suits(target)
  }

  claim result.target.may_write_true == target.features.has(:boolean_schemas)

  // It has the schema's own heading if the target has titles, and the residual never has one.
  claim result.target.written_heading()
    == if target.features.has(:titles) { @heading } else { Heading {} }
  claim result.residual.written_heading().is_empty()

  // It accepts everything that the original does. Here and below, the original's integer formats
  // apply to numbers, whether or not the validators of the two new schemas know that.
  claim every json_value: Value, matcher: Matcher {
    if @passes(json_value, matcher) { result.target.document.passes(json_value, matcher) }
  }

  // A value passes both schemas exactly when it passes the original.
  claim every json_value: Value, matcher: Matcher {
    @passes(json_value, matcher)
      == (result.target.document.passes(json_value, matcher)
        and result.residual.document.passes(json_value, matcher))
  }

  // If it's called exact, there's nothing left to check, and the target lets no bad value in.
  claim every json_value: Value, matcher: Matcher {
    if result.is_exact() {
      result.residual.document.passes(json_value, matcher)
        and result.target.document.passes(json_value, matcher) == @passes(json_value, matcher)
    }
  }

  // If the target lets a bad value through, a note leads to a part of it that fails the note's
  // check.
  claim every json_value: Value, matcher: Matcher {
    if Checks.to_translate(@document) returns checks {
      if result.target.document.passes(json_value, matcher) and not @passes(json_value, matcher) {
        explains(result.notes, checks.document, result.target.document, matcher, json_value)
      }
    }
  }

  heading = if target.features.has(:titles) { @heading } else { Heading {} }
  outcome = translation.translate(@document, target, not heading.is_empty())
  Translation {
    target: Schema {
      document: outcome.target,
      heading,
      may_write_true: target.features.has(:boolean_schemas),
      may_write_heading: true,
    },
    residual: Schema { document: outcome.residual },
    notes: outcome.notes,
  }
}

// Checks values against a schema.
pub type Validator { context: Context, root: Constraint }
  claim is_ordered(@context.definitions)

fn Validator.new(take checks: Checks, take matches: fn(TextCheck, Str) -> Bool) -> Validator {
  Validator {
    context: Context { definitions: checks.document.definitions, matcher: Matcher { matches } },
    root: checks.document.root,
  }
}

spec fn Validator.passes(self, json_value: Value) -> Bool { holds(@context, @root, json_value) }

// The schema has a pattern or a format, so it needs `validator_with`.
pub data NeedsMatcher { check: TextCheck }

pub NeedsMatcher is Shown {
  fn text(self) -> Text {
    match @check {
      :pattern(pattern) => "nothing was given to check the pattern {json.quote(pattern)}"
      :format(format) => "nothing was given to check the format {json.quote(format)}"
    }
  }
}

// Returns a validator for a schema that has no patterns or formats.
pub fn Schema.validator(self) -> Validator fails NeedsMatcher {
  claim if fails { @document.has_text_check() }

  // It gives the schema's own verdict, whatever patterns and formats mean. So none is skipped.
  claim if succeeds {
    every json_value: Value, matcher: Matcher {
      result.passes(json_value) == @document.passes(json_value, matcher)
    }
  }

  checks = Checks.of(@document)
  if checks.document.first_text_check() is some(check) { fail NeedsMatcher { check } }

  Validator(checks, matches_nothing)
}

// This is never asked, since it's only given to a schema that has no text checks.
fn matches_nothing(_check: TextCheck, _text: Str) -> Bool { false }

// Returns a validator that asks `matches` whether a string meets a pattern or a format.
pub fn Schema.validator_with(self, take matches: fn(TextCheck, Str) -> Bool) -> Validator {
  claim every json_value: Value {
    result.passes(json_value) == @document.passes(json_value, Matcher { matches: old matches })
  }

  Validator(Checks.of(@document), matches)
}

// Says whether the value in a JSON text passes.
pub fn Validator.accepts(self, source: Str, max_depth: Int = default_max_depth) -> Bool
    fails json.Error {
  claim if parse_value(source, max_depth) returns json_value {
    succeeds and result == @passes(json_value)
  } else {
    fails
  }

  @context.accepts(@root, parse_value(source, max_depth))
}

fn parse_value(source: Str, max_depth: Int) -> Value fails json.Error {
  parsed = json.parse_with(source, json.Options { max_depth })

  // The parser would read it as U+FFFD, and the verdict would be on some other value.
  if json.has_lone_surrogate(source) {
    fail parsed.root().error("has an escape for half of a surrogate pair")
  }

  value.read(parsed.root())
}
