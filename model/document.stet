// A whole schema: its root, and the definitions that references point to.

import graph

import ./constraint { Constraint, TextCheck, refers_to, refers_within }
import ./meaning { Context, Matcher, holds, is_ordered }
import ./target { Target, is_supported }
import ./value { Value }

pub type Document {
  pub readonly root: Constraint,
  pub readonly definitions: List<Constraint>,
  pub readonly names: List<Text>,  // Each definition has a different one.
} where names.size == definitions.size
  claim is_ordered(@definitions)
  claim is_complete(@root, @definitions)

// No reference points past the last definition.
pub spec fn is_complete(root: Constraint, definitions: [Constraint]) -> Bool {
  defined = definitions.map(_ => true)
  refers_within(root, defined) and every body in definitions { refers_within(body, defined) }
}

// Whether a value passes, given some meaning for patterns and formats.
pub spec fn Document.passes(self, value: Value, matcher: Matcher) -> Bool {
  holds(Context { definitions: @definitions, matcher }, @root, value)
}

// The target has every keyword that the document uses. If it lacks recursion, each definition
// refers only to earlier ones, so none can lead back to itself.
pub spec fn Document.suits(self, target: Target) -> Bool {
  count = @definitions.size
  is_supported(target, count, @root) and every index, body in @definitions {
    is_supported(target, if target.features.has(:recursion) { count } else { index }, body)
  }
}

// Whoever calls this has put the definitions in order, so a flaw here is a bug of ours.
pub fn Document.new(
  take root: Constraint,
  take definitions: List<Constraint>,
  take names: List<Text>,
) -> Document {
  require names.size == definitions.size
  claim result.root == old root
    and result.definitions == old definitions
    and result.names == old names

  defined = definitions.map(_ => true)
  if not root.refers_only_to(defined) { panic("the root refers to a missing definition") }
  for index, body in definitions {
    if not body.refers_only_to(defined) { panic("a definition refers to a missing one") }
    if not body.is_ranked_within(index) { panic("the definitions are out of order") }
  }

  Document { root, definitions, names }
}

// Marks the definitions that the root leads to.
pub fn Document.used_definitions(self) -> List<Bool> {
  claim @is_enough(result)

  var is_used = List.filled(@definitions.size, false), waiting = @root.references()

  // allow(may-not-terminate): each definition adds to `waiting` at most once.
  while waiting.pop() is some(next) {
    invariant is_used.size == @definitions.size
    invariant every index in 0..is_used.size {
      if refers_to(@root, index) { is_used[index] or waiting.has(index) }
    }

    invariant every user in 0..is_used.size {
      every index in 0..is_used.size {
        if is_used[user] and refers_to(@definitions[user], index) {
          is_used[index] or waiting.has(index)
        }
      }
    }

    if is_used[next] { continue }
    is_used[next] = true
    waiting.append(@definitions[next].references())
  }

  is_used
}

// Neither the root nor a marked definition refers to one that isn't marked.
pub spec fn Document.is_enough(self, is_used: [Bool]) -> Bool {
  is_used.size == @definitions.size
    and avoids_unmarked(@root, is_used)
    and every index in 0..is_used.size {
      if is_used[index] { avoids_unmarked(@definitions[index], is_used) }
    }
}

pub spec fn avoids_unmarked(constraint: Constraint, is_used: [Bool]) -> Bool {
  every index in 0..is_used.size {
    if refers_to(constraint, index) { is_used[index] }
  }
}

// Returns the first pattern or format that the root leads to. A residual carries all of the
// original's definitions, whether or not it uses them.
pub fn Document.first_text_check(self) -> TextCheck? {
  if @root.first_text_check() is some(check) { return check }
  for index, is_used in @used_definitions() {
    if is_used and @definitions[index].first_text_check() is some(check) { return check }
  }

  none
}

// Marks the definitions that lead back to themselves.
pub fn Document.recursive_definitions(self) -> List<Bool> {
  references = graph.Graph.of_lists(@definitions.map(body => body.references()))
  references.cycles().map(cycle => cycle is not none)
}

// Adds a number to each name that an earlier one already has.
pub fn unique_names(wanted: [Text]) -> List<Text> {
  var taken = Set<Text>(), repeats = 0
  for stem in wanted {
    var name = stem

    // allow(may-not-terminate): each name that's tried is new, and only so many are taken.
    while taken.has(name) {
      repeats += 1
      name = "{stem}_{repeats}"
    }

    taken.add(name)
  }

  taken.keys()
}
