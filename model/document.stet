// A whole schema: its root, and the definitions that references point to.

import graph

import ./constraint { Constraint, refers_within }
import ./meaning { Context, Matcher, holds, is_ordered }
import ./target { Target, is_supported }
import ./value { Value }

pub type Document {
  pub readonly root: Constraint,
  pub readonly definitions: List<Constraint>,
  pub readonly names: List<Text>,  // Each definition has a different one.
} where names.size == definitions.size
  claim is_ordered(@definitions)
  claim is_complete(@root, @definitions)

// No reference points past the last definition.
pub spec fn is_complete(root: Constraint, definitions: [Constraint]) -> Bool {
  defined = definitions.map(_ => true)
  refers_within(root, defined) and every body in definitions { refers_within(body, defined) }
}

// Whether a value passes, given some meaning for patterns and formats.
pub spec fn Document.passes(self, value: Value, matcher: Matcher) -> Bool {
  holds(Context { definitions: @definitions, matcher }, @root, value)
}

// The target has every keyword that the document uses. If it lacks recursion, each definition
// refers only to earlier ones, so none can lead back to itself.
pub spec fn Document.suits(self, target: Target) -> Bool {
  count = @definitions.size
  is_supported(target, count, @root) and every index, body in @definitions {
    is_supported(target, if target.features.has(:recursion) { count } else { index }, body)
  }
}

// Whoever calls this has put the definitions in order, so a flaw here is a bug of ours.
pub fn Document.new(
  take root: Constraint,
  take definitions: List<Constraint>,
  take names: List<Text>,
) -> Document {
  require names.size == definitions.size
  claim result.root == old root and result.definitions == old definitions

  defined = definitions.map(_ => true)
  if not root.refers_only_to(defined) { panic("the root refers to a missing definition") }
  for index, body in definitions {
    if not body.refers_only_to(defined) { panic("a definition refers to a missing one") }
    if not body.is_ranked_within(index) { panic("the definitions are out of order") }
  }

  Document { root, definitions, names }
}

// Marks the definitions that the root leads to.
pub fn Document.used_definitions(self) -> List<Bool> {
  // allow(slow-guard): it looks at each of the root's references once.
  @reference_graph().reached(@root.references())
}

// Marks the definitions that lead back to themselves.
pub fn Document.recursive_definitions(self) -> List<Bool> {
  @reference_graph().cycles().map(cycle => cycle is not none)
}

fn Document.reference_graph(self) -> graph.Graph {
  graph.Graph.of_lists(@definitions.map(body => body.references()))
}

// Adds a number to each name that an earlier one already has.
pub fn unique_names(wanted: [Text]) -> List<Text> {
  var taken = Set<Text>(), repeats = 0
  for stem in wanted {
    var name = stem

    // allow(may-not-terminate): each name that's tried is new, and only so many are taken.
    while taken.has(name) {
      repeats += 1
      name = "{stem}_{repeats}"
    }

    taken.add(name)
  }

  taken.keys()
}
