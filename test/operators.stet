// Translates recursive choices with the tag at each place among a branch's properties, each within
// a limit on processor time.

import json { Tree }
import schemafit { Target }

import /tests/plain { items, members, tree_of }
import /tests/templates { with_list }
import /tests/timing { described, give_up, translated }

// The slowest takes a tenth of this, and the 70 plain operators take about 0.2 s.
const time_limit = 5s

// What the operands of each branch are, and its tag, in which THIS is the branch's number.
data Shape { operand: Text = `{"$ref":"#"}`, tag: Text = `{"const":"oTHIS"}` }

fn expression(shape: Shape, count: Size, tag_at: Size) -> Text {
  var names: List<Text> = [`"left"`, `"right"`]
  names.insert(tag_at, `"op"`)
  fields = names.map(name => "{name}:{if name == `"op"` { shape.tag } else { shape.operand }}")
  branch = `{"type":"object","properties":{FIELDS},"required":[KEYS],"additionalProperties":false}`
    .replace("FIELDS", fields.join(","))
    .replace("KEYS", names.join(","))
  with_list(`{"oneOf":[LIST,{"type":"number"}]}`, count, branch)
}

// Writes JSON with its members and its items sorted.
// allow(may-not-terminate): it walks a tree.
fn unordered(node: Tree) -> Text {
  match node {
    :list(_) => "[{items(node).map(unordered).sorted().join(",")}]"
    :object(_) =>
      "({members(node).map(((name, part)) => "{name}:{unordered(part)}").sorted().join(",")})"
    else => node.json()
  }
}

// Returns the target schema, the residual and the notes, apart from their order.
fn unordered_answer(source: Str, target: Target) -> List<Text> {
  answer = translated(source, target, time_limit)
  [unordered(tree_of(answer.kept)), unordered(tree_of(answer.residual))]
    + answer.notes.map(note => "{note.path} {unordered(tree_of(note.check))} {note.cause}").sorted()
}

fn check(shape: Shape, count: Size, target: Target) {
  expected = unordered_answer(expression(shape, count, 0), target)
  for tag_at in [1, 2] {
    source = expression(shape, count, Size(tag_at))
    if unordered_answer(source, target) != expected {
      give_up("the tag's place matters", described(source, target))
    }
  }
}

const no_recursion = Target.without([:recursion])

const no_choices =
  Target.without([:recursion, :alternatives, :exclusive_alternatives, :negation, :conditionals])

const operands: List<Text> = [
  `{"$ref":"#"}`,
  `{"type":"array","items":{"$ref":"#"}}`,
  `{"oneOf":[{"$ref":"#"},{"type":"null"}]}`,
]

const tags: List<Text> = [
  `{"const":THIS}`,
  `{"type":"string","enum":["aTHIS","bTHIS"]}`,
  `{"type":"integer","minimum":THIS,"maximum":THIS}`,
  `{"type":"object","required":["k"],"properties":{"k":{"const":THIS}}}`,
]

const other_targets: List<Target> = [
  Target.without([:references]),
  Target.without([:recursion, :exclusive_alternatives]),
  Target.without([:recursion, :conjunctions, :boolean_schemas]),
  Target { features: [:types, :enums, :properties, :required] },
]

fn main() {
  for target in [no_recursion, no_choices] { check(Shape {}, 70, target) }

  // Each operand meets each tag, and each of them meets most of the targets.
  targets = [no_recursion, no_choices] + other_targets
  for row, operand in operands {
    for column, tag in tags {
      for step in [0, 3] {
        check(Shape { operand, tag }, 50, targets[(row + column + step) % targets.size])
      }
    }
  }
}
