// Translates schemas that repeat a random shape many times, each within a limit on processor time.
// Work that doubles with each level, or multiplies with each branch, doesn't show on the small
// schemas that the other random tests draw. Nor does depth that adds up from one definition to the
// next.

import random { Rng }
import schemafit { Feature, Schema, Target }

import /tests/samples { Sampler }
import /tests/timing { within }

const tower_count = 1000
const tower_height = 40
const choice_count = 20
const choice_width = 100
const chain_count = 20

// The slowest takes a tenth of this, or less.
const time_limit = 10s

// HERE is the level below, and each OTHER is another schema.
const shapes: List<Text> = [
  `{"allOf":[OTHER,HERE]}`,
  `{"anyOf":[HERE,OTHER]}`,
  `{"oneOf":[HERE,OTHER]}`,
  `{"oneOf":[OTHER,HERE,OTHER]}`,
  `{"not":HERE}`,
  `{"if":HERE,"then":OTHER,"else":OTHER}`,
  `{"if":OTHER,"then":HERE}`,
  `{"if":OTHER,"then":OTHER,"else":HERE}`,
  `{"dependentSchemas":{"a":HERE}}`,
  `{"type":"object","required":["a"],"properties":{"a":HERE,"b":OTHER}}`,
  `{"additionalProperties":HERE}`,
  `{"prefixItems":[OTHER],"items":HERE}`,
  `{"contains":HERE}`,
]

const leaves: List<Text> = [
  `{"type":"null"}`,
  `{"type":["number","array"]}`,
  `{"type":"object","required":["a"]}`,
  `{"type":"integer","minimum":1,"maximum":5}`,
  `{"enum":[true,"a"]}`,
  `{"exclusiveMinimum":0}`,
  `{"pattern":"a"}`,
  `{"uniqueItems":true}`,
]

fn pick(edit rng: Rng, choices: [Text]) -> Text { choices[rng.below(choices.size)] }

// Returns a level of one or two shapes. It has HERE more than once only if it `may_branch`.
fn level(edit rng: Rng, may_branch: Bool) -> Text {
  outer = if rng.chance(0.5) { pick(edit rng, shapes) } else { "HERE" }
  pieces = outer.replace("HERE", pick(edit rng, shapes)).split_text("OTHER").list()
  var filled: Text = pieces[0]
  for piece in pieces[1..] {
    filled.add(if may_branch and rng.chance(0.5) { "HERE" } else { pick(edit rng, leaves) })
    filled.add(piece)
  }

  filled
}

fn reference(index: Int) -> Text { `{"$ref":"#/$defs/N"}`.replace("N", "{index}") }

fn with_definitions(root: Str, bodies: [Text]) -> Text {
  named = List.filled_by(bodies.size, at => "\"{at}\":{bodies[at]}")
  `{"allOf":[ROOT],"$defs":{ALL}}`.replace("ROOT", root).replace("ALL", named.join(","))
}

// Each level is either written inside the one above, or is a definition of its own.
fn tower(edit rng: Rng) -> Text {
  is_linked = rng.chance(0.5)
  step = level(edit rng, may_branch: is_linked)
  var bottom = pick(edit rng, leaves)
  if is_linked {
    levels = List.filled_by(tower_height, at => step.replace("HERE", reference(at + 1)))
    return with_definitions(reference(0), levels + [bottom])
  }

  for _ in 0..tower_height { bottom = step.replace("HERE", bottom) }
  bottom
}

// A choice between many kinds of object, each of which contains the choice again.
fn syntax_tree(edit rng: Rng) -> Text {
  child = pick(edit rng, [`{"$ref":"#"}`, `{"type":"array","items":{"$ref":"#"}}`])
  node = `{"type":"object","properties":{"kind":{"const":KIND},"child":CHILD,"other":OTHER}}`
  nodes = List.filled_by(choice_width, kind => {
    node.replace("KIND", "{kind}").replace("CHILD", child).replace("OTHER", pick(edit rng, leaves))
  })

  choice = pick(edit rng, [`{"oneOf":[ALL]}`, `{"anyOf":[ALL]}`])
  with_definitions(choice.replace("ALL", List.filled_by(nodes.size, reference).join(",")), nodes)
}

// Forty definitions of up to 100 levels each, which would add up if they were all inlined.
fn chain(edit rng: Rng) -> Text {
  places: List<Text> = [
    `{"items":HERE}`,
    `{"prefixItems":[HERE]}`,
    `{"properties":{"a":HERE}}`,
    `{"additionalProperties":HERE}`,
  ]
  links = List.filled_by(40, at => {
    var body = reference(at + 1)
    for _ in 0..rng.between(1, 100) { body = pick(edit rng, places).replace("HERE", body) }
    body
  })

  with_definitions(reference(0), links + [pick(edit rng, leaves)])
}

// A definition is only inlined in the first 1,000 levels, each of which is one or two of JSON.
fn check_depth(source: Str) {
  translation = Schema.parse(source).translate(Target.without([:references]))
  for schema in [translation.target, translation.residual] {
    _ = Schema.parse(schema.json(), max_depth: 2 * (1000 + 100))
  }
}

// A random schema is shown whole, so that it can be tried again.
fn check(source: Str, target: Target) {
  _ = within(time_limit, "{target} and the schema {source}", () => {
    Schema.parse(source).translate(target).is_exact()
  })
}

fn main() {
  // A small max_growth keeps the work that it allows from hiding any that it doesn't limit.
  for seed in 0..tower_count {
    var rng = random.new(seed), sampler = Sampler(seed)
    check(tower(edit rng), sampler.target())
  }

  // These targets have no way to make a choice, so it has to be flattened.
  choosing: List<Feature> = [:alternatives, :exclusive_alternatives, :negation, :conditionals]
  for seed in 0..choice_count {
    var rng = random.new(seed), sampler = Sampler(seed)
    features = sampler.target().features.filter(feature => not choosing.has(feature))
    check(syntax_tree(edit rng), Target { features })
  }

  for seed in 0..chain_count {
    var rng = random.new(seed)
    check_depth(chain(edit rng))
  }
}
