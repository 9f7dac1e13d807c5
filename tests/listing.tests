import random { Rng }
import schemafit { Target }

import ./helpers { exactly, translated }
import ./plain { Plain, items, tree_of }

test "listed values cost no growth" {
  target = Target { features: [:types, :enums], max_growth: 0 }
  expect exactly(`{"type":"integer","minimum":1,"maximum":5}`, target)
    == `{"type":"integer","enum":[1,2,3,4,5]}`
}

test "a range that few values pass is listed if it's at most 100 times max_listed" {
  source =
    `{"type":"integer","minimum":1,"maximum":1000000,"multipleOf":250000,"not":{"const":500000}}`
  target = Target { features: [:types, :enums], max_listed: 10_000 }
  expect exactly(source, target) == `{"type":"integer","enum":[250000,750000,1000000]}`

  (kept, residual, _) = translated(source, Target { ..target, max_listed: 9999 })
  expect kept == `{"type":"integer"}`
  expect residual == `{"minimum":1,"maximum":1000000,"multipleOf":250000,"not":{"enum":[500000]}}`
}

// Returns a check on integers from -150 to 150.
// allow(may-not-terminate): the depth falls.
fn check_on_integers(edit rng: Rng, depth: Int) -> Text {
  leaves: List<Text> = [
    `{"minimum":N}`,
    `{"exclusiveMaximum":N.5}`,
    `{"enum":[N,0,"a"]}`,
    `{"multipleOf":STEP}`,
    `{"multipleOf":STEP}`,
    `{"format":"int8"}`,
    `{"$ref":"#/$defs/even"}`,
  ]
  shapes: List<Text> = [
    `{"allOf":[PART,PART]}`,
    `{"anyOf":[PART,PART]}`,
    `{"oneOf":[PART,PART]}`,
    `{"not":PART}`,
    `{"if":PART,"then":PART,"else":PART}`,
  ]
  if depth == 0 or rng.chance(0.3) {
    steps = ["1", "2", "3", "4", "7", "64", "140", "0.25", "1.5", "2.4", "1e20"]
    return leaves[rng.below(leaves.size)]
      .replace("N", "{rng.between(-150, 150)}")
      .replace("STEP", steps[rng.below(steps.size)])
  }

  pieces = shapes[rng.below(shapes.size)].split_text("PART").list()
  pieces[0] + pieces[1..].map(piece => check_on_integers(edit rng, depth - 1) + piece).join("")
}

test "a long range is listed with just the values that pass, if there are few enough" (seed: Int) {
  var rng = random.new(seed)
  check = check_on_integers(edit rng, 3)
  source = `{"type":"integer","minimum":-150,"maximum":150,"allOf":[CHECK],"$defs":{"even":{"multipleOf":2}}}`.replace(
    "CHECK",
    check,
  )
  original = Plain.of(source)
  passing = List.filled_by(301, at => "{at - 150}").filter(value => original.accepts(value))

  // A format's verdict isn't relied on, and an enum's own values don't count.
  if passing.size < 5 or check.contains("format") or check.contains("enum") {
    (kept, residual, _) = translated(source, Target { features: [:types, :enums], max_listed: 301 })
    expect passing == List
      .filled_by(301, at => "{at - 150}")
      .filter(value => Plain.of(kept).accepts(value) and Plain.of(residual).accepts(value))
    return
  }

  target = Target { features: [:types, :enums, :conjunctions], max_listed: passing.size }
  (kept, residual, _) = translated(source, target)
  expect residual == "true"
    and items(tree_of(kept).get("enum") else :null).map(item => item.json()) == passing

  too_small = Target { ..target, max_listed: passing.size - 1 }
  expect translated(source, too_small).0 == `{"type":"integer"}`
}
