// Translates a large schema within a time limit, and checks values against the JSON that comes out.

import schemafit { Schema, Target, default_max_depth }

import ./keywords { features_in }
import ./plain { tree_of }
import ./samples { matches }
import ./timing { described, give_up, shown, translated }

// `good` and `bad` are values that the source accepts and rejects. A case may say whether its
// translation is exact, and have a limit other than its script's usual one.
pub data Case {
  name: Text,
  source: Text,
  is_exact: Bool? = none,
  good: List<Text>,
  bad: List<Text>,
  limit: Duration? = none,
}

// The schemas that come out, and the values, have to be within `max_depth`.
pub fn Case.check(self, target: Target, usual_limit: Duration, max_depth: Int = default_max_depth) {
  started = Clock.monotonic()
  answer = translated(@source, target, @limit else usual_limit)
  size = answer.kept.size + answer.residual.size
  Console.print("{@name}: {size} bytes in {(Clock.monotonic() - started).ms()} ms")
  _ = Stdout.flush()

  input = described(@source, target)
  if answer.is_exact != answer.notes.is_empty() { give_up("a loss has no note", input) }
  if @is_exact is some(is_exact) and is_exact != (answer.residual == "true") {
    give_up("the residual is {shown(answer.residual)}", input)
  }

  if not Set.of(target.features).has_all(features_in(tree_of(answer.kept))) {
    give_up("the target schema has a keyword that the target lacks", input)
  }

  kept = Schema.parse(answer.kept, max_depth).validator_with(matches)
  residual = Schema.parse(answer.residual, max_depth).validator_with(matches)
  for value in @good + @bad {
    verdicts = [kept.accepts(value, max_depth), residual.accepts(value, max_depth)]
    if verdicts.has(false) == @good.has(value) {
      give_up("the verdict on {shown(value)} is wrong", input)
    }
  }
}
