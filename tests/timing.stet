// The harness for the timed scripts in test/. A limit is on processor time, so a busy machine
// doesn't count against it.

import schemafit { Note, Schema, Target }
import tasks

// How much of a schema or a value is shown in a failure.
const max_shown = 300

pub fn shown(text: Str) -> Str { text.first_bytes(max_shown) }

pub fn described(source: Str, target: Target) -> Text { "{target} and the schema {shown(source)}" }

// Ends the script, and says what went wrong and on which input.
pub fn give_up(problem: Str, input: Str) -> never { panic("{problem}, with {input}") }

// Returns what the work does, or gives up if it panics or takes too long.
pub fn within<R: Copy + Owned, E: Copy>(
  limit: Duration,
  input: Str,
  work: concurrent fn() -> R fails E,
) -> R fails E {
  tasks.isolated(limits: tasks.Limits { cpu: :total(limit) }, work) catch tasks.StopReport(report) {
    give_up("{report}", input)
  }
}

// A translation, with its two schemas as JSON.
pub data Answer { kept: Text, residual: Text, notes: List<Note>, is_exact: Bool }

// Reads, translates and writes a schema within the limit.
pub fn translated(source: Str, target: Target, limit: Duration) -> Answer {
  within(limit, described(source, target), () => {
    translation = Schema.parse(source).translate(target)
    Answer {
      kept: translation.target.json(),
      residual: translation.residual.json(),
      is_exact: translation.is_exact(),
      notes: translation.notes,
    }
  })
}

// The translation has to be exact, and to give the expected target schema.
pub fn check_exact(source: Str, target: Target, expected: Str, limit: Duration) {
  answer = translated(source, target, limit)
  if answer.kept != expected or answer.residual != "true" or not answer.is_exact {
    give_up("got {shown(answer.kept)} and {shown(answer.residual)}", described(source, target))
  }
}
