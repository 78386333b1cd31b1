// Renders a model, and looks at the outcome in the ways that several tests need.

import ../../model { Definition }
import ../../passes/pipeline { plan, prepare }
import ../../target { Target }
import ../../typedecl { Link, Refusal, render }

pub fn check_lines(model: [Definition], target: Target, wanted: [Text]) {
  text = render(model, target).text
  expect wanted.filter(line => text.lines().all(other => other.trim() != line)) == []
}

pub fn refusal_of(model: [Definition], target: Target) -> Refusal? {
  _ = render(model, target) catch refusal { return refusal }
  none
}

// The text and the table, if a type could hold any number of values of its group.
pub fn with_no_bound(model: [Definition], target: Target) -> (Text, List<Link>) {
  (scope, generic) = prepare(model, target)
  (emitted, steps, lookups) = plan(scope, generic, target, max_held: 1 << 40)
  (lookups.printer.text(steps, emitted), lookups.printer.table(steps, emitted))
}
