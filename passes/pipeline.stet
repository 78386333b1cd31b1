// Runs the passes that lead from a model to the declarations that are to be written.

import ../links { Origin }
import ../model { Definition, Type }
import ../refusal { Refusal }
import ../target { Target }
import ./aliases { Expansions, bypass_aliases_on_cycles, wrap_recursive_aliases, write_out_aliases }
import ./census { Groups }
import ./indirection { break_cycles }
import ./instances { Instances }
import ./lift { lift_from_recursive_aliases, lift_shapes }
import ./marks { drop_marks, find_covered, mark_builtins }
import ./optionals { Optionals }
import ./ordering { Step, arrange }
import ./places { assign_places, shapes_by_place }
import ./printer { Printer }
import ./recursion { choose_records }
import ./resolve { Scope, resolve }
import ./rules { can_be_written }
import ./sizes { bound_sizes, usual_max_held }
import ./terms { Declaration, Shape, Term }

// Returns a declaration for each definition, then each defined builtin, then each named shape. They
// still mention every alias, but not the arguments that those ignore.
pub fn prepare(model: [Definition], target: Target) -> (Scope, List<Declaration>) fails Refusal {
  (scope, resolved) = resolve(model, target.builtins)
  var generic = resolved
  if target.pointer is none {
    for edit declaration in generic { drop_marks(edit declaration.body) }
  }

  assign_places(edit generic)
  records = choose_records(edit generic)
  lift_from_recursive_aliases(edit generic)
  wrap_recursive_aliases(edit generic, records)
  (scope, lift_shapes(generic, target))
}

// Returns the declarations to emit, and the order to write them in. `max_held` is how many values
// of its own group a type may hold. Only tests change it, to see a model as it is with no bound.
pub fn plan(
  take scope: Scope,
  take generic: List<Declaration>,
  target: Target,
  max_held: Size = usual_max_held,
) -> (List<Declaration>, List<Step>, Lookups) fails Refusal {
  claim if succeeds { can_be_written(result.1, result.0, target) }
  claim if succeeds { identical(result.2.printer.target, target) }

  written_out = write_out_aliases(edit generic, target)
  instances = Instances.find(generic, written_out, target)
  var emitted = instances.declare_all()
  optionals = Optionals.of(emitted, target)
  if optionals is some(found) {
    for edit declaration in emitted { found.wrap_nested(edit declaration.body) }
  }

  if not target.recurses_through_aliases { bypass_aliases_on_cycles(edit emitted) }
  covered = find_covered(emitted, instances)
  mark_builtins(edit emitted, covered, target)
  groups = Groups.of(emitted, target)
  break_cycles(edit emitted, target)
  bound_sizes(edit emitted, groups, covered, target, max_held)
  steps = arrange(emitted, target)

  printer = Printer.new(emitted, target)
  shapes = shapes_by_place(emitted)
  (emitted, steps, Lookups { scope, written_out, instances, optionals, shapes, printer })
}

// What the passes found, which a caller's questions are answered from.
pub type Lookups {
  scope: Scope,
  written_out: Expansions,
  instances: Instances,
  optionals: Optionals?,
  shapes: Map<Origin, Shape>,
  pub readonly printer: Printer,
}

// Returns none for a type that the emitted declarations can't express.
pub fn Lookups.emitted_term(self, written: Type) -> Term? {
  term = @scope.term_of(written, parameters: []) catch _ { return none }
  if term.has_shape() { return none }
  var emitted = try @instances.express(@written_out.expand(term))
  if @optionals is some(optionals) { optionals.wrap_nested(edit emitted) }
  emitted
}

pub fn Lookups.members_of(self, place: Origin) -> Map<Text, Text>? {
  @printer.members(try @shapes.get(place), place)
}
