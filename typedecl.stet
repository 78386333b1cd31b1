// Renders a data model as type declarations in a target language.

pub module

import ./links
import ./model { Definition, Type }
import ./passes/aliases {
  Expansions, bypass_aliases_on_cycles, wrap_recursive_aliases, write_out_aliases,
}
import ./passes/indirection { break_cycles }
import ./passes/instances { Instances }
import ./passes/lift { lift_from_recursive_aliases, lift_shapes }
import ./passes/optionals { Optionals }
import ./passes/ordering { arrange }
import ./passes/places { mark_places, shapes_by_place }
import ./passes/printer { Printer }
import ./passes/recursion { choose_records }
import ./passes/resolve { Scope, resolve }
import ./passes/terms { Shape }
import ./refusal
import ./target { Target }

pub type Link = links.Link
pub type Source = links.Source
pub type Origin = links.Origin
pub type Refusal = refusal.Refusal
pub type Reason = refusal.Reason

pub type Rendering {
  pub readonly text: Text,
  // There's a row for each declaration, in the order of the text.
  pub readonly table: List<Link>,
  scope: Scope,
  written_out: Expansions,
  instances: Instances,
  optionals: Optionals?,
  shapes: Map<Origin, Shape>,
  printer: Printer,
}

pub fn render(model: [Definition], target: Target) -> Rendering fails Refusal {
  // No two types get the same name, and none gets a reserved word.
  claim if succeeds {
    every at, row in result.table {
      not target.type_naming.reserved.has(row.name)
        and every earlier in result.table[..at] { earlier.name != row.name }
    }
  }

  (scope, resolved) = resolve(model, target.builtins)
  var generic = resolved
  mark_places(edit generic)
  records = choose_records(edit generic)
  lift_from_recursive_aliases(edit generic)
  wrap_recursive_aliases(edit generic, records)

  generic = lift_shapes(generic, target)
  written_out = write_out_aliases(edit generic, target)

  instances = Instances.find(generic, written_out, target)
  var emitted = instances.declare_all()
  optionals = Optionals.of(emitted, target)
  if optionals is some(found) {
    for edit declaration in emitted { found.wrap_nested(edit declaration.body) }
  }

  if not target.recurses_through_aliases { bypass_aliases_on_cycles(edit emitted) }
  break_cycles(edit emitted, target)
  steps = arrange(emitted, target)

  printer = Printer.new(emitted, target)
  text = printer.text(steps, emitted)
  table = printer.table(steps, emitted)
  shapes = shapes_by_place(emitted)
  Rendering { text, table, scope, written_out, instances, optionals, shapes, printer }
}

// How code that uses the declarations writes a model type, as in "Vec<Page<User>>" or
// "ListOfPageOfUser". Returns none for a type that the declarations can't express, such as a
// specialization that the model never uses. An inline shape is known by its place and not by its
// members, so look for one in the table.
pub fn Rendering.spelling_of(self, written: Type) -> Text? {
  term = @scope.term_of(written, parameters: []) catch _ { return none }
  if term.has_shape() { return none }
  var emitted = try @instances.express(@written_out.expand(term))
  if @optionals is some(optionals) { optionals.wrap_nested(edit emitted) }
  @printer.spell(emitted, parameters: [])
}

// The emitted name of each field or case, by its name in the model, for the record or variant at
// this place, whether it's named or nested. Returns none if the text has no shape from there.
pub fn Rendering.members_of(self, place: Origin) -> Map<Text, Text>? {
  @printer.members(try @shapes.get(place))
}
