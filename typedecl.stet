// Renders a data model as type declarations in a target language.

pub module

import ./links
import ./model { Definition }
import ./passes/aliases { wrap_recursive_aliases, write_out_aliases }
import ./passes/indirection { break_cycles }
import ./passes/instances { Instances }
import ./passes/lift { lift_shapes }
import ./passes/ordering { arrange }
import ./passes/printer { Printer }
import ./passes/resolve { resolve }
import ./refusal
import ./target { Target }

pub type Link = links.Link
pub type Source = links.Source
pub type Origin = links.Origin
pub type Refusal = refusal.Refusal
pub type Reason = refusal.Reason

pub type Rendering {
  pub readonly text: Text,
  // There's a row for each declaration, in the order of the text.
  pub readonly table: List<Link>,
}

pub fn render(model: [Definition], target: Target) -> Rendering fails Refusal {
  (_, resolved) = resolve(model, target.builtins)
  var declarations = lift_shapes(resolved, target)
  wrap_recursive_aliases(edit declarations)
  written_out = write_out_aliases(edit declarations, target)
  declarations = Instances.find(declarations, written_out, target).declare_all()
  break_cycles(edit declarations, target)
  printer = Printer.new(declarations, target)
  var blocks = List<Text>(), table = List<Link>(), forward_declared = Set<Int>()
  if not target.preamble.is_empty() { blocks.push(target.preamble) }
  for step in arrange(declarations, target) {
    declaration = declarations[step.id]
    if step.is_forward {
      blocks.push(printer.forward_declaration(step.id, declaration))
      forward_declared.add(step.id)
    } else {
      blocks.push(printer.definition(step.id, declaration, forward_declared.has(step.id)))
      table.push(printer.link(step.id, declaration))
    }
  }

  Rendering { text: blocks.map(block => "{block}\n").join("\n"), table }
}
