// Wraps an optional that another holds directly, if the target asks for that.
//
// A generic declaration can't tell whether its argument is an optional. So where it puts a
// parameter directly in one, the wrapper goes around the argument instead.

import ../target { Builtin, Target, Wrapper }
import ./graphs { alias_graph, finishing_order }
import ./parameters { Parameter, gather_parameters }
import ./terms { Declaration, Head, Native, Term }

pub type Optionals {
  wrapper: Wrapper,
  // The name of the native builtin that's the target's optional.
  builtin: Text,
  // The ids of the aliases that stand for an optional.
  aliases: Set<Int> = Set(),
  // The parameters that are put directly in an optional, even by way of other generic types.
  exposed: Set<Parameter> = Set(),
}

// Returns none if the target has no wrapper. An alias that's just its parameter has to have been
// written out, so that whether an alias is an optional doesn't depend on its arguments.
pub fn Optionals.of(declarations: [Declaration], target: Target) -> Optionals? {
  wrapper = try target.optional_wrapper
  var optionals = Optionals { wrapper, builtin: optional_builtin(target.builtins) }
  for id in finishing_order(alias_graph(declarations)) {
    if optionals.is_optional(declarations[id].body.head) { optionals.aliases.add(id) }
  }

  optionals.exposed = gather_parameters(declarations, (exposed, id) => {
    optionals.add_exposed(edit exposed, id, declarations[id].body)
  })

  optionals
}

// A target may define its optional as an alias of another builtin.
fn optional_builtin(builtins: Map<Text, Builtin>) -> Text {
  var name: Text = "optional", seen = Set<Text>()
  while seen.add(name)
      and builtins.get(name) is some(:defined(definition))
      and definition.body is :builtin(other, _) {
    name = other
  }

  name
}

fn Optionals.is_optional(self, head: Head) -> Bool {
  match head {
    :native(native) => native.name == @builtin
    :declared(id) => @aliases.has(id)
    else => false
  }
}

// Whether a term with this head puts the part at this position directly in an optional.
fn Optionals.exposes(self, head: Head, position: Int, exposed: Set<Parameter>) -> Bool {
  match head {
    :declared(declaration) => exposed.has(Parameter { declaration, position })
    else => @is_optional(head)
  }
}

fn Optionals.add_exposed(self, edit exposed: Set<Parameter>, id: Int, term: Term) {
  for at, part in term.parts {
    if part.head is :parameter(position) and @exposes(term.head, at, exposed) {
      exposed.put(Parameter { declaration: id, position })
    }

    @add_exposed(edit exposed, id, part)
  }
}

pub fn Optionals.wrap_nested(self, edit term: Term) {
  for at, edit part in term.parts {
    // allow(may-not-terminate): each call is on a part of the term.
    @wrap_nested(edit part)
    if @is_optional(part.head) and @exposes(term.head, at, @exposed) {
      wrapper = Native { name: "optional wrapper", pattern: copy @wrapper, storage: :by_value }
      inner = replace(edit part, Term { head: :native(wrapper) })
      part.parts.push(inner)
    }
  }
}
