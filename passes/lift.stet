// Gives inline shapes declarations of their own. Those go after the others, which keep their ids.

import ../target { Storage, Target }
import ./graphs { alias_graph }
import ./parameters { Parameter, Passage, reached_parameters }
import ./terms { Declaration, Head, Shape, Term }

// Naming a recursive alias's shapes may save it from being turned into a record. That decides what
// data it holds, so the target has no say.
pub fn lift_from_recursive_aliases(edit declarations: List<Declaration>) {
  for id, cycle in alias_graph(declarations).cycles() {
    if cycle is none { continue }
    recursive = declarations[id]
    body = lift_outermost(edit declarations, recursive.body, recursive.parameters)
    declarations[id].body = body
  }
}

fn lift_outermost(edit declarations: List<Declaration>, term: Term, parameters: [Text]) -> Term {
  if term.head is :shape(_) { return declare(edit declarations, term, parameters) }
  parts = term.parts.map(part => lift_outermost(edit declarations, part, parameters))
  Term { head: term.head, parts }
}

// Lifts each shape that the target can't write in place.
pub fn lift_shapes(declarations: [Declaration], target: Target) -> List<Declaration> {
  kept = reached_parameters(declarations, (_, head, at) => past_aliases(head, at, declarations))
  var lifter = Lifter { target, declarations, kept }
  for id, declaration in declarations {
    lifter.parameters = declaration.parameters
    body = if declaration.body.head is :shape(shape) {
      lifter.lift_members(shape, declaration.body.parts)
    } else {
      // An alias may be written out in a specialization's arguments.
      needs_name = target.generics is none
      lifter.lift(declaration.body, needs_name, is_held: false)
    }

    lifter.declarations[id].body = body
  }

  lifter.declarations
}

// Whether a part of a term is still there once aliases are written out.
fn past_aliases(head: Head, position: Int, declarations: [Declaration]) -> Passage {
  match head {
    :declared(declaration) if declarations[declaration].is_alias() => {
      :through(Parameter { declaration, position })
    }
    else => :open
  }
}

// An alias ignores a parameter that isn't in `kept`. `parameters` are those of the definition
// that's being worked on.
type Lifter {
  target: read Target,
  declarations: List<Declaration>,
  kept: Set<Parameter>,
  parameters: List<Text> = [],
}

fn Lifter.lift_members(edit self, shape: Shape, parts: [Term]) -> Term {
  is_held = @storage(shape) == :by_value
  Term { head: :shape(shape), parts: parts.map(part => @lift(part, needs_name: false, is_held)) }
}

// `is_held` is whether the record or variant that's being declared surely holds the term by value.
fn Lifter.lift(edit self, term: Term, needs_name: Bool, is_held: Bool) -> Term {
  :shape(shape) = term.head else {
    // A specialization is named after its arguments, and each use of one has to be the same type.
    is_specialized = term.head is :declared(_) and @target.generics is none
    holds_parts = is_held and term.head is :native(native) and native.storage == :by_value
    var parts = term.parts.map(part => @lift(part, needs_name or is_specialized, holds_parts))

    // A shape around an ignored argument mustn't take its parameters, or it could seem to grow.
    for at in 0..parts.size {
      if not past_aliases(term.head, at, @declarations).is_open(@kept) {
        parts[at] = Term { head: :nothing }
      }
    }

    return Term { head: term.head, parts }
  }

  body = @lift_members(shape, term.parts)
  if @can_nest(shape, is_held) and not needs_name { return body }
  declare(edit @declarations, body, @parameters)
}

fn Lifter.can_nest(self, shape: Shape, is_held: Bool) -> Bool {
  // If its members can't take a pointer, one may have to point to the shape, by its name.
  if not shape.marks.is_empty() { return false }

  // A target that reads in order lays a shape out where it's written, even behind a pointer. That's
  // too early if the shape holds the type that it's in.
  if @target.visibility != :everywhere and @storage(shape) == :by_value and not is_held {
    return false
  }

  match shape.kind {
    :record => @target.records.nest is not none
    :variant => @target.variants.nest is not none
  }
}

fn Lifter.storage(self, shape: Shape) -> Storage {
  match shape.kind {
    :record => @target.records.storage
    :variant => @target.variants.storage
  }
}

// Declares a shape, and returns a reference to it. It only takes the parameters that it mentions,
// so that it isn't specialized for arguments that make no difference to it.
fn declare(edit declarations: List<Declaration>, body: Term, in_scope: [Text]) -> Term {
  :shape(Shape { place: some(place), .. }) = body.head else panic("it's an inline shape")
  mentioned = body.parameters()
  var parameters = List<Text>(), arguments = List<Term>(), renumbered = List<Term>()
  for at, name in in_scope {
    renumbered.push(Term { head: :parameter(parameters.size) })
    if mentioned.has(at) {
      parameters.push(name)
      arguments.push(Term { head: :parameter(at) })
    }
  }

  origin = place.value
  declarations.push(Declaration { origin, parameters, body: body.applied_to(renumbered) })
  Term { head: :declared(declarations.size - 1), parts: arguments }
}
