// Chooses what to emit. That's each declaration as it is, if the target has generics, and otherwise
// a specialization of it for each list of arguments that it's used with.

import ../links { Source }
import ../target { Target }
import ./aliases { Expansions }
import ./growth { check_growth }
import ./parameters { Parameter, reached_parameters }
import ./terms { Declaration, Term }

// `arguments` is empty unless this is a specialization.
data Instance { declaration: Int, arguments: List<Term> = [] }

pub type Instances {
  declarations: List<Declaration>,
  specializes: Bool,
  // Aliases are written out in a specialization's arguments, so that two spellings of one type
  // share an instance.
  in_arguments: Expansions,
  // An instance's position here is its id in the later passes.
  found: Set<Instance>,
}

// Finds all that the model's definitions need, with those definitions first.
pub fn Instances.find(
  take declarations: List<Declaration>,
  written_out: Expansions,
  target: Target,
) -> Instances {
  check_growth(declarations)  // Otherwise the search below might never end.

  specializes = target.generics is none
  in_arguments = Expansions.of(declarations, (_, _) => specializes)
  roots = List.filled_by(declarations.size, id => Instance { declaration: id }).filter(root => {
    declaration = declarations[root.declaration]
    declaration.origin is :definition(_) and (not specializes or declaration.parameters.is_empty())
  })

  found = Set.of(roots.filter(root => not written_out.has(root.declaration)))
  var instances = Instances { declarations, specializes, in_arguments, found }

  // An alias that's written out isn't emitted, but what it stands for has to be.
  for root in roots {
    if written_out.has(root.declaration) { instances.add_used_by(instances.body_of(root)) }
  }

  var done = 0
  while done < instances.found.size {
    instances.add_used_by(instances.body_of(instances.found.key_at(done)))
    done += 1
  }

  instances
}

fn Instances.add_used_by(edit self, term: Term) {
  if term.head is :declared(id) {
    @found.put(@instance(id, term.parts))
    if @specializes { return }
  }

  for part in term.parts { @add_used_by(part) }
}

fn Instances.instance(self, declaration: Int, arguments: [Term]) -> Instance {
  if not @specializes { return Instance { declaration } }
  Instance { declaration, arguments: arguments.map(argument => @in_arguments.expand(argument)) }
}

fn Instances.body_of(self, instance: Instance) -> Term {
  body = @declarations[instance.declaration].body
  if @specializes { body.applied_to(instance.arguments) } else { body }
}

// Returns a declaration for each instance. They refer to each other by the instances' ids.
pub fn Instances.declare_all(self) -> List<Declaration> {
  @found.map(instance => {
    generic = @declarations[instance.declaration]
    Declaration {
      origin: generic.origin,
      arguments: instance.arguments.map(argument => @source_of(argument)),
      parameters: if @specializes { [] } else { generic.parameters },
      body: @translate(@body_of(instance)) else panic("all that an instance uses was found"),
    }
  })
}

// For each specialization, the ids of the instances in the arguments that it's written with, apart
// from those that it ignores. An inline shape is only written with any by way of an alias.
pub fn Instances.written_arguments(self) -> List<List<Int>> {
  used = reached_parameters(@declarations, (_, head, position) => match head {
    :declared(declaration) => :through(Parameter { declaration, position })
    else => :open
  })

  aliases =
    Set.of(@declarations.filter_map(each => if each.is_alias() { each.origin } else { none }))
  @found.map(instance => {
    var ids = List<Int>()
    declaration = instance.declaration
    if @declarations[declaration].origin is :inline(owner, _, _) and not aliases.has(owner) {
      return ids
    }

    for position, argument in instance.arguments {
      if not used.has(Parameter { declaration, position }) { continue }
      translated = @translate(argument) else panic("all that an instance uses was found")
      ids.append(translated.mentions())
    }

    ids
  })
}

// Translates a caller's term. An alias that wasn't specialized may stand for a type that was.
pub fn Instances.express(self, term: Term) -> Term? {
  @translate(term) else @translate(@in_arguments.expand(term))
}

// Makes a term refer to instances. Returns none if it needs one that the model doesn't.
fn Instances.translate(self, term: Term) -> Term? {
  var translated = Term { head: term.head }
  if term.head is :declared(id) {
    translated.head = :declared(try @found.position(@instance(id, term.parts)))
    if @specializes { return translated }
  }

  for part in term.parts { translated.parts.push(try @translate(part)) }
  translated
}

fn Instances.source_of(self, argument: Term) -> Source {
  arguments = argument.parts.map(part => @source_of(part))
  match argument.head {
    :declared(id) => Source { origin: @declarations[id].origin, arguments }
    :native(native) => Source { origin: :builtin(native.name), arguments }
    else => panic("a specialization's arguments have no parameters, and their shapes were named")
  }
}
