// Checks a model, and replaces its names with ids.

import ../links { Origin }
import ../model { Definition, Type }
import ../refusal { Reason, Refusal }
import ../target { Builtin }
import ./pattern
import ./terms { Declaration, Head, Native, Shape, ShapeKind, Term }

// What each name refers to. An origin's position in `arities` is its declaration's id.
pub type Scope { builtins: Map<Text, Builtin>, arities: Map<Origin, Int> = Map() }

// Returns a declaration for each definition, and then for each defined builtin that they need.
pub fn resolve(model: [Definition], builtins: Map<Text, Builtin>) -> (Scope, List<Declaration>) {
  var scope = Scope { builtins }, declarations = List<Declaration>()
  for definition in model {
    name = definition.name
    if scope.arities.put(:definition(name), definition.parameters.size) is not none {
      fail Refusal { definition: name, reason: :duplicate_name(name) }
    }
  }

  var waiting = Deque<Definition>()
  for definition in model { waiting.push_back(definition) }
  while waiting.pop_front() is some(definition) {
    scope.add_builtins(definition.body, edit waiting)
    origin = scope.arities.key_at(declarations.size)
    body = scope.body_of(definition) catch reason {
      fail Refusal { definition: definition.name, reason }
    }

    declarations.push(Declaration { origin, parameters: definition.parameters, body })
  }

  (scope, declarations)
}

// Gives an id to each defined builtin that a type is the first to use, and queues its definition.
fn Scope.add_builtins(edit self, written: Type, edit waiting: Deque<Definition>) {
  if written is :builtin(name, _)
      and @builtins.get(name) is some(:defined(definition))
      and not @arities.has(:builtin(name)) {
    @arities[:builtin(name)] = definition.parameters.size
    waiting.push_back(definition)
  }

  match written {
    :builtin(_, arguments) | :named(_, arguments) => {
      for argument in arguments { @add_builtins(argument, edit waiting) }
    }
    :record(fields) => for field in fields { @add_builtins(field.holds, edit waiting) }
    :variant(cases) => for case in cases {
      if case.holds is some(payload) { @add_builtins(payload, edit waiting) }
    }
    :parameter(_) => {}
  }
}

fn Scope.body_of(self, definition: Definition) -> Term fails Reason {
  check_names([definition.name])
  check_names(definition.parameters)
  @term_of(definition.body, definition.parameters)
}

pub fn Scope.term_of(self, written: Type, parameters: [Text]) -> Term fails Reason {
  match written {
    :parameter(name) => {
      Term { head: :parameter(parameters.find(name) else fail :unknown_parameter(name)) }
    }
    :named(name, arguments) => {
      id = @arities.position(:definition(name)) else fail :unknown_type(name)
      if arguments.size != @arities.value_at(id) { fail :wrong_argument_count(name) }
      Term { head: :declared(id), parts: arguments.map(each => @term_of(each, parameters)) }
    }
    :builtin(name, arguments) => {
      // A builtin's name becomes part of a specialization's.
      if not is_valid_name(name) { fail :invalid_name(name) }
      (head, arity) = @find_builtin(name) else fail :unknown_builtin(name)
      if arguments.size != arity { fail :wrong_argument_count(name) }
      Term { head, parts: arguments.map(each => @term_of(each, parameters)) }
    }
    :record(fields) => Term {
      head: shape(:record, fields.map(field => field.name), at => fields[at].is_direct),
      parts: fields.map(field => @term_of(field.holds, parameters)),
    }
    :variant([]) => fail :empty_variant
    :variant(cases) => Term {
      head: shape(:variant, cases.map(case => case.name), at => {
        cases[at].is_direct and cases[at].holds is not none
      }),
      parts: cases.map(case => {
        payload = case.holds else return Term { head: :nothing }
        @term_of(payload, parameters)
      }),
    }
  }
}

// Returns a builtin's head, and how many arguments it takes.
fn Scope.find_builtin(self, name: Str) -> (Head, Int)? {
  match try @builtins.get(name) {
    :native(spelling, storage) => {
      (:native(Native { name, pattern: spelling, storage }), pattern.arity(spelling))
    }
    :defined(definition) => {
      (:declared(try @arities.position(:builtin(name))), definition.parameters.size)
    }
  }
}

fn shape(kind: ShapeKind, take members: List<Text>, is_direct: fn(Int) -> Bool) -> Head
    fails Reason {
  check_names(members)
  var marked = Shape { kind, members }
  for at in 0..marked.members.size {
    if is_direct(at) { marked.mark(at) }
  }

  :shape(marked)
}

fn check_names(names: [Text]) fails Reason {
  var seen = Set<Text>()
  for name in names {
    if not is_valid_name(name) { fail :invalid_name(name) }
    if not seen.add(name) { fail :duplicate_name(name) }
  }
}

// Names go into source text, so anything else could break it or add code to it. A change of case
// drops leading underscores, so a letter has to follow those.
pub fn is_valid_name(name: Str) -> Bool {
  name.bytes.first_where(c => c != '_') is some(first)
    and first.is_letter()
    and name.bytes.all(c => c.is_letter() or c.is_digit() or c == '_')
}
