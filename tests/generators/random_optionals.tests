// Makes models in which optionals often hold each other.

import ../../model { Definition, Type, case, field, optional }
import ./random_model { random_model }

pub fn model_with_optionals(seed: Int) -> List<Definition> {
  random_model(seed).map(each => Definition { ..each, body: with_more_optionals(each.body) })
}

fn with_more_optionals(written: Type) -> Type {
  match written {
    :builtin("string", _) => optional(written)
    :builtin("list", arguments) => optional(with_more_optionals(arguments[0]))
    :builtin(name, arguments) => :builtin(name, arguments.map(with_more_optionals))
    :named(name, arguments) => :named(name, arguments.map(with_more_optionals))
    :parameter(_) => written
    :record(fields) =>
      :record(fields.map(each => field(each.name, with_more_optionals(each.holds))))
    :variant(cases) =>
      :variant(cases.map(each => case(each.name, each.holds.map(with_more_optionals))))
  }
}
