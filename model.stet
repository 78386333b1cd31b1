// A data model is a list of definitions, written without any target language in mind.

pub module

// A definition whose body is neither a record nor a variant is an alias. Its module only matters
// when the model is rendered as files.
pub data Definition { name: Text, parameters: List<Text> = [], body: Type, module: Text = "types" }

pub type Type =
  | builtin(Text, List<Type>)  // A type that each target provides, and its arguments.
  | named(Text, List<Type>)    // One of the model's definitions, and its arguments.
  | parameter(Text)
  | record(List<Field>)
  | variant(List<Case>)

// A direct member gets no added pointer, either around its type or inside it.
pub data Field { name: Text, holds: Type, is_direct: Bool = false }
pub data Case { name: Text, holds: Type? = none, is_direct: Bool = false }

pub fn record(name: Str, fields: [Field], parameters: [Text] = []) -> Definition {
  Definition { name, parameters, body: :record(fields) }
}

pub fn variant(name: Str, cases: [Case], parameters: [Text] = []) -> Definition {
  Definition { name, parameters, body: :variant(cases) }
}

pub fn alias(name: Str, take body: Type, parameters: [Text] = []) -> Definition {
  Definition { name, parameters, body }
}

pub fn in_module(module: Str, definitions: [Definition]) -> List<Definition> {
  definitions.map(definition => Definition { ..definition, module })
}

pub fn field(name: Str, take holds: Type, is_direct: Bool = false) -> Field {
  Field { name, holds, is_direct }
}

pub fn case(name: Str, take holds: Type? = none, is_direct: Bool = false) -> Case {
  Case { name, holds, is_direct }
}

pub fn named(name: Str, arguments: [Type] = []) -> Type { :named(name, arguments) }
pub fn parameter(name: Str) -> Type { :parameter(name) }
pub fn builtin(name: Str, arguments: [Type] = []) -> Type { :builtin(name, arguments) }

// Every target that comes with this package provides these builtins.
pub const boolean: Type = builtin("boolean")
pub const int32: Type = builtin("int32")
pub const int64: Type = builtin("int64")
pub const float64: Type = builtin("float64")
pub const string: Type = builtin("string")

pub fn list(item: Type) -> Type { builtin("list", [item]) }
pub fn optional(value: Type) -> Type { builtin("optional", [value]) }

// The keys are strings, since languages disagree on what else can be a key.
pub fn map(value: Type) -> Type { builtin("map", [value]) }
