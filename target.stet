// Describes a target language: what it can do, and how it writes each thing.

pub module

import ./model { Definition }

// A type that holds another by value has to know its size. One that holds it indirectly, as a
// pointer or a growable list does, only has to know its name.
pub type Storage = by_value | indirect

pub data Target { builtins: Map<Text, Builtin> }

pub type Builtin =
  // The language has this type. In its pattern, $1 to $9 stand for its arguments.
  | native(Text, Storage)
  // The language lacks it, so this definition is emitted if the model uses it.
  | defined(Definition)

// A native type that takes no arguments.
pub fn scalar(spelling: Str) -> Builtin { :native(spelling, :by_value) }

// A name that's reserved once it's in this casing gets an underscore after it.
pub data Naming { casing: Casing = :as_written, reserved: Set<Text> = Set() }
pub type Casing = as_written | pascal | camel | snake

// The reserved words are separated by whitespace.
pub fn naming(casing: Casing, reserved: Str = "") -> Naming {
  var words = Set<Text>()
  for word in reserved.words() { words.add(word) }
  Naming { casing, reserved: words }
}
