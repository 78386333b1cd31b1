// Describes a target language: what it can do, and how it writes each thing.

pub module

import ./links
import ./model { Definition }
import ./passes/pattern

pub type Module = links.Module

// A type that holds another by value has to know its size. One that holds it indirectly, as a
// pointer or a growable list does, only has to know its name.
pub type Storage = by_value | indirect

// A target has an ability if it says how to write it, and lacks it if that's none. Its functions
// are given names and types that are already spelled in the language.
pub data Target {
  // This goes before the declarations, and holds such things as imports.
  preamble: Text = "",
  builtins: Map<Text, Builtin>,
  records: Form<WrittenField>,
  variants: Form<WrittenCase>,
  // Writes an alias of a type. Without this, an alias is written out wherever it's used.
  aliases: (fn(Heading, Str) -> Text)? = none,
  // If this is false, an alias that a recursive type goes through is still declared, but it's
  // written out wherever it's used.
  recurses_through_aliases: Bool = true,
  // Writes a generic type's name with its arguments. Without this, generic types are specialized.
  generics: (fn(Str, [Text]) -> Text)? = none,
  // Writes a pointer to a type. Without this, a type that would contain itself is refused.
  pointer: (fn(Str) -> Text)? = none,
  visibility: Visibility = :after_its_end,
  type_naming: Naming = Naming {},
  scoping: Scoping = Scoping {},
  // This goes around an optional that another holds directly, for a language where the two would
  // otherwise share one empty value. It's taken to hold the optional by value.
  optional_wrapper: Wrapper? = none,
  // Without this, a model can only be rendered as one text.
  modules: Modules? = none,
}

// A pattern in which $1 stands for the type that's wrapped, as in "Some<$1>".
pub type Wrapper = Text where pattern.arity(it) == 1

// How a target writes a model as a file for each module.
pub data Modules {
  path: PathPattern,
  // Writes a file's preamble, given its module's name. Without this, each has the target's.
  preamble: (fn(Str) -> Text)? = none,
  write_import: fn(Import) -> Text,
  // Writes a module's name before a type's. Without this, an imported type's name stands alone.
  qualify: (fn(Str, Str) -> Text)? = none,
  // Whether modules may depend on each other in a cycle.
  allows_cycles: Bool = false,
  naming: Naming = Naming {},
  index: Index? = none,
}

// A last file that lists the others. `write` is given their modules' names, in order.
pub data Index { path: Text, write: fn([Text]) -> Text }

// A pattern in which $1 stands for a module's name, as in "$1.h". So no two names get one path.
pub type PathPattern = Text where pattern.arity(it) == 1

pub type Import = links.Import

// Where a definition's name can be used without a forward declaration.
pub type Visibility = everywhere | from_its_start | after_its_end

// How a target treats records, or variants.
pub data Form<Member> {
  declare: fn(Heading, [Member]) -> Text,
  // Writes one inside another type, with no name. Without this, each is declared by itself.
  nest: (fn([Member]) -> Text)? = none,
  // Writes a forward declaration. Without this, a cycle that needs one is refused.
  forward: (fn(Heading) -> Text)? = none,
  // How one holds its members. That's indirectly in a language whose values are all references.
  storage: Storage = :by_value,
  member_naming: Naming = Naming {},
}

// What a target is told about a declaration, apart from its body.
pub data Heading {
  name: Text,
  parameters: List<Text>,
  // The parameters that the body ignores, or only passes around a cycle.
  unused_parameters: List<Text>,
  was_forward_declared: Bool = false,
}

pub data WrittenField { name: Text, holds: Text }
pub data WrittenCase { name: Text, holds: Text? }

pub type Builtin =
  // The language has this type. In its pattern, $1 to $9 stand for its arguments.
  | native(Text, Storage)
  // The language lacks it, so this is emitted under the builtin's name if the model uses it.
  | defined(Definition)

// A native type that takes no arguments.
pub fn scalar(spelling: Str) -> Builtin { :native(spelling, :by_value) }

// A name that's reserved once it's in this casing gets an underscore after it.
pub data Naming { casing: Casing = :as_written, reserved: Set<Text> = Set() }
pub type Casing = as_written | pascal | camel | snake

// How the name of a declared record's or variant's member can meet a type's. By default it can't.
pub data Scoping {
  // Each case may also have a tag, in the same scope as the types.
  tags: Tags? = none,
  // If this is true, a field can't have the name of a type that its record is written with, and no
  // member can have a parameter's.
  members_hide_types: Bool = false,
  // The types and the fields that the target itself declares inside each variant. They'd hide a
  // type that it's written with, and it can't have one of those types' names itself.
  variant_types: List<Text> = [],
  variant_fields: List<Text> = [],
}

// `reserved_payloads` are only reserved for the cases that hold something, since the others are
// only written as tags.
pub data Tags { pattern: TagPattern, reserved_payloads: Set<Text> = Set() }

// A pattern in which $1 stands for a variant's name and $2 for a case's, as in "$1_$2".
pub type TagPattern = Text where pattern.arity(it) == 2

// The reserved words are separated by whitespace.
pub fn naming(casing: Casing, reserved: Str = "") -> Naming {
  Naming { casing, reserved: word_set(reserved) }
}

internal fn word_set(text: Str) -> Set<Text> {
  var words = Set<Text>()
  for word in text.words() { words.add(word) }
  words
}
