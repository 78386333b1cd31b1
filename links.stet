// The rows of the table that links model types to emitted names.

// `members` has the emitted name of each field or case, by its name in the model.
pub data Link { source: Source, name: Text, members: Map<Text, Text> }

// The model type that a declaration stands for. Only a specialization has arguments.
pub data Source { origin: Origin, arguments: List<Source> = [] }

pub type Origin =
  | definition(Text)
  | builtin(Text)
  // An inline shape has its owner, the member that it's in, and its number among that member's
  // shapes, from 1. The shapes in an alias count as being in a member named "item".
  | inline(Origin, Text, Int)

// A module is known by its name in the model. The generated one has none there.
pub type Module = named(Text) | builtins

// The name that a module is emitted with, unless that has to change.
pub fn Module.wanted_name(self) -> Text {
  if self is :named(name) { name } else { "builtins" }
}

// A target's index file has no module.
pub data File { module: Module?, path: Text, text: Text }

// A module that's needed, with its emitted name, and the sorted names of the types that are used.
pub data Import { module: Module, name: Text, path: Text, types: List<Text> }

// How a type is written somewhere, and the modules that have to be imported there, in order.
pub data Spelling { text: Text, imports: List<Import> }

pub Source is Shown {
  fn text(self) -> Text {
    arguments = @arguments.map(argument => argument.text()).join(", ")
    if @arguments.is_empty() { path(@origin) } else { "{path(@origin)}<{arguments}>" }
  }
}

fn path(origin: Origin) -> Text {
  match origin {
    :definition(name) | :builtin(name) => name
    :inline(owner, member, 1) => "{path(owner)}.{member}"
    :inline(owner, member, number) => "{path(owner)}.{member}#{number}"
  }
}
