// Says why a model can't be rendered, and in which of its definitions, if it's about one.
pub data Refusal { definition: Text, reason: Reason }

pub type Reason =
  | invalid_name(Text)
  | duplicate_name(Text)
  | unknown_type(Text)
  | unknown_parameter(Text)
  | unknown_builtin(Text)
  | wrong_argument_count(Text)
  | empty_variant
  | alias_of_itself
  | grows_endlessly
  | needs_pointer
  // A cycle needs a pointer, and each member that could take one is direct.
  | direct_cycle
  | needs_forward_declaration
  // Each module depends on the next, and the last on the first. The definition makes the first
  // link.
  | module_cycle(List<Text>)
  | needs_modules

pub Refusal is Shown {
  fn text(self) -> Text {
    explanation: Text = match @reason {
      :invalid_name(name) => "\"{name}\" isn't a valid name"
      :duplicate_name(name) => "the name {name} is given twice"
      :unknown_type(name) => "no type is named {name}"
      :unknown_parameter(name) => "no parameter is named {name}"
      :unknown_builtin(name) => "the target has no builtin named {name}"
      :wrong_argument_count(name) => "{name} is given the wrong number of arguments"
      :empty_variant => "a variant has no cases"
      :alias_of_itself => "the alias is only another name for itself"
      :grows_endlessly => "the type uses itself with ever larger arguments"
      :needs_pointer => "the type would contain itself, and the target has no pointers"
      :direct_cycle => "the type would contain itself, and its direct members can't take a pointer"
      :needs_forward_declaration => "the type needs a forward declaration, and the target has none"
      :module_cycle(modules) => "the modules {modules.join(", ")} depend on each other in a cycle"
      :needs_modules => return "files need modules, and the target doesn't describe them"
    }

    "in {@definition}: {explanation}"
  }
}
