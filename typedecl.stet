// Renders a data model as type declarations in a target language.

pub module

import ./links
import ./model { Definition, Type }
import ./passes/files { Placement }
import ./passes/modules { ModuleOrder }
import ./passes/pipeline { Lookups, plan, prepare }
import ./passes/printer { Site }
import ./refusal
import ./target { Target }

pub type Link = links.Link
pub type Source = links.Source
pub type Origin = links.Origin
pub type Module = links.Module
pub type File = links.File
pub type Import = links.Import
pub type Spelling = links.Spelling
pub type Refusal = refusal.Refusal
pub type Reason = refusal.Reason

pub type Rendering {
  pub readonly text: Text,
  // There's a row for each declaration, in the order of the text.
  pub readonly table: List<Link>,
  lookups: Lookups,
}

pub fn render(model: [Definition], target: Target) -> Rendering fails Refusal {
  // No two types get the same name, and none gets a reserved word.
  claim if succeeds {
    every at, row in result.table {
      not target.type_naming.reserved.has(row.name)
        and every earlier in result.table[..at] { earlier.name != row.name }
    }
  }

  (scope, generic) = prepare(model, target)
  (emitted, steps, lookups) = plan(scope, generic, target)
  text = lookups.printer.text(steps, emitted)
  table = lookups.printer.table(steps, emitted)
  Rendering { text, table, lookups }
}

// How code that uses the declarations writes a model type, as in "Vec<Page<User>>" or
// "ListOfPageOfUser". Returns none for a type that the declarations can't express, such as a
// specialization that the model never uses. An inline shape is known by its place and not by its
// members, so look for one in the table.
pub fn Rendering.spelling_of(self, written: Type) -> Text? {
  term = try @lookups.emitted_term(written)
  @lookups.printer.spell(term, Site { parameters: [], qualified: Map() })
}

// The emitted name of each field or case, by its name in the model, for the record or variant at
// this place, whether it's named or nested. Returns none if the text has no shape from there.
pub fn Rendering.members_of(self, place: Origin) -> Map<Text, Text>? { @lookups.members_of(place) }

pub type FileRendering {
  // Each comes after those that it imports, as far as cycles allow.
  pub readonly files: List<File>,
  // This is the table that `render` gives, in the same order.
  pub readonly table: List<Link>,
  lookups: Lookups,
  placement: Placement,
}

// Renders the same declarations as `render` does, in a file for each module that has any.
pub fn render_files(model: [Definition], target: Target) -> FileRendering fails Refusal {
  // As in `render`, no two types get the same name, and none gets a reserved word.
  claim if succeeds {
    every at, row in result.table {
      not target.type_naming.reserved.has(row.name)
        and every earlier in result.table[..at] { earlier.name != row.name }
    }
  }

  claim if target.modules is none { fails }

  syntax = target.modules else fail Refusal { definition: "", reason: :needs_modules }
  (scope, generic) = prepare(model, target)
  modules = ModuleOrder.of(model, generic, syntax.allows_cycles)
  (emitted, steps, lookups) = plan(scope, generic, target)
  placement = Placement.of(emitted, modules, lookups.printer, syntax)
  files = placement.files(steps, emitted, lookups.printer)
  table = lookups.printer.table(steps, emitted)
  FileRendering { files, table, lookups, placement }
}

// The file that declares one of the table's rows.
pub fn FileRendering.file_of(self, row: Link) -> read File? {
  from self

  id = try @lookups.printer.names.types.position(row.name)
  @files[@placement.homes[id]]
}

// How code inside a module writes a model type, or by default code outside them all. Returns none
// where `Rendering.spelling_of` does, and inside a module that the model doesn't have.
pub fn FileRendering.spelling_of(self, written: Type, inside: Module? = none) -> Spelling? {
  @placement.spell(try @lookups.emitted_term(written), inside, @lookups.printer)
}

// This is the same as `Rendering.members_of`.
pub fn FileRendering.members_of(self, place: Origin) -> Map<Text, Text>? {
  @lookups.members_of(place)
}
