// Puts each emitted declaration in a module's file, and writes the files with their imports.

import ../links { File, Import, Module, Origin, Source, Spelling }
import ../target { Modules }
import ./graphs { positions_in }
import ./modules { ModuleOrder }
import ./naming/names { module_names }
import ./ordering { Step }
import ./pattern
import ./printer { Printer, Site }
import ./rules { can_be_written }
import ./terms { Declaration, Term }

// A file's number is its position in `modules` and in `names`.
pub type Placement {
  syntax: Modules,
  // The modules that have something to declare.
  modules: Set<Module>,
  all_modules: Set<Module>,
  names: List<Text>,
  // The number of each declaration's file.
  pub readonly homes: List<Int>,
}

pub fn Placement.of(
  declarations: [Declaration],
  sorted: ModuleOrder,
  printer: Printer,
  take syntax: Modules,
) -> Placement {
  positions = positions_in(sorted.order)
  owners = declarations.map(each => {
    last_module(each.origin, each.arguments, sorted, positions) else panic("it isn't native")
  })

  // These are module ids. For names, the model's come in its own order, and before `builtins`.
  has_file = Set.of(owners)
  in_order = Set.of(sorted.order.filter(id => has_file.has(id)))
  by_priority = in_order.keys().sorted_by(id => (sorted.modules.key_at(id) is :builtins, id))
  wanted = by_priority.map(id => sorted.modules.key_at(id).wanted_name())
  taken = if syntax.qualify is none {
    Set<Text>()
  } else {
    printer.names.in_types(declarations, printer.target)
  }

  var names = Map<Int, Text>()
  for at, name in module_names(wanted, syntax, taken) { names[by_priority[at]] = name }

  Placement {
    syntax,
    modules: Set.of(in_order.map(id => sorted.modules.key_at(id))),
    all_modules: sorted.modules,
    names: in_order.map(id => names[id]),
    homes: owners.map(id => in_order.position(id) else panic("each owner has a file")),
  }
}

// The id of whichever comes last, of a type's module and those of its arguments.
fn last_module(origin: Origin, arguments: [Source], sorted: ModuleOrder, positions: [Int]) -> Int? {
  var ids =
    arguments.filter_map(each => last_module(each.origin, each.arguments, sorted, positions))
  if sorted.owner(origin) is some(id) { ids.push(id) }
  ids.max_by(id => positions[id])
}

pub fn Placement.files(
  self,
  steps: [Step],
  declarations: [Declaration],
  printer: Printer,
) -> List<File> {
  proved require can_be_written(steps, declarations, printer.target)

  shares = @share_out(steps)
  var files = List.filled_by(shares.size, file => @file(file, shares[file], declarations, printer))
  if @syntax.index is some(index) {
    files.push(File { module: none, path: index.path, text: index.write(@names) })
  }

  files
}

// Returns each file's steps. A cycle of declarations is all in one file, unless the target allows a
// cycle of modules, so each file can keep to the order of the one text.
fn Placement.share_out(self, steps: [Step]) -> List<List<Step>> {
  claim result.size == @modules.size
  claim every file, share in result { share == steps.filter(step => @homes[step.id] == file) }

  // No declaration is lost, or in two files.
  claim every step in steps {
    any share in result { share.has(step) }
  }

  claim every file, share in result {
    every step in share {
      every other in result[..file] { other.all(each => each.id != step.id) }
    }
  }

  var shares = List.filled(@modules.size, List<Step>())
  for step in steps { shares[@homes[step.id]].push(step) }
  shares
}

fn Placement.file(
  self,
  file: Int,
  steps: [Step],
  declarations: [Declaration],
  printer: Printer,
) -> File {
  var foreign = Set<Int>()
  for step in steps { @add_foreign(edit foreign, declarations[step.id].body, file) }
  imports = @imports(foreign, printer).map(needed => @syntax.write_import(needed)).join("\n")
  preamble = if @syntax.preamble is some(write) {
    write(@names[file])
  } else {
    printer.target.preamble
  }

  text = printer.headed_text([preamble, imports], steps, declarations, @qualified(foreign, printer))
  File { module: @modules.key_at(file), path: @path(file), text }
}

// Returns none inside a module that isn't known. One with no file has to import everything.
pub fn Placement.spell(self, term: Term, inside: Module?, printer: Printer) -> Spelling? {
  if inside is some(module) and not @all_modules.has(module) { return none }
  file = if inside is some(module) { @modules.position(module) } else { none }
  var foreign = Set<Int>()
  @add_foreign(edit foreign, term, file)
  Spelling {
    text: printer.spell(term, Site { parameters: [], qualified: @qualified(foreign, printer) }),
    imports: @imports(foreign, printer),
  }
}

// Adds the id of each declaration that a term is written with, unless it's in this file.
fn Placement.add_foreign(self, edit ids: Set<Int>, term: Term, file: Int?) {
  if term.head is :declared(id) and @homes[id] != file { ids.add(id) }
  for at, part in term.parts {
    if term.head is :native(native) and not pattern.writes(native.pattern, at) { continue }
    @add_foreign(edit ids, part, file)
  }
}

fn Placement.imports(self, ids: Set<Int>, printer: Printer) -> List<Import> {
  var types = Map<Int, List<Text>>()
  for id in ids {
    types.get_or_insert(@homes[id], []).push(printer.names.types.key_at(id))
  }

  types.keys().sorted().map(file => Import {
    module: @modules.key_at(file),
    name: @names[file],
    path: @path(file),
    types: types[file].sorted(),
  })
}

fn Placement.qualified(self, ids: Set<Int>, printer: Printer) -> Map<Int, Text> {
  qualify = @syntax.qualify else return Map()
  Map.of(ids.keys(), id => (id, qualify(@names[@homes[id]], printer.names.types.key_at(id))))
}

fn Placement.path(self, file: Int) -> Text { pattern.fill(@syntax.path, [@names[file]]) }
