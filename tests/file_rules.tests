// Checks the rules for modules on the files of random models and random targets.

import ../model { Definition, named }
import ../target { Modules, Target }
import ../typedecl { FileRendering, Module, Refusal, Rendering, Source, render, render_files }
import ./generators/random_generic_aliases { random_generic_aliases }
import ./generators/random_marks { with_random_marks, without_marks }
import ./generators/random_model { random_model }
import ./generators/random_modules { in_any_modules, in_layers }
import ./generators/random_syntax { random_syntax, write_import }
import ./generators/random_target { markers, random_target }
import ./slow_models/modules { Dependency, dependencies, has_cycle, module_for, module_order }
import ./slow_models/rule_checks { check_order }
import ./support/reader { Line, Tree, read_text, read_type }

test "the files follow the rules, for random models and targets" {
  set_time_limit(120s)
  var refused = 0, on_cycles = 0, with_three_files = 0, with_moved_specializations = 0
  for seed in 0..14_000 {
    unmarked = if seed % 3 == 0 { random_generic_aliases(seed) } else { random_model(seed) }
    unsplit = if seed < 12_000 { unmarked } else { with_random_marks(unmarked, seed) }
    model = if seed % 2 == 0 { in_any_modules(unsplit, seed) } else { in_layers(unsplit, seed) }
    syntax = random_syntax(seed)
    target = Target { ..random_target(seed), modules: syntax }
    whole = render(unsplit, target) catch _ {
      expect render_files(model, target) fails Refusal { .. }
      continue
    }

    links = dependencies(without_marks(model), target)
    split = render_files(model, target) catch refusal {
      expect not syntax.allows_cycles
      check_cycle(refusal, links)
      refused += 1
      continue
    }

    expect syntax.allows_cycles or not has_cycle(links)
    order = module_order(model, links)
    sheets = expected_sheets(model, order, whole, split)
    check_files(sheets, split, syntax)
    check_names(sheets, split, syntax)
    check_spellings(model, order, sheets, whole, split, syntax)
    if not syntax.allows_cycles { check_imports_are_earlier(split, sheets, target) }

    if has_cycle(links) { on_cycles += 1 }
    if sheets.size >= 3 { with_three_files += 1 }
    with_moved_specializations += whole.table.count(row => {
      split.file_of(row)?.module != module_for(Source { origin: row.source.origin }, model, order)
    })
  }

  expect [refused, on_cycles, with_three_files, with_moved_specializations].all(n => n > 300)
}

fn check_cycle(refusal: Refusal, links: [Dependency]) {
  :module_cycle(cycle) = refusal.reason else panic("one text was accepted")
  expect Set.of(cycle).size == cycle.size
  expect links.has(Dependency { definition: refusal.definition, from: cycle[0], to: cycle[1] })
  for at, from in cycle {
    expect links.any(link => link.from == from and link.to == cycle[(at + 1) % cycle.size])
  }
}

// What a file should declare, as blocks of the one text. Only `name` is taken from the file.
data Sheet { module: Module, name: Text, blocks: List<Text>, lines: List<Line> }

fn blocks_of(text: Str) -> List<Text> { text.split_text("\n\n").map(block => copy block.trim()) }

fn expected_sheets(
  model: [Definition],
  order: [Module],
  whole: Rendering,
  split: FileRendering,
) -> List<Sheet> {
  expect split.table == whole.table
  homes = Map.of(whole.table, row => (row.name, module_for(row.source, model, order)))
  for row in whole.table { expect split.file_of(row)?.module == homes[row.name] }

  order.filter(module => homes.values().has(module)).map(module => {
    file = split.files.first_where(each => each.module == module) else panic("a file is missing")
    blocks = blocks_of(whole.text).filter(block => homes[read_text(block)[0].name] == module)
    Sheet {
      module,
      name: file.path.trim_suffix(".txt"),
      blocks,
      lines: read_text(blocks.join("\n")),
    }
  })
}

// A line for each sheet whose types these trees mention, apart from `inside`.
fn import_lines(trees: [Tree], sheets: [Sheet], inside: Module?) -> List<Text> {
  labels = Set.of(trees.flat_map(tree => tree.subtrees()).map(tree => tree.label))
  sheets.filter(sheet => sheet.module != inside).filter_map(sheet => {
    used = Set.of(sheet.lines.map(line => line.name)).intersection(labels).keys().sorted()
    if used.is_empty() { none } else { "import {sheet.name} {used.join(" ")}" }
  })
}

const name_bytes = ascii_set_where(c => c.is_letter() or c.is_digit() or c is '_' | '@' | ':')

// Puts a module's name before each type from outside `inside`, if the target does that.
fn qualified(text: Str, sheets: [Sheet], inside: Module?, syntax: Modules) -> Text {
  if syntax.qualify is none { return text }
  var written = "", start = 0
  while start < text.size {
    word = text[start..max(text.skip(start, name_bytes), start + 1)]
    if sheets.first_where(sheet => sheet.lines.any(line => line.name == word)) is some(home)
        and home.module != inside {
      written.add("{home.name}.")
    }

    written.add(word)
    start += word.size
  }

  written
}

fn check_files(sheets: [Sheet], split: FileRendering, syntax: Modules) {
  expect split.files.size == sheets.size + (if syntax.index is none { 0 } else { 1 })
  for at, sheet in sheets {
    imports = import_lines(sheet.lines.filter_map(line => line.body), sheets, sheet.module)
    var blocks = List<Text>()
    blocks.push("module {sheet.name}")
    if not imports.is_empty() { blocks.push(imports.join("\n")) }
    for block in sheet.blocks { blocks.push(qualified(block, sheets, sheet.module, syntax)) }
    expect split.files[at].module == sheet.module
    expect split.files[at].text == "{blocks.join("\n\n")}\n"
  }

  if syntax.index is not none {
    expect split.files.last()?.text == sheets.map(sheet => sheet.name).join(" ")
  }
}

fn check_names(sheets: [Sheet], split: FileRendering, syntax: Modules) {
  expect Set.of(split.files.map(file => file.path)).size == split.files.size
  lines = sheets.flat_map(sheet => sheet.lines)
  in_types = lines.flat_map(line => line.parameters + [line.name])
  for sheet in sheets {
    expect not syntax.naming.reserved.has(sheet.name)
    if syntax.qualify is none { continue }
    expect not in_types.has(sheet.name)
    expect not lines.any(
      line => line.body is some(body) and body.subtrees().any(tree => tree.label == "@{sheet.name}")
    )
  }
}

fn check_spellings(
  model: [Definition],
  order: [Module],
  sheets: [Sheet],
  whole: Rendering,
  split: FileRendering,
  syntax: Modules,
) {
  var places: List<Module?> = [none]
  for module in order { places.push(module) }
  for definition in model {
    written = named(definition.name, markers[..definition.parameters.size])
    for inside in places {
      found = split.spelling_of(written, inside)
      text = whole.spelling_of(written) else {
        expect found is none
        continue
      }

      expect found?.text == qualified(text, sheets, inside, syntax)
      expect found.map(each => each.imports.map(write_import))
        == import_lines([read_type(text)], sheets, inside)
    }
  }
}

// Read one after another, the files are also in an order that will do.
fn check_imports_are_earlier(split: FileRendering, sheets: [Sheet], target: Target) {
  for at, file in split.files {
    for line in file.text.lines() {
      name = line.strip_prefix("import ")?.words().first() else continue
      expect split.files[..at].any(earlier => earlier.path == "{name}.txt")
    }
  }

  check_order(sheets.flat_map(sheet => sheet.lines), target)
}
