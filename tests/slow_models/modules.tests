// A slow model of the modules' order and of what goes in each, written from the rules in NOTES.md.

import graph
import ../../model { Definition, named }
import ../../target { Target }
import ../../typedecl { Module, Origin, Source, render }
import ../generators/random_target { markers, with_cycles_allowed }
import ../support/plain { plain }
import ../support/reader { Tree, read_type, tree_of }

// A definition, its module, and another module that it depends on.
pub data Dependency { definition: Text, from: Text, to: Text }

pub fn dependencies(definitions: [Definition], target: Target) -> List<Dependency> {
  ignored = ignored_arguments(definitions, target)
  definitions.flat_map(definition => {
    mentioned = labels_that_count(tree_of(definition.body), ignored)
    definitions
      .filter(other => mentioned.has(other.name) and other.module != definition.module)
      .map(other => Dependency {
        definition: definition.name,
        from: definition.module,
        to: other.module,
      })
  })
}

// An alias ignores an argument if that isn't in its spelling, in one text that has generics.
fn ignored_arguments(definitions: [Definition], target: Target) -> Set<(Text, Int)> {
  rendering =
    render(definitions, Target { ..with_cycles_allowed(target), generics: plain().generics })
  var ignored = Set<(Text, Int)>()
  for definition in definitions {
    arguments = markers[..definition.parameters.size]
    spelling = rendering.spelling_of(named(definition.name, arguments)) else panic("it has one")
    for at, marker in arguments {
      if not read_type(spelling).subtrees().has(tree_of(marker)) {
        ignored.put((definition.name, at))
      }
    }
  }

  ignored
}

fn labels_that_count(tree: Tree, ignored: Set<(Text, Int)>) -> List<Text> {
  var labels: List<Text> = [tree.label]
  for at, part in tree.parts {
    if not ignored.has((tree.label, at)) { labels.append(labels_that_count(part, ignored)) }
  }

  labels
}

// The module itself, and all that it depends on by way of any others.
fn reached_from(module: Text, links: [Dependency]) -> Set<Text> {
  graph.reachable(
    [copy module],
    from => links.filter(link => link.from == from).map(link => link.to),
  )
}

pub fn has_cycle(links: [Dependency]) -> Bool {
  links.any(link => reached_from(link.to, links).has(link.from))
}

pub fn module_order(definitions: [Definition], links: [Dependency]) -> List<Module> {
  modules = Set.of(definitions.map(definition => definition.module)).keys()
  var done = List<Text>()
  while done.size < modules.size {
    next = modules.first_where(module => {
      not done.has(module)
        and reached_from(module, links)
          .all(other => done.has(other) or reached_from(other, links).has(module))
    }) else panic("some module or cycle is always ready")

    done.append(
      modules.filter(other => not done.has(other) and reached_from(next, links).has(other))
    )
  }

  var order: List<Module> = [:builtins]
  for name in done { order.push(:named(name)) }
  order
}

// A row's arguments have their aliases written out, which `check_rules` checks.
pub fn module_for(source: Source, definitions: [Definition], order: [Module]) -> Module {
  parts = source.arguments.map(argument => module_for(argument, definitions, order))
    + [owner_of(source.origin, definitions)]
  order.last_where(module => parts.has(module)) else panic("the order has every module")
}

fn owner_of(origin: Origin, definitions: [Definition]) -> Module {
  match origin {
    :definition(name) =>
      :named(definitions.first_where(each => each.name == name)?.module else panic("it's defined"))
    :builtin(_) => :builtins
    :inline(owner, _, _) => owner_of(owner, definitions)
  }
}
