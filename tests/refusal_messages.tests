import ../languages
import ../model { Definition, alias, builtin, field, list, named, optional, parameter, record }
import ../target { Target }
import ../typedecl { render_files }
import ./support/outcomes { refusal_of }
import ./support/plain { plain }

fn message(definition: Definition, target: Target = plain()) -> Text? {
  refusal_of([definition], target).map(refusal => "{refusal}")
}

test "a refusal says what's wrong with a definition" {
  expect message(alias("A", named("A"))) == "in A: the alias is only another name for itself"
  expect message(alias("A", builtin("list"))) == "in A: list is given the wrong number of arguments"

  nest = record("Nest", [field("next", list(named("Nest", [list(parameter("T"))])))], ["T"])
  expect message(nest) == "in Nest: the type uses itself with ever larger arguments"
}

test "a refusal says why a cycle can't be written" {
  next = optional(named("Node"))
  expect message(record("Node", [field("next", next, is_direct: true)]), languages.rust())
    == "in Node: the type would contain itself, and its direct members can't take a pointer"
  expect message(record("Node", [field("next", next)]), Target {
    ..languages.rust(),
    pointer: none,
  }) == "in Node: the type would contain itself, and the target has no pointers"

  var c = languages.c()
  c.records.forward = none
  expect message(record("Node", [field("next", named("Node"))]), c)
    == "in Node: the type needs a forward declaration, and the target has none"
}

test "a refusal of files for lack of modules names no definition" {
  var shown = ""
  _ = render_files([record("A", [])], plain()) catch refusal { shown = "{refusal}" }
  expect shown == "files need modules, and the target doesn't describe them"
}
