# typedecl
Describe a data model once, and render it as type declarations in C, C++, Go, Rust, TypeScript or a
language that you describe. Where the target needs it, the package specializes generic types, names
inline shapes after their fields, adds pointers to break cycles, and adds forward declarations. You
get the sorted source text, and a table that links model types to emitted names.

Add it to a Stet program with `stet add DIR yourname/typedecl`, where DIR is this folder.

```stet
import yourname/typedecl { render }
import yourname/typedecl/languages
import yourname/typedecl/model { field, int64, named, optional, record }

fn main() {
  node = record("Node", [field("id", int64), field("next", optional(named("Node")))])
  rendering = render([node], languages.rust())
  Console.print(rendering.text)
  for link in render([node], languages.c()).table { Console.print("{link.source} is {link.name}") }
}
```
```text
#[derive(Clone, Debug, PartialEq)]
pub struct Node {
    pub id: i64,
    pub next: Option<Box<Node>>,
}

optional<Node> is OptionalOfNode
Node is Node
```

demo/main.stet renders a model with a generic type, a variant and an inline shape in all five
languages.

## The model and the result
A model (model.stet) is a list of `record`, `variant` and `alias` definitions, in any order, each of
which may have parameters. A type is `named`, a `parameter`, an inline `:record` or `:variant`, or a
builtin. The five languages have `boolean`, `int32`, `int64`, `float64`, `string`, `list`,
`optional` and `map`, whose keys are strings. For one of your own, put it in the target's `builtins`
and write `builtin("uuid")`.

| `render` returns | |
|-|-|
| `text` | The declarations, each after those that it mentions, as far as cycles allow. |
| `table` | A row for each declaration, with its model type, its name and its members' names. |
| `spelling_of(type)` | How the code that you generate around them writes a model type. |

Or it fails with a `Refusal`, which names a definition and a reason (refusal.stet).

## Describing a target
A `Target` (target.stet) has an ability if you say how the language writes it.

| Without | What happens |
|-|-|
| `generics` | `Page<Post>` is emitted as `PageOfPost`. |
| `aliases` | An alias is written out wherever it's used. |
| `nest`, for records or for variants | The shape in `Post.author` is declared as `PostAuthor`. |
| `visibility: :everywhere` | Names are declared before use, by forward declarations on a cycle. |
| `forward` | A cycle that needs a forward declaration is refused. |
| `pointer` | A type that would contain itself by value is refused. |

If the language's records or variants are references, say `storage: :indirect`, and they need no
pointers. languages/ has five whole targets to copy from. You can also change one of them:

```stet
import yourname/typedecl { render }
import yourname/typedecl/languages
import yourname/typedecl/model { alias, builtin, field, list, named, parameter, record }
import yourname/typedecl/target { scalar }

fn main() {
  var old_go = languages.go("ids")
  old_go.generics = none
  old_go.builtins["uuid"] = scalar("[16]byte")
  page = record("Page", [field("items", list(parameter("T")))], parameters: ["T"])
  Console.print(render([page, alias("Ids", named("Page", [builtin("uuid")]))], old_go).text)
}
```
```text
package ids

type PageOfUuid struct {
	Items [][16]byte
}

type Ids = PageOfUuid
```

NOTES.md has the rules for names and aliases.

## What's proved
These are proved of the passes that decide them, for every model and target. Writing their results
as text is only tested.
- Once pointers are added, no type contains itself by value, directly or through others, and adding
  them changes nothing else. Finding which arguments a generic type holds by value is only tested.
- For a target that requires it, every name in a definition is declared earlier, or is its own name
  where the target allows that.
- The names that are chosen for one scope are distinct, and none is a word that the target reserves.

## What's only tested
- A pointer is only added on a cycle. A type is defined before it's held by value. Each type and
  specialization is emitted once, with the same data as in the model, and the table matches the
  text. These and the first two rules above are checked by reading back the text for thousands of
  random models and targets.
- A model is refused for growth exactly when a plain search finds ever larger types in it.
- gcc, g++, rustc and go compile the output for hundreds of random models, and for awkward names.
  TypeScript's is only compared with examples.
- Models of 50,000 types are rendered, each in under a second. Specializations are all written out,
  so a model that doubles them at each of many levels takes time and memory to match.
