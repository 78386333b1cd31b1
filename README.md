# typedecl
Describe a data model once, and render it as type declarations in C, C++, Go, Rust, TypeScript or a
language that you describe. Where the target needs it, the package specializes generic types, names
inline shapes after their fields, adds pointers to break cycles, and adds forward declarations. You
get the sorted source text, whole or as a file for each module, and a table that links model types
to emitted names.

Add it to a Stet program with `stet add DIR yourname/typedecl`, where DIR is this folder.

```stet
import yourname/typedecl { render }
import yourname/typedecl/languages
import yourname/typedecl/model { field, int64, named, optional, record }

fn main() {
  node = record("Node", [field("id", int64), field("next", optional(named("Node")))])
  rendering = render([node], languages.rust())
  Console.print(rendering.text)
  for link in render([node], languages.c()).table { Console.print("{link.source} is {link.name}") }
}
```
```text
#[derive(Clone, Debug, PartialEq)]
pub struct Node {
    pub id: i64,
    pub next: Option<Box<Node>>,
}

optional<Node> is OptionalOfNode
Node is Node
```

demo/main.stet renders a model with a generic type, a variant and an inline shape in all five
languages.

## The model and the result
A model (model.stet) is a list of `record`, `variant` and `alias` definitions, in any order, each of
which may have parameters. A type is `named`, a `parameter`, an inline `:record` or `:variant`, or a
builtin. The five languages have `boolean`, `int32`, `int64`, `float64`, `string`, `list`,
`optional` and `map`, whose keys are strings. For one of your own, put it in the target's `builtins`
and write `builtin("uuid")`.

| `render` returns | |
|-|-|
| `text` | The declarations, each after those that it mentions, as far as cycles allow. |
| `table` | A row for each declaration, with its model type, its name and its members' names. |
| `spelling_of(type)` | How the code that you generate around them writes a model type. |
| `members_of(place)` | The emitted names of a record's or a variant's members, by their model names, whether it's named or nested. It's none if the text has no shape from that place. |

A place is an `Origin` (links.stet). `User.address` is `:inline(:definition("User"), "address", 1)`.

`render` may fail with a `Refusal`, which names a definition and a reason (refusal.stet).

## A file for each module
A definition is in the module `types` unless it names another. `render` ignores modules, and
`render_files` puts the same declarations in a file for each.

```stet
import yourname/typedecl { render_files }
import yourname/typedecl/languages
import yourname/typedecl/model { field, in_module, named, record, string }

fn main() {
  orders = in_module("orders", [record("Order", [field("buyer", named("User"))])])
  users = in_module("users", [record("User", [field("name", string)])])
  rendering = render_files(orders + users, languages.go("shop", root: "example.com/shop"))
  for file in rendering.files { Console.print("// {file.path}\n{file.text}") }
}
```
```text
// users/types.go
package users

type User struct {
	Name string
}

// orders/types.go
package orders

import "example.com/shop/users"

type Order struct {
	Buyer users.User
}
```

| `render_files` returns | |
|-|-|
| `files` | Each has its `module`, `path` and `text`, and comes after those that it imports, as far as cycles allow. |
| `table`, `members_of(place)` | The same as for one text. |
| `file_of(row)` | The file that declares one of the table's rows. |
| `spelling_of(type, inside: module)` | Its `text` in that module, and the `imports` that this needs. Leave out `inside` for code outside them all. |

A module is `:named("users")`, by its name in the model, or `:builtins`, which is generated for the
builtins that a target defines. An import also has the module's emitted `name` and its `path`.

| Target | Path | Cycles of modules |
|-|-|-|
| C, C++ | `users.h`, `users.hpp` | Refused |
| Go, if it's given a `root` | `users/types.go` | Refused |
| Rust | `users.rs`, and a last file `mod.rs` that has no module | Allowed |
| TypeScript | `users.ts` | Allowed |

In C, the name of each standard header is reserved, so the module `time` is in `time_.h`, and can't
hide `<time.h>`. To keep clear of other headers, such as POSIX's, reserve their names too:

```stet
import yourname/typedecl { render_files }
import yourname/typedecl/languages
import yourname/typedecl/model { in_module, record }

fn main() {
  var c = languages.c()
  if edit c.modules is some(modules) { modules.naming.reserved.add("poll") }
  rendering = render_files(in_module("poll", [record("Vote", [])]), c)
  Console.print(rendering.files[0].path)
}
```
```text
poll_.h
```

## Types that refer to each other
A *group* is the types that would all contain each other by value. Once its cycles are broken, none
of them may hold more than 32 of the group's records and variants by value. That's counted through
every level, and only in a variant's fullest case. A use of a generic type counts as one, and so
does an inline shape that's named.

**A type that would hold more gets a pointer on each unmarked member that holds one of the group.**
So do the types that it still holds, through direct members and aliases. Marks may keep a type over
the bound, and that isn't a refusal.

Take a ring of records that each have an optional of the next two. With 7, the first holds 32, and
only the three links that close the ring have pointers. With 8 it would hold 53, so both of its own
links get one too.

## Direct members
The order of the definitions decides which member of a cycle gets its pointer. To keep it off a
field or a case, mark that with `is_direct: true`, and it goes on an unmarked member instead.

```stet
import yourname/typedecl { render }
import yourname/typedecl/languages
import yourname/typedecl/model { case, field, int64, named, record, variant }

fn main() {
  expr = variant("Expr", [case("num", int64), case("call", named("Call"))])
  call = record("Call", [field("callee", named("Expr"), is_direct: true)])
  Console.print(render([expr, call], languages.rust()).text)
}
```
```text
#[derive(Clone, Debug, PartialEq)]
pub struct Call {
    pub callee: Expr,
}

#[derive(Clone, Debug, PartialEq)]
pub enum Expr {
    Num(i64),
    Call(Box<Call>),
}
```

The mark covers the member's optionals and arguments too, even where C declares a struct for an
optional. In a target that has pointers, an inline shape with a direct member is always named. If
the marks leave a cycle with no member to take its pointer, the model is refused as `:direct_cycle`.

## Nested optionals
TypeScript's `null` can't tell an optional from one that it directly holds, so the inner one is
wrapped, also through aliases. A generic declaration doesn't change with its uses. If it puts a
parameter directly in an optional, an optional argument is wrapped instead.

| Model | TypeScript |
|-|-|
| `optional<optional<string>>` | `{ value: string \| null } \| null` |
| `Change<optional<string>>`, with `Change<T> = (to: optional<T>)` | `Change<{ value: string \| null }>` |

A target of your own asks for this with a pattern, such as `optional_wrapper: "Some<$1>"`.

## Describing a target
A `Target` (target.stet) has an ability if you say how the language writes it.

| Without | What happens |
|-|-|
| `generics` | `Page<Post>` is emitted as `PageOfPost`. |
| `aliases` | An alias is written out wherever it's used. |
| `nest`, for records or for variants | The shape in `Post.author` is declared as `PostAuthor`. |
| `visibility: :everywhere` | Names are declared before use, by forward declarations on a cycle. |
| `forward` | A cycle that needs a forward declaration is refused. |
| `pointer` | A type that would contain itself by value is refused. |
| `scoping` | A member's name is taken never to meet a type's. With it, one that would is changed, as for C's tags and C++'s fields. |
| `modules` | `render_files` is refused. With it, you give the paths, the imports, and any preamble, qualified names or index file. |

If the language's records or variants are references, say `storage: :indirect`, and they need no
pointers. languages/ has five whole targets to copy from. You can also change one of them:

```stet
import yourname/typedecl { render }
import yourname/typedecl/languages
import yourname/typedecl/model { alias, builtin, field, list, named, parameter, record }
import yourname/typedecl/target { scalar }

fn main() {
  var old_go = languages.go("ids")
  old_go.generics = none
  old_go.builtins["uuid"] = scalar("[16]byte")
  page = record("Page", [field("items", list(parameter("T")))], parameters: ["T"])
  Console.print(render([page, alias("Ids", named("Page", [builtin("uuid")]))], old_go).text)
}
```
```text
package ids

type PageOfUuid struct {
	Items [][16]byte
}

type Ids = PageOfUuid
```

NOTES.md has the rules for names, aliases, sizes, marks and modules.

## Limits
- A link that's on no cycle never gets a pointer, so a chain of records that each hold the next
  twice still doubles in size at each. In a target that has generics, that goes for such a chain of
  generic types too, even if it's given an argument that leads back to it.
- The C++ is what g++ accepts. A recursive type may be in a `std::map` while it's incomplete, which
  the standard doesn't promise to allow.
- The macros and the library's names that C and C++ reserve are a fixed list. In every casing, it
  covers what the text's own includes define with gcc 12 and glibc. It leaves out their private
  names, such as `__off_t`, which begin with an underscore and so only matter `:as_written`. For
  those, or for another library or header, add to `type_naming.reserved`, and for a macro to each
  `member_naming.reserved` too.
- Go's files each begin with their own `package` line, in place of the target's `preamble`. If you
  add a builtin such as `time.Time`, set `modules.preamble` to import it in the packages that use
  it.
- Moving a pointer follows the chains of direct members on its cycle, which can take quadratic time.
  The worst model found takes half a second for 10,000 types. In it, 5,000 types hold a chain of
  5,000 direct members, whose last type has a direct field for each of them.

## What's proved
These hold for every model and target, whenever `render` or `render_files` returns. They're proved
of the table, and of the declarations just before they're written as text (passes/rules.stet).
Writing the text is only tested, and so is accepting every valid model. A target is taken at its
word about what it holds by value, and which words it reserves.
- No type contains itself by value, whether directly, through others or as a generic type's
  argument. For a model with direct members, that's checked on every call, and the check is proved
  to miss nothing.
- Adding pointers changes nothing else. If the target has pointers and no member is direct, every
  cycle gets one, so none is refused for lack of it. The bound of 32 is only tested.
- No pointer is added where a direct member's type is written, except to the unmarked members of a
  shape that's nested there. It's only tested that the model's marks reach that step, and that they
  reach into a builtin with its own declaration, such as C's `OptionalOfExpr`.
- Each declaration is defined exactly once, and has a row in the table. It's only tested that these
  are the declarations that the model needs, with no specialization repeated under another name.
- If the target needs names declared before use, they are, though a type may use its own name where
  the target allows that. There, a record or a variant also comes after all that it contains by
  value. The order is checked on every call, and the model is refused if it's wrong. That check is
  proved to miss nothing.
- A forward declaration comes before its type's definition, and at most once. It's only made if the
  target needs names declared before use, and can declare that kind of type forward.
- No two rows of the table have the same name, and none has a reserved word. The same goes for the
  names that are chosen for the members of one record or variant, and for modules. It's only tested
  that C's tags and C++'s members keep clear of the types' names.
- Each definition and forward declaration goes to exactly one file, in the order that it has in the
  single text. Which file it goes to, the imports and the order of the files are only tested. So it
  isn't proved that a file sees each name before it uses it.

## What's only tested
The text and the table are read back for 10,000 random models and targets. The models' names clash,
and the targets differ in their abilities, casings and reserved words, and in which builtins they
define. That checks the rules above as they're written out, and these:
- A pointer is only added on a cycle.
- Each specialization is emitted once, and each type has the same data as in the model.
- A row's source is the type that its declaration holds, its `members` match the model and the text,
  and `spelling_of` leads to the same type.
- An inline shape comes after all that it contains, even in a list or an alias. A parameter doesn't
  hide a type.
- No alias is on a cycle that the target forbids.
- A model is refused for an alias of itself exactly when it has one. It's refused for a pointer or a
  forward declaration only if the declarations that it needs can't do without.

Another 20,600 have random marks:
- No direct member has a pointer, and no shape with a direct member is nested where the target has
  pointers.
- If no shape is newly named and no direct member would have had a pointer, the text and the table
  are the same as without the marks.
- A model is refused for its marks only if a pointer on every unmarked link of every cycle wouldn't
  do. Sizes, pointers, order, names and data are checked as for the others.

A slow model counts what each type holds, in 1,600 renderings of random models whose types refer to
each other through generic types, aliases and inline shapes:
- No type holds more than 32 of its group. With marks, a record or a variant only holds more if a
  pointer on every unmarked link of the group wouldn't make it hold fewer.
- A model within the bound has the same text as with no bound, and the bound causes no refusal.

The files of 14,000 random models and targets are compared with a slow model of the rules:
- They have the right order, declarations, imports and qualified names, and so have the lookups.
- A cycle of modules is refused exactly where the target forbids it, and the refusal names a real
  one. Such a target's files only import earlier ones.
- No two have the same path, and a module that's written before types has no name of a type, a
  parameter or a builtin.

Apart from that:
- A model without aliases is refused for growth exactly when a plain search finds ever larger types
  in it. With aliases, what's refused grows, and what's emitted doesn't.
- With a wrapper, no optional directly holds another however far a type is unfolded, and nothing
  else is wrapped.
- `members_of` gives the names that the text has for each shape, and none if it isn't there.
- An argument that an alias ignores makes no alias a record, and no type grow.
- All targets agree on which models grow, and on which aliases become records.
- No type or parameter takes a name that a builtin is spelled with.
- gcc, g++, rustc and go compile the output for hundreds of random models, with and without marks,
  and for awkward names. gcc and g++ also compile it with each macro of its includes as a name.
  TypeScript's is only compared with examples.
- Those four compile the files too, for random models and for some 150 risky names of modules. The
  random models' headers are compiled one by one, and together in three orders. Rust has no unused
  import.
- gcc and g++ compile all 16 casings of types and members, with code that uses the table's names.
  The names come from random models, the keywords, and the words in the text's includes.
- gcc, g++ and rustc find no type over 2 KB in rings of 30 and 90 records.
- Models of 50,000 types are rendered, as one text and in up to 50,000 files. Each takes under a
  second, and the test fails at 20. Specializations and their names are all written out, so a model
  that doubles either at each of many levels takes time and memory to match.

It isn't proved that rendering always returns. Its indexes, and what each pass assumes of the last,
are checked at run time, where a slip would panic.
