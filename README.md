# typedecl
This Stet package is for teams that share one data model across several languages. You describe the
model once, and the package writes it as type declarations in C, C++, Go, Rust, TypeScript or a
language that you describe. It sorts the declarations, and makes up for what a language lacks, such
as generic types. Where a type would contain itself, it adds a pointer. You get the source text,
and a table that links each of the model's types to the name that it was given.

## Rendering a model
In your program's folder, run `stet add DIR yourname/typedecl`, where DIR is this folder. Then save
this as src/main.stet, and run it with `stet run src/main.stet`.

```stet
import yourname/typedecl { render }
import yourname/typedecl/languages
import yourname/typedecl/model { field, int64, named, optional, record }

fn main() {
  node = record("Node", [field("id", int64), field("next", optional(named("Node")))])
  rendering = render([node], languages.rust())
  Console.print(rendering.text)
  for link in render([node], languages.c()).table { Console.print("{link.source} is {link.name}") }
}
```
```text
#[derive(Clone, Debug, PartialEq)]
pub struct Node {
    pub id: i64,
    pub next: Option<Box<Node>>,
}

optional<Node> is OptionalOfNode
Node is Node
```

For a larger model in all five languages, run `stet run demo/main.stet` in this folder.

## Models and results
A *model* (model.stet) is a list of definitions, in any order. A `record` has fields, a `variant`
has cases, and an `alias` is another name for a type. Fields and cases are both called *members*. A
definition that has parameters is *generic*. The language that you render for is the *target*.

A member's type is one of these:
- A definition, as in `named("User")`, or a parameter, as in `parameter("T")`.
- A *builtin*, which the target provides. The five languages have `boolean`, `int32`, `int64`,
  `float64`, `string`, `list`, `optional` and `map`, whose keys are strings. A target may define one
  that its language lacks, as C did with `OptionalOfNode` above.
- An *inline shape*, which is a `:record` or a `:variant` with no name. It's known by its *place*,
  so the one in `User.address` is `:inline(:definition("User"), "address", 1)`. A target either
  *nests* it where it is, or declares it under a name such as `UserAddress`.

A target without generic types gets a *specialization* for each use of one, so `Page<Post>` is
declared as `PageOfPost`.

Names are put in the target's *casing*, such as `UserId` or `user_id`, and a reserved word gets an
underscore after it. Where two names would be the same, or *meet*, the later gets a number. The
model's names come before generated ones.

| `render` returns | |
|-|-|
| `text` | The declarations, each after those that it mentions, as far as cycles allow. |
| `table` | A row for each declaration, with its model type, its name and its members' names. A nested shape has none. |
| `spelling_of(type)` | How the code that you generate around the declarations writes a model type. |
| `members_of(place)` | The emitted names of a record's or a variant's members, by their model names, even if it's nested. It's none if the text has nothing from that place. |

If a model can't be written, `render` fails with a `Refusal`, which names a definition and a reason
(refusal.stet). For example, a generic type is refused if it uses itself with ever larger arguments.

## A file for each module
A *module* is a set of definitions that share a file. A definition is in the module `types` unless
it names another. `render` ignores modules, and `render_files` puts the same declarations in a file
for each.

```stet
import yourname/typedecl { render_files }
import yourname/typedecl/languages
import yourname/typedecl/model { field, in_module, named, record, string }

fn main() {
  orders = in_module("orders", [record("Order", [field("buyer", named("User"))])])
  users = in_module("users", [record("User", [field("name", string)])])
  rendering = render_files(orders + users, languages.go("shop", root: "example.com/shop"))
  for file in rendering.files { Console.print("// {file.path}\n{file.text}") }
}
```
```text
// users/types.go
package users

type User struct {
	Name string
}

// orders/types.go
package orders

import "example.com/shop/users"

type Order struct {
	Buyer users.User
}
```

| `render_files` returns | |
|-|-|
| `files` | Each has its `module`, `path` and `text`, and comes after those that it imports, as far as cycles allow. |
| `table`, `members_of(place)` | The same as for one text. |
| `file_of(row)` | The file that declares one of the table's rows. |
| `spelling_of(type, inside: module)` | Its `text` in that module, and the `imports` that this needs. Leave out `inside` for code outside them all. |

A module is `:named("users")`, by its name in the model, or `:builtins`, which is generated for the
builtins that a target defines. An import also has the module's emitted `name` and its `path`.

| Target | Path | Cycles of modules |
|-|-|-|
| C, C++ | `users.h`, `users.hpp` | Refused |
| Go, if it's given a `root` | `users/types.go` | Refused |
| Rust | `users.rs`, and a last file `mod.rs` that has no module | Allowed |
| TypeScript | `users.ts` | Allowed |

In C, the name of each standard header is reserved, so the module `time` is in `time_.h`, and can't
hide `<time.h>`. To keep clear of other headers, such as POSIX's, reserve their names too:

```stet
import yourname/typedecl { render_files }
import yourname/typedecl/languages
import yourname/typedecl/model { in_module, record }

fn main() {
  var c = languages.c()
  if edit c.modules is some(modules) { modules.naming.reserved.add("poll") }
  rendering = render_files(in_module("poll", [record("Vote", [])]), c)
  Console.print(rendering.files[0].path)
}
```
```text
poll_.h
```

## Types that contain each other
A type holds another *by value* if the other's bytes are part of its own, as with a struct's field
in C or Rust, but not a list's items. No type can hold itself by value, so a member of each such
cycle gets a pointer.

### Direct members
The order of the definitions decides which member gets the pointer. To keep it off a member, *mark*
that member with `is_direct: true`. It's then *direct*, and the pointer goes on an unmarked member.

```stet
import yourname/typedecl { render }
import yourname/typedecl/languages
import yourname/typedecl/model { case, field, int64, named, record, variant }

fn main() {
  expr = variant("Expr", [case("num", int64), case("call", named("Call"))])
  call = record("Call", [field("callee", named("Expr"), is_direct: true)])
  Console.print(render([expr, call], languages.rust()).text)
}
```
```text
#[derive(Clone, Debug, PartialEq)]
pub struct Call {
    pub callee: Expr,
}

#[derive(Clone, Debug, PartialEq)]
pub enum Expr {
    Num(i64),
    Call(Box<Call>),
}
```

The mark covers the member's optionals and arguments too, even where C declares a struct for an
optional. In a target that has pointers, an inline shape with a direct member is never nested, and
is declared under its usual name. If a cycle needs a pointer and the marks leave no member to take
it, the model is refused as `:direct_cycle`.

### The bound on sizes
With only one pointer on each cycle, types could still be huge. A *group* is the types that would
all contain each other by value if there were no pointers. None of them may hold more than 32 of the
group's records and variants by value. That's counted through every level, and only in a variant's
fullest case.

A type that would hold more gets a pointer on each unmarked member that holds one of the group. So
do the types that it still holds, through direct members and aliases. Marks may keep a type over the
bound, and the model is still accepted.

Take a ring of records that each have an optional of the next two. With 7, the first holds 32, and
only the three links that close the ring have pointers. With 8 it would hold 53, so both of its own
links get one too.

## Nested optionals
TypeScript's `null` can't tell an optional from one that it directly holds, so the inner one is
wrapped, also through aliases. A generic declaration doesn't change with its uses. If it puts a
parameter directly in an optional, an optional argument is wrapped instead.

| Model | TypeScript |
|-|-|
| `optional<optional<string>>` | `{ value: string \| null } \| null` |
| `Change<optional<string>>`, with `Change<T> = (to: optional<T>)` | `Change<{ value: string \| null }>` |

A target of your own asks for this with a pattern, such as `optional_wrapper: "Some<$1>"`.

## Describing a target
A `Target` (target.stet) has an ability if you say how the language writes it.

| Without | What happens |
|-|-|
| `generics` | Generic types are specialized. |
| `aliases` | An alias is written out wherever it's used. |
| `nest`, for records or for variants | Each inline shape of that kind is declared under a name. |
| `visibility: :everywhere` | The target *reads in order*, so each name is declared before it's used. A cycle gets a *forward declaration*, which gives a type's name ahead of its body. |
| `forward` | A cycle that needs a forward declaration is refused. |
| `pointer` | A type that would contain itself by value is refused. |
| `scoping` | A member's name is taken never to meet a type's. With it, one that would is changed. That's for C++'s fields, and for the enum constants, or *tags*, that C gives to cases. |
| `modules` | `render_files` is refused. With it, you give the paths, the imports, and any preamble, qualified names or index file. |

If the language's records or variants are references, say `storage: :indirect`, and they need no
pointers. languages/ has five whole targets to copy from. You can also change one of them. This Go
has no generics, and has a builtin of its own:

```stet
import yourname/typedecl { render }
import yourname/typedecl/languages
import yourname/typedecl/model { alias, builtin, field, list, named, parameter, record }
import yourname/typedecl/target { scalar }

fn main() {
  var old_go = languages.go("ids")
  old_go.generics = none
  old_go.builtins["uuid"] = scalar("[16]byte")
  page = record("Page", [field("items", list(parameter("T")))], parameters: ["T"])
  Console.print(render([page, alias("Ids", named("Page", [builtin("uuid")]))], old_go).text)
}
```
```text
package ids

type PageOfUuid struct {
	Items [][16]byte
}

type Ids = PageOfUuid
```

## Limits
A very large model may need a compiler's limits raised:
- g++ needs `-ftemplate-depth` for a variant of about 900 cases, or for a long ring of types.
- rustc needs `recursion_limit` for a path through about 130 types.

These affect the code around the declarations:
- Two models that are rendered apart may both define C's `ListOfString`, so render them together.
- The C++ is what g++ accepts. A recursive type may be in a `std::map` while it's incomplete, which
  the standard doesn't promise to allow.
- In Go, a field whose alias is written out with a pointer in it doesn't have the alias's type.
- A Go module named `internal` keeps that name, so it can't be imported from outside the root.
- Go's files each begin with their own `package` line, in place of the target's `preamble`. If you
  add a builtin such as `time.Time`, set `modules.preamble` to import it where it's used.

You may have to reserve some names by hand, in `type_naming.reserved`:
- In the pattern that spells a builtin, a type before a colon counts as a label, as `UUID` does in
  `[UUID: $1]`. So one of the model's types could hide it.
- C and C++ reserve, in every casing, what the text's own includes define with gcc 12 and glibc.
  That leaves out other libraries and headers. It also leaves out private names such as `__off_t`,
  which only matter `:as_written`. Add a macro to each `member_naming.reserved` too.

Models of 50,000 types usually render in under a second, but some contrived ones are slow or huge:
- A link that's on no cycle never gets a pointer, so a chain of records that each hold the next
  twice doubles in size at each. In a target that has generics, so does such a chain of generic
  types, and a use of it may stay over the bound.
- A specialization's name spells out every argument, and has no limit. A model that doubles its
  specializations or their names at each of many levels takes time and memory to match.
- Go writes out the aliases on a cycle. A ring of 20 aliases, each a list of an inline record that
  holds the next twice, gives 239 MB of text in about 10 seconds.
- A generic variant with a case for each of 50,000 generic records, which refer to it and to their
  neighbors, takes about 90 seconds in C++.
- A ring of 5,000 aliases, each a list of the next, gives 300 MB of C in about 10 seconds.
- Long chains of direct members can take quadratic time. The worst model that was found takes half a
  second for 10,000 types.

## What's proved
These rules hold for every model and target, whenever `render` or `render_files` returns. They're
proved of the table, and of the declarations before they're written as text (passes/rules.stet). A
target is taken at its word about what it holds by value, and which words it reserves.
- No type contains itself by value, whether directly, through others or as a generic type's
  argument. For a model with direct members, that's checked on every call, and the check is proved
  to miss nothing.
- Adding pointers changes nothing else. If the target has pointers and no member is direct, no model
  is refused for lack of a pointer.
- No pointer is added where a direct member's type is written, except to the unmarked members of a
  shape that's nested there. It's only tested that the model's marks reach that step, and that they
  reach into a builtin with its own declaration, such as C's `OptionalOfExpr`.
- Each declaration is defined exactly once, and has a row in the table. It's only tested that these
  are the declarations that the model needs.
- If the target reads in order, each name is declared before it's used, though a type may use its
  own name where the target allows that. There, a record or a variant also comes after all that it
  contains by value. The order is checked on every call, and the model is refused if it's wrong.
  That check is proved to miss nothing.
- A forward declaration comes before its type's definition, and at most once. It's only made if the
  target reads in order, and can declare that kind of type forward.
- No two rows of the table have the same name, and none has a reserved word. The same goes for the
  names that are chosen for the members of one record or variant, and for modules.
- Each definition and forward declaration goes to exactly one file, in the order that it has in the
  single text. It isn't proved that a file sees each name before it uses it.

It isn't proved that rendering always returns. Its indexes, and what each pass assumes of the last,
are checked at run time, where a slip would panic.

## What's only tested
Tests read the text back for many thousands of random models and targets. They check that it keeps
the rules above, and these too:
- Each emitted type holds the same data as its model type, and nested optionals stay distinct.
- A pointer is only added on a cycle, and types keep to the bound of 32.
- Each specialization is emitted once, and types that grow without end are refused.
- A model is only refused for a cycle if no choice of pointers and order would do.
- Marks and the bound change nothing in a model that doesn't need them, apart from naming shapes.
- No name hides a type or a builtin, and the table and the lookups agree with the text.
- Each declaration is in the right file, and the files have the right order and imports.

gcc, g++, rustc and go compile the output for hundreds of models, as one text and as files. C and
C++ are also compiled in every casing. TypeScript's output is only compared with examples.

## Working on the package
NOTES.md has the finer rules. A change has to pass `stet prove --thorough`, and then
`stet test --thorough --scripts`.

| Folder | What's there |
|-|-|
| passes/ | The steps from a model to its text. Start with pipeline.stet, which runs them. |
| languages/ | The five targets. c_names.stet says how to renew C's and C++'s reserved words. |
| tests/ | The tests. They draw on its folders generators/, samples/ and support/. Its slow_models/ work the rules out again in a plain way, so keep them apart from passes/. |
| test/ | Scripts that run the real compilers, and time the largest models. |
