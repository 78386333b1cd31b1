# Notes
README.md explains the terms that are used here. No question about the spec is open.

## Rules that must always hold
1. No emitted type contains itself by value.
2. A pointer is only added on a cycle of types that would contain each other by value.
3. A target that requires it sees every name declared before it's used, and defined before it's held
   by value.
4. Each distinct specialization is emitted once, and a model that needs endlessly many is refused.
5. An emitted type holds the same data as its model type: no field, case or argument is lost or
   swapped. Values that differ in the model differ in the emitted type, in all five languages.
6. No two types get the same name, nor two members of one type, and none gets a reserved word.
   No type or parameter hides a builtin. In every casing, no C tag meets a type or another tag, and
   no C++ member hides a type that its declaration uses.
7. The table leads from a model type to the declaration that was emitted for it.
8. Together the files declare exactly what the one text does, each type once, with the same names
   and pointers.
9. Every name that a file uses is its own, a builtin, or imported from the file that declares it.
   Where the target forbids cycles, a file imports only earlier files.
10. Each C or C++ header compiles by itself, and all compile together in any order.
11. No two files get the same path. A module's name that's written before a type neither hides a
    type, parameter or builtin, nor is hidden by one.
12. No direct member is emitted with an added pointer, around its type or inside it, whatever the
    order of the definitions.
13. Apart from the shapes that they name, marks change nothing if no direct member would have had a
    pointer.
14. No type holds more than 32 values of its group by value, unless marks force it to. A use of a
    generic type may stay over that bound by the generic type's own members, since a pointer is only
    added on a cycle. A model that's within the bound gets no pointer for it.

## Other rules

### Models
- A name has ASCII letters, digits and underscores, with a letter first after any underscores. Type
  names are unique across the model. Only `render_files` checks the names of modules.
- A variant needs a case, and a record may be empty.
- Rust gets a `PhantomData` member for an unused parameter, and C gets a `char` in an empty struct.

### Names
- In pascal and camel case, a name that has no lowercase letter, and two or more words between
  underscores, is cased as its lowercase form is. A number counts as a word. In a generated name,
  that goes for each of the model's names by itself, so the shape in `API.URL` is `APIURL`.
- The names in a target's builtins and its `optional_wrapper` come before even the model's, unless
  they're labels or are qualified, as `Time` is in `time.Time`.
- A word is reserved even if it only fails in some builds, as the macro `NZERO` does from C++20 on,
  the module `features` in C, and the module `vendor` in Go.
- A member has the same name in all of a generic type's specializations.
- In C, a case gets a number if its tag would be a type's name, a builtin's or an earlier variant's
  tag, as in `expr_lit2` and `size_t2`. It gets an underscore if the tag is reserved for types.
  Macros in capitals, such as `NULL`, aren't reserved for a case that holds nothing.
- In C++, a field gets a number if its record is written with a type of that name, as in
  `address address2;`. A field or a case gets one if it meets a parameter.
- In C++, `kind` and `value` are reserved for a variant's parameters, and for a type that a variant
  is written with. `kind` is reserved for a variant too.

### Inline shapes
- An inline shape is known by its place, so two that look alike get two declarations. One in an
  alias is named as its item, as in `RowsItem`, and keeps that place even where the alias is written
  out. An alias's own place has members only if its row does.
- A named shape takes only the parameters that it mentions, and not those that it only gives to an
  alias that ignores them. That goes for a recursive alias's shape too, even if nothing would grow.
- A target that can nest shapes still has one named if it may be a specialization's argument, or is
  in a recursive alias. If the target reads in order, so is one that isn't held by value.

### Generic types
- Without generics, a generic type that nothing uses isn't emitted. An alias of it counts as a use.
- An alias doesn't make a specialization distinct: if `UserId` is an alias of `int64`, then
  `Page<UserId>` and `Page<int64>` are one.
- A type that mentions ever larger ones is refused in every target, even one that has generics. That
  holds if nothing uses it, or they're only arguments that a record or a variant ignores.

### Aliases
- An alias that leads back to itself through no record or variant, as `Forest = list<Forest>` does,
  becomes a record with the one field `value`, in every target. Aliases that only name each other
  are refused, and so is `A = Same<A>`, where `Same<T> = T`.
- If several aliases are on a cycle, which become records depends on the model and its order, and
  never on the target. So their order can decide whether a model is refused for growth, for its
  marks, or for lack of a forward declaration.
- An argument that an alias ignores doesn't lead back, grow or link two modules, though it may still
  decide which alias of a real cycle becomes the record. Records and variants keep their arguments,
  and so does an alias that becomes a record. In an alias's body, so does a builtin that a target
  defines as an alias, since all targets have to agree.
- An alias that is just its parameter, or ignores one, is written out in every target. An alias
  that isn't declared has no row in the table, but `spelling_of` knows it.
- An alias that's written out has optionals wrapped as if its body had been written there. If a
  target defines `optional` as an alias of another builtin, that builtin counts as the optional. One
  that it defines as a record or a variant nests by itself, and gets no wrapper.

### Pointers and sizes
- A pointer goes in a record or a variant. It only goes in an alias as a last resort, for the bound
  or for marks.
- If the target can declare only records forward, or only variants, a cycle's pointer goes where the
  cycle can then be declared. If that isn't enough, every unmarked link of every cycle gets one, and
  the model is refused only if it can't be declared even so.
- For the bound, each declared record or variant of the model counts as one value. That includes a
  specialization, a named inline shape, an alias that became a record, and a use such as
  `Pair<Node>` if `Node` is in the group. An alias, a builtin and a nested shape count only as what
  they hold, and a parameter as nothing. A type doesn't count itself, and an alias doesn't count the
  one value that it stands for.
- A pointer for the bound goes on the name of one of the group, as in `Option<Box<Node>>` and
  `Pair<Box<Node>>`. It goes around a declared builtin or an alias, as in C's `OptionalOfNode*`, so
  their other users don't change. A member whose builtin has a pointer inside gets no second one.
- A use of a generic type that's over gets pointers on its arguments, and the type that it's written
  in counts as over.
- If a type is still over, pointers also go around the uses of generic types in it. An alias that's
  over even then gets them in its arguments and nested shapes, as far as the direct members that
  mention it allow.

### Marks
- A mark covers its own member. The model's records and variants that it mentions, and the members
  of an inline shape in it, go by their own marks. One in a generic type holds in each
  specialization.
- A mark is ignored on a case that holds nothing, and in a target that has no pointers.
- A target's own way of writing a list, an optional or a case isn't an added pointer. Nor is one on
  a cycle of its builtins alone, as in a linked list.
- A mark reaches into a builtin that the target declares, such as C's `OptionalOfExpr`, even as a
  generic type's argument, unless that type ignores it. An unmarked member that shares the
  declaration gets its pointer around it, and that may be the specialization's own member.
- A generic type gets no pointer for one of its uses. With `Spanned<T> = (node: T)`, Rust and C++
  refuse `Expr = direct neg: Spanned<Expr>`, while C puts the pointer in `SpannedOfExpr`.
- If direct members and aliases close a cycle, every unmarked link among the types that contain each
  other there gets a pointer, even in a shape that's nested in an alias. So does each on the own
  cycles of the generic types that they hold, which may then let go of their arguments. The model is
  refused only if a type contains itself even so. The refusal names a definition with a mark there.

### Modules
- A module depends on each other module whose definitions its own mention, even an alias that's
  written out or a generic type that isn't emitted.
- Of the modules whose dependencies have all come, the one with the earliest definition comes next.
  If the target allows cycles, a cycle's modules come together, by their earliest definitions. If it
  also reads in order, it's taken at its word, and an import counts as defining its names.
- In the refusal of a cycle, each module depends on the next, and the last on the first. Its
  definition is in the first, and mentions the second.
- A named inline shape goes with its owner. A specialization goes in whichever comes last, of its
  generic type's module and those of the types in its arguments, with aliases written out.
- The generated module `builtins` has the builtins that the target defines, whatever module their
  definitions name, and it comes first. If a builtin mentions one of the model's types, `builtins`
  comes as soon as its dependencies have, and may be on a cycle like any module.
- A module with nothing to declare has no file, and takes no name. An index file, such as Rust's
  `mod.rs`, is written even if there are no others.
- A file has its preamble, its imports, and then its declarations in the order of the one text. It
  imports just the modules and names that it writes, with modules in the files' order and names in
  ASCII order.
- Modules are named by the rules for types. Of two that meet, the one whose first definition is
  later gets the number, and the generated `builtins` is last of all. A module that meets a type, a
  parameter or a builtin gets a number too, if the target writes it before types. A name whose path
  would be the index file's counts as reserved.
