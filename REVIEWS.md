# Reviews

## 2027-01-08, at 54316a7
Here `(a: X)` is a record, and `a: X | b: Y` is a variant.

### Tried
All of this went through a separate caller.
- Marks with generics, optionals, aliases and inline shapes, by hand. That found bug 1.
- 30,000 random models from a new generator, half with marks, forward and reversed, in the five
  languages and five changed targets. Nothing panicked, and no direct member's own line had a pointer.
- Compiling random output with code that uses its types: about 3,500 models in C, 7,400 in Go, 1,400
  in Rust and 90 in C++. Also 2,700 as declarations alone, spread over C++17, 20 and 23, and 400 as
  files in each of C, Go and Rust. All compiled. TypeScript was only read, for lack of a compiler.
- Hubs, chains and clashing names with 20,000 types, shapes 500 deep, and variants of 1,000 cases.

### Bugs
1. **C puts a pointer in a direct member's optional, if that's a generic type's argument.**
   - Input, to `languages.c()`, in this order:
     ```text
     Expr = num: int64 | block: Block
     Block = (direct last: Spanned<optional<Expr>>)
     Spanned<T> = (node: T, line: int32)
     ```
   - Right answer: `OptionalOfExpr` has `Expr value;`, and an unmarked member takes the pointer, as
     in `Block* block;`. README.md says "The mark covers the member's optionals and arguments too,
     even where C declares a struct for an optional", and rule 12 in NOTES.md says that holds in
     every order. `node` is unmarked, but by NOTES.md an unmarked member that shares the optional
     gets its pointer around it.
   - What it did: `OptionalOfExpr` has `Expr* value;`, and `Expr` has `Block block;`. The text is
     the same as without the mark, with no warning. With `Block` before `Expr` it's right, so
     swapping two definitions changes the code that reads `last`, which marks are meant to prevent.
   - `render_files` does the same, and so does `direct last: Result<optional<Expr>, string>`, where
     `Result<T, E> = ok: T | err: E`. Rust and C++ are right.
2. **g++ rejects the C++ for a variant of about 900 cases or more.** This one is minor.
   - Input, to `languages.cpp()`: `Code = c0 | c1 | … | c999`, like a list of error or language codes.
   - Right answer: a header that compiles, or a refusal. README.md says "The C++ is what g++
     accepts", and gives no limit on cases. The C, Go and Rust for this model compile.
   - What it did: `g++ -std=c++17 -fsyntax-only`, version 12, stops with "template instantiation
     depth exceeds maximum of 900". 890 cases compile, and 895 don't. With `-ftemplate-depth=2000`,
     the 1,000 do.

### For the owner to decide
Each was seen. They follow from README.md or NOTES.md, or need a contrived model.
- **A mark changes another type in C.** `Node = (next: optional<Node>)` has `OptionalOfNode next;`.
  Adding `Queue = (direct first: optional<Node>)`, on no cycle, makes that `OptionalOfNode* next;`.
- **A marked model may suit only some languages.** `Expr = num: int64 | direct neg: Spanned<Expr>`
  renders in C, and is refused in Rust and C++.
- **A mark can add pointers to other cycles.** Take `Expr = n | direct c: Chain<Expr> | call: Call`,
  `Call = (b: Block)`, `Block = (e: Expr)`, `Chain<T> = end | link: Link<T>` and
  `Link<T> = (head: T, direct rest: Chain<T>)`. Rust boxes `call`, `b` and `e`, where one would do.
- **In Go, a direct field may not have its alias's type.** With `Expr = (direct t: Tail)`,
  `Tail = W<(e: Expr)>` and `W<T> = (v: T)`, the field is `W[struct{ E *Expr }]`, but `Tail` is
  `W[struct{ E Expr }]`. `spelling_of` gives `Tail`, and go won't assign the field to one.
- **The order of recursive aliases changes the data's shape.** Of `Rows = list<Row>` and
  `Row = map<Rows>`, whichever comes first becomes a record with a field `value`, even in TypeScript.
- **Their order can also decide a refusal for growth,** which NOTES.md doesn't say. `B<T> = list<D>`,
  `D = B<int64>` and `A<T> = (next: list<A<B<T>>>)` is refused, but is accepted with `D` first.
- **Two module names break the code around the files.** In C, `time` gives `time.h`, which hides
  `<time.h>` if its folder is on the include path. In Go, `spelling_of` offers `internal.Id` to code
  outside the modules, which can't import it from outside the root.
- **Two slow models that README.md doesn't mention.** Neither has marks.
  - `R = (a: A0)`, `Ai = list<(x: Ai+1, y: Ai+1)>` and `A20 = list<R>` give 239 MB of Go in 15 s,
    and under 6 KB in the other four languages.
  - A variant `E<T>` with a case for each of 50,000 records
    `Ni<T> = (e: list<E<T>>, a: Ni-1<T>, b: list<Ni+1<T>>)` takes 78 s in C++, and 2.4 s for 10,000.
    The first `a` is `optional<T>`, and the last `b` leads back to `N0`.
