# Reviews
Bugs 1, 3 and 4 have since been fixed, and so have C's module `time` and the casing of `NOT_FOUND`.
The other findings stand.

## 2027-01-08, at 54316a7
Here `(a: X)` is a record, and `a: X | b: Y` is a variant.

### Tried
All of this went through a separate caller.
- Marks with generics, optionals, aliases and inline shapes, by hand. That found bug 1.
- 30,000 random models from a new generator, half with marks, forward and reversed, in the five
  languages and five changed targets. Nothing panicked, and no direct member's own line had a pointer.
- Compiling random output with code that uses its types: about 3,500 models in C, 7,400 in Go, 1,400
  in Rust and 90 in C++. Also 2,700 as declarations alone, spread over C++17, 20 and 23, and 400 as
  files in each of C, Go and Rust. All compiled. TypeScript was only read, for lack of a compiler.
- Hubs, chains and clashing names with 20,000 types, shapes 500 deep, and variants of 1,000 cases.

### Bugs
1. **C puts a pointer in a direct member's optional, if that's a generic type's argument.**
   - Input, to `languages.c()`, in this order:
     ```text
     Expr = num: int64 | block: Block
     Block = (direct last: Spanned<optional<Expr>>)
     Spanned<T> = (node: T, line: int32)
     ```
   - Right answer: `OptionalOfExpr` has `Expr value;`, and an unmarked member takes the pointer, as
     in `Block* block;`. README.md says "The mark covers the member's optionals and arguments too,
     even where C declares a struct for an optional", and rule 12 in NOTES.md says that holds in
     every order. `node` is unmarked, but by NOTES.md an unmarked member that shares the optional
     gets its pointer around it.
   - What it did: `OptionalOfExpr` has `Expr* value;`, and `Expr` has `Block block;`. The text is
     the same as without the mark, with no warning. With `Block` before `Expr` it's right, so
     swapping two definitions changes the code that reads `last`, which marks are meant to prevent.
   - `render_files` does the same, and so does `direct last: Result<optional<Expr>, string>`, where
     `Result<T, E> = ok: T | err: E`. Rust and C++ are right.
2. **g++ rejects the C++ for a variant of about 900 cases or more.** This one is minor.
   - Input, to `languages.cpp()`: `Code = c0 | c1 | … | c999`, like a list of error or language codes.
   - Right answer: a header that compiles, or a refusal. README.md says "The C++ is what g++
     accepts", and gives no limit on cases. The C, Go and Rust for this model compile.
   - What it did: `g++ -std=c++17 -fsyntax-only`, version 12, stops with "template instantiation
     depth exceeds maximum of 900". 890 cases compile, and 895 don't. With `-ftemplate-depth=2000`,
     the 1,000 do.

### For the owner to decide
Each was seen. They follow from README.md or NOTES.md, or need a contrived model.
- **A mark changes another type in C.** `Node = (next: optional<Node>)` has `OptionalOfNode next;`.
  Adding `Queue = (direct first: optional<Node>)`, on no cycle, makes that `OptionalOfNode* next;`.
- **A marked model may suit only some languages.** `Expr = num: int64 | direct neg: Spanned<Expr>`
  renders in C, and is refused in Rust and C++.
- **A mark can add pointers to other cycles.** Take `Expr = n | direct c: Chain<Expr> | call: Call`,
  `Call = (b: Block)`, `Block = (e: Expr)`, `Chain<T> = end | link: Link<T>` and
  `Link<T> = (head: T, direct rest: Chain<T>)`. Rust boxes `call`, `b` and `e`, where one would do.
- **In Go, a direct field may not have its alias's type.** With `Expr = (direct t: Tail)`,
  `Tail = W<(e: Expr)>` and `W<T> = (v: T)`, the field is `W[struct{ E *Expr }]`, but `Tail` is
  `W[struct{ E Expr }]`. `spelling_of` gives `Tail`, and go won't assign the field to one.
- **The order of recursive aliases changes the data's shape.** Of `Rows = list<Row>` and
  `Row = map<Rows>`, whichever comes first becomes a record with a field `value`, even in TypeScript.
- **Their order can also decide a refusal for growth,** which NOTES.md doesn't say. `B<T> = list<D>`,
  `D = B<int64>` and `A<T> = (next: list<A<B<T>>>)` is refused, but is accepted with `D` first.
- **Two module names break the code around the files.** In C, `time` gives `time.h`, which hides
  `<time.h>` if its folder is on the include path. In Go, `spelling_of` offers `internal.Id` to code
  outside the modules, which can't import it from outside the root.
- **Two slow models that README.md doesn't mention.** Neither has marks.
  - `R = (a: A0)`, `Ai = list<(x: Ai+1, y: Ai+1)>` and `A20 = list<R>` give 239 MB of Go in 15 s,
    and under 6 KB in the other four languages.
  - A variant `E<T>` with a case for each of 50,000 records
    `Ni<T> = (e: list<E<T>>, a: Ni-1<T>, b: list<Ni+1<T>>)` takes 78 s in C++, and 2.4 s for 10,000.
    The first `a` is `optional<T>`, and the last `b` leads back to `N0`.

## 2027-01-08, a second review, at 4df965d
The code is the same as above, so bugs 1 and 2 are still open, and the numbers go on from there.

### Tried
All of this went through a separate caller.
- Compiling models of 10 to 1,000 types that refer to each other, and measuring the emitted types.
  That found bugs 3 and 5. Changing a language's casing found bug 4.
- 100,000 random models in described targets, most with random defined builtins: forward, reversed
  and as files. Nothing panicked. A new checker read back the 60,000 that were accepted, for data,
  cycles, wrappers, `spelling_of` and imports, and found no fault. It couldn't unfold six of them.
- 20,000 models without marks, against 53561d0, from before marks. Every answer was the same.
- 1,203 ways for a type to reach itself through up to three wrappers, compiled in C++, Go and Rust
  with code that uses the values. All compiled.
- 10,000 TypeScript files, some with keywords as names. Node parsed all, but doesn't check types.
- Dense cycles, hubs and many modules with up to 40,000 types, as files, with a lookup for each
  type. Only contrived aliases were slow, such as a ring of 5,000 lists (18 s in C).

### Bugs
3. **Records that refer to each other come out exponentially large, so their users crash or don't
   compile.**
   - Input, to `languages.c()`, `cpp()` or `rust()`: n records with no marks, in this order. Each
     refers to the next two, and the last ones lead back to `R0` and `R1`.
     ```text
     R0 = (id: int64, a: optional<R1>, b: optional<R2>)
     R1 = (id: int64, a: optional<R2>, b: optional<R3>)
     …
     ```
   - Right answer: types that compile and can be used, or a refusal. README.md gives no limit on
     size. Every link is on a cycle, so SPEC.md allows a pointer on each. With those put in by hand,
     `R0` has 24 bytes in Rust and 40 in C, and the programs below compile and run.
   - What it did, with no warning: Rust got three pointers in all.
     - With n = 30, `R0` has 42 MB in Rust, 63 MB in C and 70 MB in C++. Without optimization,
       `Box::new(R0 { id: 1, a: None, b: None })` overflows the stack, and so does C's `R0 r = {0};`.
     - With n = 90, gcc and g++ reject the text because `R6` "is too large", and rustc because `R8`
       is "too big for the target architecture".
   - It doesn't take a ring. Three random models were tried at each size, in which a record has an
     id, a name, three optional references and a list, as tables with foreign keys might. Their
     largest C struct had 0.3 to 0.4 MB for 50 records, 10 to 41 MB for 100, and 14 to 296 GB for 300.
   - A model can't ask for a pointer. The ticket says that one with no marks renders as it does
     today, so the owner has to agree to any fix that changes that.
4. **With snake case for types, ordinary C and C++ don't compile.**
   - Input: `languages.c()` with `type_naming.casing = :snake`, and
     `Expr = num: int64 | lit: (i: int64 | s: string)`, or the ticket's case 6. Also
     `languages.cpp()` with that casing, and `Address = (city: string)`, `User = (address: Address)`.
   - Right answer: a header that compiles. README.md invites changing a target, and for another
     casing only warns of macros. NOTES.md says "Where two names meet, the later gets a number".
   - What it did: in C, the shape's type and its case's tag are both `expr_lit`, and gcc says
     "redeclared as different kind of symbol". `:as_written` does the same with `Expr_lit`. In C++ it
     wrote `address address;`, and g++ stops with "changes meaning of 'address'".
5. **rustc rejects a model with a path through about 130 types.** This one is minor, like bug 2.
   - Input, to `languages.rust()`: 129 records `Ri = (id: int64, next: list<Ri+1>)`, with the last
     leading back to `R0`. A chain of 130 with no cycle does it too.
   - Right answer: text that compiles, or a limit in README.md, which speaks of 50,000 types.
   - What it did: rustc 1.95 stops with "overflow while adding drop-check rules". A ring of 128
     compiles, and so does one of 200 if the crate sets `#![recursion_limit = "1024"]`. Of bug 3's
     random models, two with 200 records and all with 300 or more went over rustc's depth limits.
   - In C++, the header for a ring of 200 compiles, but `R0 r;` goes over g++'s template depth.

### For the owner to decide
Each was seen.
- **Two models' C headers may not go in one program.** `A = (tags: list<string>)` and
  `B = (tags: list<string>)`, rendered apart, each define `ListOfString`. gcc rejects a file that
  includes both.
- **The order of aliases can decide a refusal for marks,** which NOTES.md doesn't say. With
  `Node<T> = (args: T, direct parent: optional<Expr>)`, C, C++ and Rust accept `Expr = Node<Args>`
  before `Args = list<Expr>`, and refuse the other order as `direct_cycle`.
- **A type before a colon in a builtin's pattern counts as a label.** With a dictionary like Swift's,
  `[UUID: $1]`, a model's `UUID` keeps its name and hides the builtin's key, despite rule 6.
- **Casing makes some common names hard to read.** `NOT_FOUND` is `NOTFOUND` in Rust and Go. In Rust,
  `userIDs` is `user_i_ds`, and `IPv4` is `i_pv4`.
