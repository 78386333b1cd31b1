# Notes

## Open questions
- **Is an endlessly growing type refused even if the target has generics?** Taken as yes. Go refuses
  to declare one, and Rust and C++ can't use one, so it has no place in a shared model.
- **Are `Page<UserId>` and `Page<int64>` distinct, if `UserId` is an alias of `int64`?** Taken as no.

## Rules that must always hold
1. No emitted type contains itself by value.
2. A pointer is only added on a cycle of types that would contain each other by value.
3. A target that requires it sees every name declared before it's used, and defined before it's held
   by value.
4. Each distinct specialization is emitted once, and a model that needs endlessly many is refused.
5. An emitted type holds the same data as its model type: no field, case or argument is lost or
   swapped.
6. No two types get the same name, nor two members of one type, and none gets a reserved word.
7. The table leads from a model type to the declaration that was emitted for it.
