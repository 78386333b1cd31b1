// Rings of records that would be huge with only the pointers that break their cycles.

import ../../model { Definition, Type, field, int64, named, optional, parameter, record }

// Each record refers to the next two. `is_direct` marks the first record's field `a`.
pub fn double_ring(count: Size, is_direct: Bool = false) -> List<Definition> {
  List.filled_by(count, n => record("R{n}", [
    field("id", copy int64),
    field("a", optional(named("R{(n + 1) % count}")), is_direct and n == 0),
    field("b", optional(named("R{(n + 2) % count}"))),
  ]))
}

// Each record refers to the next twice, by way of a generic type.
pub fn ring_of_twos(count: Size) -> List<Definition> {
  [define_two()] + List.filled_by(count, n => {
    record("R{n}", [field("id", copy int64), field("next", two(named("R{(n + 1) % count}")))])
  })
}

pub fn define_two() -> Definition {
  record("Two", ["a", "b"].map(name => field(name, optional(parameter("T")))), ["T"])
}

pub fn two(held: Type) -> Type { named("Two", [held]) }
