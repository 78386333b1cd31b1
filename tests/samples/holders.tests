import ../../model { Definition, Type, field, record }

// A record whose one field is `x`.
pub fn holder(name: Str, held: Type, parameters: [Text] = []) -> Definition {
  record(name, [field("x", held)], parameters)
}
