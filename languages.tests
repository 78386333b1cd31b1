import ./model { Definition, case, field, int64, list, named, parameter, record, variant }
import ./typedecl { render }

const sum: List<Definition> = [
  variant("Sum", [
    case("zero"),
    case("add", :record([field("type", int64), field("rest", named("Sum"))])),
  ]),
]

test "Rust" {
  expect render(sum, rust()).text == """
    #[derive(Clone, Debug, PartialEq)]
    pub struct SumAdd \{
        pub type_: i64,
        pub rest: Box<Sum>,
    }

    #[derive(Clone, Debug, PartialEq)]
    pub enum Sum \{
        Zero,
        Add(SumAdd),
    }

    """
}

test "Rust marks a parameter that's ignored or only recursive, and not one that's passed on" {
  t = parameter("T")
  text = render(
    [
      record("Id", [field("id", int64)], ["T"]),
      record("Tree", [field("trees", list(named("Tree", [t])))], ["T"]),
      record("Row", [field("key", named("Id", [t]))], ["T"]),
    ],
    rust(),
  ).text

  expect text.contains("id: i64,\n    pub _marker: std::marker::PhantomData<T>,\n}")
  expect text.contains("trees: Vec<Tree<T>>,\n    pub _marker")
  expect text.contains("key: Id<T>,\n}")
}

test "Go" {
  expect render(sum, go("sums")).text == """
    package sums

    type Sum struct \{
    \tZero *struct\{}
    \tAdd *struct \{
    \t\tType int64
    \t\tRest Sum
    \t}
    }

    """
}
