import ./model { Definition, case, field, int64, list, map, named, parameter, record, variant }
import ./typedecl { render }

const sum: List<Definition> = [
  variant("Sum", [
    case("zero"),
    case("add", :record([field("type", int64), field("rest", named("Sum"))])),
  ]),
]

test "Rust" {
  expect render(sum, rust()).text == """
    #[derive(Clone, Debug, PartialEq)]
    pub struct SumAdd \{
        pub type_: i64,
        pub rest: Box<Sum>,
    }

    #[derive(Clone, Debug, PartialEq)]
    pub enum Sum \{
        Zero,
        Add(SumAdd),
    }

    """
}

test "Rust marks a parameter that's ignored or only recursive, and not one that's passed on" {
  t = parameter("T")
  text = render(
    [
      record("Id", [field("id", int64)], ["T"]),
      record("Tree", [field("trees", list(named("Tree", [t])))], ["T"]),
      record("Row", [field("key", named("Id", [t]))], ["T"]),
    ],
    rust(),
  ).text

  expect text.contains("id: i64,\n    pub _marker: std::marker::PhantomData<T>,\n}")
  expect text.contains("trees: Vec<Tree<T>>,\n    pub _marker")
  expect text.contains("key: Id<T>,\n}")
}

test "Rust marks a variant's unused parameters with a last case that can't be made" {
  tag = variant("Tag", [case("on"), case("off")], ["T", "U"])
  expect render([tag], rust()).text
    .ends_with("    _Marker(std::convert::Infallible, std::marker::PhantomData<(T, U)>),\n}\n")
}

test "Rust doesn't mark a parameter that any one type on its cycle uses" {
  (t, user) = (parameter("T"), each(0..3))
  ring = List.filled_by(3, n => {
    next = field("next", list(named("R{(n + 1) % 3}", [t])))
    record("R{n}", if n == user { [next, field("own", t)] } else { [next] }, ["T"])
  })

  expect not render(ring, rust()).text.contains("_marker")
}

test "Go" {
  expect render(sum, go("sums")).text == """
    package sums

    type Sum struct \{
    \tZero *struct\{}
    \tAdd *struct \{
    \t\tType int64
    \t\tRest Sum
    \t}
    }

    """
}

test "C" {
  expect render(sum, Target { ..c(), preamble: "" }).text == """
    typedef struct Sum Sum;

    struct Sum \{
        enum \{
            Sum_zero,
            Sum_add,
        } tag;
        union \{
            struct \{
                int64_t type;
                Sum* rest;
            } add;
        } as;
    };

    """
}

test "C declares the lists that it lacks" {
  tree = record("Tree", [field("children", list(named("Tree")))])
  expect render([tree], Target { ..c(), preamble: "" }).text == """
    typedef struct Tree Tree;

    typedef struct ListOfTree \{
        Tree* items;
        size_t count;
    } ListOfTree;

    struct Tree \{
        ListOfTree children;
    };

    """
}

test "C fills an empty struct, and declares the maps that it lacks" {
  model = [record("Empty", []), record("Scores", [field("by_name", map(int64))])]
  expect render(model, Target { ..c(), preamble: "" }).text == """
    typedef struct Empty \{
        char unused;
    } Empty;

    typedef struct MapOfInt64 \{
        char** keys;
        int64_t* values;
        size_t count;
    } MapOfInt64;

    typedef struct Scores \{
        MapOfInt64 by_name;
    } Scores;

    """
}

test "C++" {
  expect render(sum, Target { ..cpp(), preamble: "" }).text == """
    struct Sum;

    struct SumAdd \{
        std::int64_t type;
        std::unique_ptr<Sum> rest;
    };

    struct Sum \{
        enum class kind \{ zero, add };
        std::variant<std::monostate, SumAdd> value;
    };

    """
}
