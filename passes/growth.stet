// Finds generic types that grow without end, such as Nest<T> with a field of type Nest<list<T>>.
//
// An argument flows from a parameter to each parameter that it's passed to, and grows if it's
// wrapped in another type on the way. There are endlessly many specializations exactly when a flow
// that grows is on a cycle, so no limit on depth is needed. This is the test for an "expanding
// cycle" in ECMA-335, II.9.2.

import graph { Graph }
import ../refusal { Refusal }
import ./terms { Declaration, Term }

// `from` and `to` number the parameters of all the declarations. `owner` is where it's passed.
data Flow { owner: Int, from: Int, to: Int, grows: Bool }

pub fn check_growth(declarations: [Declaration]) fails Refusal {
  var first_parameters = List<Int>(), parameter_count = 0
  for declaration in declarations {
    first_parameters.push(parameter_count)
    parameter_count += declaration.parameters.size
  }

  var flows = List<Flow>()
  for id, declaration in declarations {
    if not declaration.parameters.is_empty() {
      add_flows(edit flows, id, declaration.body, first_parameters)
    }
  }

  edges = Graph.from_edges(parameter_count, flows.map(flow => (flow.from, flow.to)))
    else panic("each flow is between two parameters")
  components = edges.strongly_connected_components()
  for flow in flows {
    if flow.grows and components.labels[flow.from] == components.labels[flow.to] {
      fail declarations[flow.owner].refusal(:grows_endlessly)
    }
  }
}

fn add_flows(edit flows: List<Flow>, owner: Int, term: Term, first_parameters: [Int]) {
  for at, part in term.parts {
    add_flows(edit flows, owner, part, first_parameters)
    :declared(id) = term.head else continue
    for parameter in part.parameters() {
      flows.push(Flow {
        owner,
        from: first_parameters[owner] + parameter,
        to: first_parameters[id] + at,
        grows: part.head is not :parameter(_),
      })
    }
  }
}
