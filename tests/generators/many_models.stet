// Puts many models into one that a language accepts, so that one run of its compiler does for all.

import ../../model { Definition, in_module }
import ../../target { Target }
import ../../typedecl { Refusal, render }
import ../samples/clashing_models { awkward_names }
import ./random_marks { with_random_marks }
import ./random_model { random_model }
import ./random_modules { in_layers }

// The random ones come with and without marks, and are spread over modules that have no cycle.
pub fn many_models(language: Target, count: Int = 400) -> List<Definition> {
  var definitions = in_module("awkward", awkward_names())
  for seed in 0..count {
    candidate = in_layers(random_model(seed, prefix: "M{seed}_"), seed)
    _ = render(candidate, language) catch refusal {
      if refusal.reason is :grows_endlessly | :alias_of_itself { continue }
      fail refusal
    }

    definitions.append(candidate)
    marked = with_random_marks(in_layers(random_model(seed, prefix: "D{seed}_"), seed), seed)
    _ = render(marked, language) catch Refusal { reason: :direct_cycle, .. } { continue }
    definitions.append(marked)
  }

  definitions
}
