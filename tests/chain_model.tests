// A plain model of a reader's chain, which resolve_model.tests and matching_model.tests share. Each
// has its own type for languages, and this calls nothing of the package's.

// `implied` gives what a language leads to if it has no entry in `fallbacks`.
pub fn model_chain<T: Key + Copy + Owned>(
  preferences: [T],
  fallbacks: Map<T, List<T>>,
  implied: fn(T) -> List<T>,
) -> List<T> {
  own_chains = Set.of(preferences).map(preference => {
    var named = Set<T>()
    expand([preference], fallbacks, implied, edit named)
  })

  merged(own_chains)
}

// Each language that a list is the first to name, followed by what it falls back to.
fn expand<T: Key + Copy + Owned>(
  listed: [T],
  fallbacks: Map<T, List<T>>,
  implied: fn(T) -> List<T>,
  edit named: Set<T>,
) -> List<T> {
  var fresh = List<T>(), chain = List<T>()
  for language in listed {
    if named.add(language) { fresh.push(language) }
  }

  for language in fresh {
    next = fallbacks.get(language) else implied(language)
    chain.push(language)
    chain.append(expand(next, fallbacks, implied, edit named))
  }

  chain
}

// Each own chain begins with its preference. After each preference comes every fallback that has no
// other preference left to wait for.
fn merged<T: Equal + Copy + Owned>(own_chains: [List<T>]) -> List<T> {
  preferences = own_chains.map(own => own[0])
  var chain = List<T>()
  for preference in preferences {
    chain.push_unique(preference)
    for own in own_chains {
      for language in own {
        if preferences.has(language) and not chain.has(language) { break }
        chain.push_unique(language)
      }
    }
  }

  chain
}
