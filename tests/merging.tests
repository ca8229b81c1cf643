// The part of a chain's model that model.tests and matching_model.tests share.

// Each own chain begins with its preference. After each preference comes every fallback that has no
// other preference left to wait for.
pub fn merged<T: Equal + Copy + Owned>(own_chains: [List<T>]) -> List<T> {
  preferences = own_chains.map(own => own[0])
  var chain = List<T>()
  for preference in preferences {
    chain.push_unique(preference)
    for own in own_chains {
      for language in own {
        if preferences.has(language) and not chain.has(language) { break }
        chain.push_unique(language)
      }
    }
  }

  chain
}
