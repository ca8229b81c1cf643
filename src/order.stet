// The terms for claims about the order of languages in a list. None of this is compiled.

import ./language { Language }

// Whether a list has both languages, and first names `a` before it first names `b`.
pub spec fn is_ahead(languages: [Language], a: Language, b: Language) -> Bool {
  languages.find(a) is some(i) and languages.find(b) is some(j) and i < j
}

// Whether the preferences that a chain has are in the reader's order.
pub spec fn keeps_order(chain: [Language], preferences: [Language]) -> Bool {
  every j, later in chain {
    every i in 0..j {
      if preferences.has(chain[i]) and preferences.has(later) {
        is_ahead(preferences, chain[i], later)
      }
    }
  }
}
