// Merges the own chains of a reader's preferences into the one chain that they try.

import ./fallbacks { Fallbacks, OwnChains, own_chain }
import ./language { Language }

// Where a language goes in the chain. Lower is earlier.
type Rank {
  // The preference that it is, or that it goes after.
  place: Int,
  // For a fallback, the preference whose own chain put it there, and its position in that chain.
  owner: Int = 0,
  at: Int = 0,
}

Rank is Ordered

// Preferences stay in the reader's order. A fallback waits for every preference that's ahead of it
// in an own chain, and if several own chains have it, it takes the earliest of their places.
pub fn plain_chain(preferences: [Language], fallbacks: Fallbacks) -> List<Language> {
  asked = Set.of(preferences)
  var ranks = Map<Language, Rank>(), own_chains = OwnChains(fallbacks)
  for place in 0..asked.size { ranks[asked.key_at(place)] = Rank { place } }
  for owner in 0..asked.size {
    rank_fallbacks(edit ranks, asked, owner, own_chains.of(asked.key_at(owner)))
  }

  var ranked = ranks.entry_list()
  ranked.sort_by(entry => entry.value)
  ranked.map(entry => entry.key)
}

// Gives each fallback in one preference's own chain its rank there, unless it has an earlier one.
fn rank_fallbacks(
  edit ranks: Map<Language, Rank>,
  asked: Set<Language>,
  owner: Int,
  own: [Language],
) {
  var place = owner
  for at, language in own {
    if asked.position(language) is some(position) {
      place = max(place, position)
    } else {
      rank = Rank { place, owner, at }
      edit earliest = ranks.get_or_insert(language, rank)
      if rank < earliest { earliest = rank }
    }
  }
}

// Whether a list has both languages, and first names `a` before it first names `b`.
pub spec fn is_ahead(languages: [Language], a: Language, b: Language) -> Bool {
  languages.find(a) is some(i) and languages.find(b) is some(j) and i < j
}

pub spec fn keeps_order(chain: [Language], preferences: [Language]) -> Bool {
  every j, later in chain {
    every i in 0..j {
      if preferences.has(chain[i]) and preferences.has(later) {
        is_ahead(preferences, chain[i], later)
      }
    }
  }
}

// Whether each fallback comes after all that's ahead of it in some preference's own chain.
pub spec fn waits_its_turn(
  chain: [Language],
  preferences: [Language],
  fallbacks: Fallbacks,
) -> Bool {
  every fallback in chain {
    preferences.has(fallback) or any owner in preferences {
      own = own_chain(owner, fallbacks)
      own.has(fallback) and every other: Language {
        if is_ahead(own, other, fallback) { is_ahead(chain, other, fallback) }
      }
    }
  }
}

// Whether each language of an own chain comes before any preference that the reader put after all
// those that it has to wait for.
pub spec fn waits_no_longer(chain: [Language], preferences: [Language], own: [Language]) -> Bool {
  every at, language in own {
    every next in preferences {
      is_ahead(chain, language, next) or any awaited in own[..=at] {
        preferences.has(awaited) and not is_ahead(preferences, awaited, next)
      }
    }
  }
}
