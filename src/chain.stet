// Merges the own chains of a reader's preferences into the one chain that they try.

part chain_proofs

import ./fallbacks {
  Fallbacks, OwnChains, is_chain_from, is_closed, is_reached, leads_to, own_chain,
}
import ./language { Language }
import ./order { is_ahead, keeps_order }

// Where a language goes in the chain. Lower is earlier.
type Rank {
  // The preference that it is, or that it goes after.
  place: Int,
  // For a fallback, the preference whose own chain put it there, and its position in that chain.
  owner: Int = 0,
  at: Int = 0,
}

Rank is Ordered

type Ranks = Map<Language, Rank>

// Preferences stay in the reader's order. A fallback waits for every preference that's ahead of it
// in an own chain, and if several own chains have it, it takes the earliest of their places.
pub fn plain_chain(preferences: [Language], fallbacks: Fallbacks) -> List<Language> {
  claim result.all_distinct(language => language)
  claim every language in preferences { result.has(language) }
  claim keeps_order(result, preferences)
  claim every at, language in result {
    preferences.has(language) or is_reached(language, result[..at], fallbacks)
  }

  claim is_closed(result, fallbacks)
  claim every_fallback_waits(result, preferences, fallbacks)
  claim every owner in preferences {
    own_chain(owner, fallbacks).first() == owner
      and waits_no_longer(result, preferences, own_chain(owner, fallbacks))
  }

  asked = in_order(preferences)
  ranks = rank_all(asked, fallbacks)
  chain = by_rank(ranks)
  proof none_is_early(chain, preferences, asked, ranks, fallbacks)
  proof all_are_reached(chain, preferences, fallbacks)
  proof none_is_left_out(chain, asked, ranks, fallbacks)
  prove every owner in preferences {
    waits_no_longer(chain, preferences, own_chain(owner, fallbacks))
  } by {
    none_is_late(chain, preferences, asked, ranks, own_chain(owner, fallbacks))
  }

  chain
}

fn in_order(preferences: [Language]) -> Set<Language> {
  claim is_set_of(result, preferences)

  Set.of(preferences)
}

fn by_rank(ranks: Ranks) -> List<Language> {
  claim is_sorted(result, ranks)

  var ranked = ranks.entry_list()
  ranked.sort_by(entry => entry.value)
  ranked.map(entry => entry.key)
}

fn rank_all(asked: Set<Language>, fallbacks: Fallbacks) -> Ranks {
  claim is_ranked(result, asked, fallbacks, asked.size)

  var ranks = Ranks(), own_chains = OwnChains(fallbacks)
  for place in 0..asked.size {
    invariant every language: Language {
      ranks.get(language)
        == if asked.position(language) is some(done) and done < place {
          Rank { place: done }
        } else {
          none
        }
    }

    ranks[asked.key_at(place)] = Rank { place }
  }

  for owner in 0..asked.size {
    invariant identical(own_chains.fallbacks, fallbacks)
    invariant is_ranked(ranks, asked, fallbacks, owner)

    rank_fallbacks(edit ranks, asked, owner, own_chains.of(asked.key_at(owner)))
  }

  ranks
}

// Gives each fallback in one preference's own chain its rank there, unless it has an earlier one.
fn rank_fallbacks(edit ranks: Ranks, asked: Set<Language>, owner: Int, own: [Language]) {
  proved require own.size > 0 and asked.position(own[0]) == owner
  proved require ranks_preferences(ranks, asked)
  claim ranks_preferences(ranks, asked)
  claim only_advances(ranks, old ranks)
  claim every language, rank in ranks {
    (old ranks).get(language) == rank
      or (rank.owner == owner and has_rank_from(ranks, language, own))
  }

  claim is_prompt(ranks, asked, own)

  var place = owner
  for at, language in own {
    invariant ranks_preferences(ranks, asked)
    invariant only_advances(ranks, old ranks)
    invariant every each, rank in ranks {
      (old ranks).get(each) == rank or (rank.owner == owner and has_rank_from(ranks, each, own))
    }

    invariant every done in 0..at { is_below(ranks, own[done], Rank { place, owner, at }) }
    invariant any i in 0..max(at, 1) { asked.position(own[i]) == place }
    invariant every done in 0..at { is_prompt_at(ranks, asked, own, done) }

    if asked.position(language) is some(position) {
      place = max(place, position)
    } else {
      rank = Rank { place, owner, at }
      edit earliest = ranks.get_or_insert(language, rank)
      if rank < earliest { earliest = rank }
    }
  }
}

// Whether each fallback comes after all that's ahead of it in some preference's own chain.
pub spec fn every_fallback_waits(
  chain: [Language],
  preferences: [Language],
  fallbacks: Fallbacks,
) -> Bool {
  every fallback in chain {
    preferences.has(fallback) or any owner in preferences {
      follows_own_chain(chain, fallback, own_chain(owner, fallbacks))
    }
  }
}

// Whether an own chain has this fallback, and all that's ahead of it there is ahead of it in
// `chain`.
pub spec fn follows_own_chain(chain: [Language], fallback: Language, own: [Language]) -> Bool {
  own.has(fallback) and every other: Language {
    if is_ahead(own, other, fallback) { is_ahead(chain, other, fallback) }
  }
}

// Whether each language of an own chain comes before any preference that the reader put after all
// those that it has to wait for.
pub spec fn waits_no_longer(chain: [Language], preferences: [Language], own: [Language]) -> Bool {
  every at, language in own {
    chain.has(language) and every next in preferences {
      is_ahead(chain, language, next) or any awaited in own[..=at] {
        preferences.has(awaited) and not is_ahead(preferences, awaited, next)
      }
    }
  }
}
