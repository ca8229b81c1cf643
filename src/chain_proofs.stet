// Why sorting by rank gives the chain that `plain_chain` claims. None of this is compiled.

part of chain

spec fn is_below(ranks: Ranks, language: Language, limit: Rank) -> Bool {
  ranks.get(language) is some(rank) and rank < limit
}

spec fn ranks_preferences(ranks: Ranks, asked: Set<Language>) -> Bool {
  every language: Language {
    if asked.position(language) is some(place) { ranks.get(language) == Rank { place } }
  }
}

spec fn only_advances(ranks: Ranks, before: Ranks) -> Bool {
  every language, was in before { ranks.get(language) is some(rank) and rank <= was }
}

// Whether a language has its rank from this own chain, and ranks after all that's ahead of it
// there.
spec fn has_rank_from(ranks: Ranks, language: Language, own: [Language]) -> Bool {
  ranks.get(language) is some(rank)
    and 0 < rank.at < own.size
    and own[rank.at] == language
    and every i in 0..rank.at { is_below(ranks, own[i], rank) }
}

// Whether no language of an own chain has a later place than all the preferences that it waits for.
spec fn is_prompt(ranks: Ranks, asked: Set<Language>, own: [Language]) -> Bool {
  every at in 0..own.size { is_prompt_at(ranks, asked, own, at) }
}

spec fn is_prompt_at(ranks: Ranks, asked: Set<Language>, own: [Language], at: Int) -> Bool {
  0 <= at < own.size and ranks.get(own[at]) is some(rank) and any i in 0..=at {
    asked.position(own[i]) is some(place) and rank.place <= place
  }
}

// Whether the ranks are right for the own chains of the first `count` preferences.
spec fn is_ranked(ranks: Ranks, asked: Set<Language>, fallbacks: Fallbacks, count: Int) -> Bool {
  count <= asked.size
    and ranks_preferences(ranks, asked)
    and (every language, rank in ranks {
      asked.has(language)
        or (0 <= rank.owner < count
          and has_rank_from(ranks, language, own_chain(asked.key_at(rank.owner), fallbacks)))
    })
    and every owner in 0..count {
      own = own_chain(asked.key_at(owner), fallbacks)
      is_chain_from(asked.key_at(owner), own, fallbacks) and is_prompt(ranks, asked, own)
    }
}

spec fn is_set_of(asked: Set<Language>, preferences: [Language]) -> Bool {
  (every language: Language { asked.has(language) == preferences.has(language) })
    and every a: Language {
      every b: Language {
        is_ahead(preferences, a, b)
          == (asked.position(a) is some(i) and asked.position(b) is some(j) and i < j)
      }
    }
}

spec fn is_sorted(chain: [Language], ranks: Ranks) -> Bool {
  chain.all_distinct(language => language)
    and (every language: Language { chain.has(language) == ranks.has(language) })
    and every a: Language {
      every b: Language {
        if ranks.get(b) is some(rank) and is_below(ranks, a, rank) { is_ahead(chain, a, b) }
      }
    }
}

proof fn none_is_early(
  chain: [Language],
  preferences: [Language],
  asked: Set<Language>,
  ranks: Ranks,
  fallbacks: Fallbacks,
) {
  require is_set_of(asked, preferences), is_sorted(chain, ranks)
  require is_ranked(ranks, asked, fallbacks, asked.size)
  claim every_fallback_waits(chain, preferences, fallbacks)

  prove every fallback in chain {
    if not asked.has(fallback) {
      owner = asked.key_at(ranks[fallback].owner)
      preferences.has(owner) and follows_own_chain(chain, fallback, own_chain(owner, fallbacks))
    }
  }
}

proof fn all_are_reached(chain: [Language], preferences: [Language], fallbacks: Fallbacks) {
  require every_fallback_waits(chain, preferences, fallbacks)
  require every owner in preferences {
    is_chain_from(owner, own_chain(owner, fallbacks), fallbacks)
  }

  claim every at, language in chain {
    preferences.has(language) or is_reached(language, chain[..at], fallbacks)
  } by {
    if not preferences.has(language)
        and preferences.first_where(
          each => follows_own_chain(chain, language, own_chain(each, fallbacks))
        ) is some(owner) {
      one_is_reached(chain, at, owner, own_chain(owner, fallbacks), fallbacks)
    }
  }
}

proof fn one_is_reached(
  chain: [Language],
  at: Int,
  owner: Language,
  own: [Language],
  fallbacks: Fallbacks,
) {
  require 0 <= at < chain.size, chain[at] != owner
  require is_chain_from(owner, own, fallbacks), follows_own_chain(chain, chain[at], own)
  claim is_reached(chain[at], chain[..at], fallbacks)

  if own.find(chain[at]) is some(i)
      and own[..i].first_where(other => leads_to(other, chain[at], fallbacks)) is some(leader) {
    prove is_ahead(own, leader, chain[at])
  }
}

proof fn none_is_left_out(
  chain: [Language],
  asked: Set<Language>,
  ranks: Ranks,
  fallbacks: Fallbacks,
) {
  require every language: Language { chain.has(language) == ranks.has(language) }
  require is_ranked(ranks, asked, fallbacks, asked.size)
  claim is_closed(chain, fallbacks)

  prove every language in chain {
    every next: Language {
      if leads_to(language, next, fallbacks) { ranks.has(next) }
    }
  } by {
    own = own_chain(asked.key_at(asked.position(language) else ranks[language].owner), fallbacks)
    prove own.has(language) and is_closed(own, fallbacks) and is_prompt(ranks, asked, own)
  }
}

proof fn none_is_late(
  chain: [Language],
  preferences: [Language],
  asked: Set<Language>,
  ranks: Ranks,
  own: [Language],
) {
  require is_set_of(asked, preferences), is_sorted(chain, ranks)
  require ranks_preferences(ranks, asked), is_prompt(ranks, asked, own)
  claim waits_no_longer(chain, preferences, own)
}
