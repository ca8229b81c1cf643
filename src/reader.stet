// A reader's preferences, expanded into the chain of languages to try.

import ./chain { every_fallback_waits, plain_chain, waits_no_longer }
import ./fallbacks { Fallbacks, is_closed, is_reached, own_chain, standalone_in }
import ./header { Header }
import ./language { Language }
import ./matching { matched_chain }
import ./order { keeps_order }

// Make one for each reader, and use it for all the records that they see.
pub type Reader {
  pub readonly chain: List<Language>,
  // Where each language's parent is in the chain, if it's there.
  pub readonly parent_at: List<Int?>,
  // The chain's languages that were given an empty list of fallbacks.
  pub readonly standalone: Set<Language>,
} where parent_at.size == chain.size
  claim every at, language in @chain {
    @parent_at[at] == if language.parent() is some(parent) { @chain.find(parent) } else { none }
  }

// The preferences are the languages that the reader asked for, best first. Each is followed by its
// fallbacks and theirs, but a fallback waits for any preference that would otherwise be ahead of
// it.
pub fn Reader.new(preferences: [Language], fallbacks: Fallbacks = Map()) -> Reader {
  claim never panics
  claim terminates
  claim result.chain.all_distinct(language => language)

  // The chain has all that the reader asked for, in their order.
  claim every language in preferences { result.chain.has(language) }
  claim keeps_order(result.chain, preferences)

  // Anything else is a fallback of an earlier language. None is left out.
  claim every at, language in result.chain {
    preferences.has(language) or is_reached(language, result.chain[..at], fallbacks)
  }

  claim is_closed(result.chain, fallbacks)

  // A fallback is put off for just as long as it has to be.
  claim every_fallback_waits(result.chain, preferences, fallbacks)
  claim every owner in preferences {
    own_chain(owner, fallbacks).first() == owner
      and waits_no_longer(result.chain, preferences, own_chain(owner, fallbacks))
  }

  claim every language in result.chain {
    result.standalone.has(language) == (fallbacks.has(language) and fallbacks[language].is_empty())
  }

  with_chain(plain_chain(preferences, fallbacks), fallbacks)
}

// Makes a reader whose chain has only published languages: those that the preferences lead to, and
// their kin. Both lists go best first, and `published` includes the source languages.
pub fn Reader.match_preferences(
  preferences: [Language],
  published: [Language],
  fallbacks: Fallbacks = Map(),
) -> Reader {
  claim never panics
  claim terminates
  claim result.chain.all_distinct(language => language)
  claim every language in result.chain { published.has(language) }
  claim every language in preferences { result.chain.has(language) == published.has(language) }
  claim keeps_order(result.chain, preferences)

  chain = matched_chain(preferences, Set.of(published), fallbacks, accepts_any: false)
  with_chain(chain, fallbacks)
}

// The same, from the value of an Accept-Language header. The chain leaves out the languages that
// the header refuses, and a "*" lets in all the others.
pub fn Reader.match_header(
  accept_language: Str,
  published: [Language],
  fallbacks: Fallbacks = Map(),
) -> Reader {
  claim never panics
  claim terminates
  claim result.chain.all_distinct(language => language)
  claim every language in result.chain {
    published.has(language) and not Header(accept_language).refuses(language)
  }

  claim every language in Header(accept_language).preferences() {
    result.chain.has(language) == published.has(language)
  }

  claim keeps_order(result.chain, Header(accept_language).preferences())

  header = Header(accept_language)
  offered = Set.of(published.filter(language => not header.refuses(language)))
  chain = matched_chain(header.preferences(), offered, fallbacks, header.accepts_any())
  with_chain(chain, fallbacks)
}

fn with_chain(take chain: List<Language>, fallbacks: Fallbacks) -> Reader {
  proved require chain.all_distinct(language => language)

  places = Set.of(chain)
  parent_at = chain.map(language => places.position(try language.parent()))
  standalone = standalone_in(chain, fallbacks)
  Reader { chain, parent_at, standalone }
}
