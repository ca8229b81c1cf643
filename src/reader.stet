// A reader's preferences, expanded into the chain of languages to try.

import ./header { Header }
import ./language { Language }
import ./matching { matched_chain }

// What to try after a language, best first. An entry takes the place of the language's parent, so
// an empty one means that nothing is tried for it, and that it needs its own translations.
pub type Fallbacks = Map<Language, List<Language>>

// Make one for each reader, and use it for all the records that they see.
pub type Reader {
  pub readonly chain: List<Language>,
  // Where each language's parent is in the chain, if it's there.
  pub readonly parent_at: List<Int?>,
  // The chain's languages that were given an empty list of fallbacks.
  pub readonly standalone: Set<Language>,
} where parent_at.size == chain.size
  claim every at, language in @chain {
    @parent_at[at] == if language.parent() is some(parent) { @chain.find(parent) } else { none }
  }

// The preferences are the languages that the reader asked for, best first. Each is followed by its
// fallbacks and theirs. A language keeps the place where it was first named, so a fallback never
// moves one ahead of where the reader put it, and fallbacks may form a cycle.
pub fn Reader.new(preferences: [Language], fallbacks: Fallbacks = Map()) -> Reader {
  claim never panics
  claim terminates
  claim result.chain.all_distinct(language => language)

  // The chain has all that the reader asked for, in their order.
  claim every language in preferences { result.chain.has(language) }
  claim keeps_order(result.chain, preferences)

  // Anything else is a fallback of an earlier language. None is left out, or put off until after
  // the reader's next preference.
  claim every at, language in result.chain {
    preferences.has(language) or is_reached(language, result.chain[..at], fallbacks)
  }

  claim every language in result.chain {
    every next: Language {
      if leads_to(language, next, fallbacks) { result.chain.has(next) }
    }
  }

  claim follows_at_once(result.chain, preferences, fallbacks)

  claim every language in result.chain {
    result.standalone.has(language) == (fallbacks.has(language) and fallbacks[language].is_empty())
  }

  var chain = List<Language>(), named = Set<Language>(), waiting = List<Language>()
  push_new(edit waiting, edit named, preferences)
  while waiting.pop() is some(language) {
    // A language either uses up an entry of `fallbacks`, or makes way for at most a shorter tag.
    decreases (
      fallbacks.keys().count(key => not chain.has(key)),
      waiting.size,
      waiting.last()?.tag.size else 0,
    )

    invariant every each: Language { named.has(each) == (chain.has(each) or waiting.has(each)) }
    invariant chain.all_distinct(each => each) and waiting.all_distinct(each => each)
    invariant every each in waiting { not chain.has(each) }
    invariant every each in preferences { named.has(each) }
    invariant keeps_order(chain, preferences)

    // The preferences that are left are at the bottom of the stack, with the next one uppermost.
    invariant every j, upper in waiting {
      if preferences.has(upper) {
        (every i in 0..j { is_ahead(preferences, upper, waiting[i]) }) and every done in chain {
          if preferences.has(done) { is_ahead(preferences, done, upper) }
        }
      } else {
        is_reached(upper, chain, fallbacks)
      }
    }

    invariant every at, each in chain {
      preferences.has(each) or is_reached(each, chain[..at], fallbacks)
    }

    invariant every done in chain {
      every next: Language {
        if leads_to(done, next, fallbacks) { named.has(next) }
      }
    }

    invariant follows_at_once(chain, preferences, fallbacks)

    push_new(edit waiting, edit named, fallbacks_of(language, fallbacks))
    chain.push(language)
  }

  with_chain(chain, fallbacks)
}

// Makes a reader whose chain has only published languages: those that the preferences lead to, and
// their kin. Both lists go best first, and `published` includes the source languages.
pub fn Reader.match_preferences(
  preferences: [Language],
  published: [Language],
  fallbacks: Fallbacks = Map(),
) -> Reader {
  claim never panics
  claim terminates
  claim result.chain.all_distinct(language => language)
  claim every language in result.chain { published.has(language) }
  claim every language in preferences { result.chain.has(language) == published.has(language) }
  claim keeps_order(result.chain, preferences)

  chain = matched_chain(preferences, Set.of(published), fallbacks, accepts_any: false)
  with_chain(chain, fallbacks)
}

// The same, from the value of an Accept-Language header. The chain leaves out the languages that
// the header refuses, and a "*" lets in all the others.
pub fn Reader.match_header(
  accept_language: Str,
  published: [Language],
  fallbacks: Fallbacks = Map(),
) -> Reader {
  claim never panics
  claim terminates
  claim result.chain.all_distinct(language => language)
  claim every language in result.chain {
    published.has(language) and not Header(accept_language).refuses(language)
  }

  claim every language in Header(accept_language).preferences() {
    result.chain.has(language) == published.has(language)
  }

  claim keeps_order(result.chain, Header(accept_language).preferences())

  header = Header(accept_language)
  offered = Set.of(published.filter(language => not header.refuses(language)))
  chain = matched_chain(header.preferences(), offered, fallbacks, header.accepts_any())
  with_chain(chain, fallbacks)
}

fn with_chain(take chain: List<Language>, fallbacks: Fallbacks) -> Reader {
  proved require chain.all_distinct(language => language)

  places = Set.of(chain)
  parent_at = chain.map(language => places.position(try language.parent()))
  standalone = Set.of(chain.filter(language => fallbacks.get(language)?.size == 0))
  Reader { chain, parent_at, standalone }
}

fn fallbacks_of(language: Language, fallbacks: Fallbacks) -> List<Language> {
  claim every next: Language { result.has(next) == leads_to(language, next, fallbacks) }

  if fallbacks.get(language) is some(listed) { return listed }
  if language.parent() is some(parent) { [parent] } else { [] }
}

// Stacks the languages that haven't been named yet, with the first of them on top.
fn push_new(edit waiting: List<Language>, edit named: Set<Language>, languages: [Language]) {
  claim old waiting.size <= waiting.size <= old waiting.size + languages.size
  claim waiting[..old waiting.size] == old waiting
  claim every each: Language {
    waiting[old waiting.size..].has(each) == (languages.has(each) and not (old named).has(each))
      and named.has(each) == (languages.has(each) or (old named).has(each))
  }

  claim every j in old waiting.size..waiting.size {
    every i in old waiting.size..j { is_ahead(languages, waiting[j], waiting[i]) }
  }

  start = waiting.size
  for at, language in languages {
    invariant every each: Language {
      waiting[start..].has(each) == (languages[..at].has(each) and not (old named).has(each))
        and named.has(each) == (languages[..at].has(each) or (old named).has(each))
    }

    invariant every j in start..waiting.size {
      every i in start..j { is_ahead(languages, waiting[i], waiting[j]) }
    }

    if named.add(language) { waiting.push(language) }
  }

  waiting[start..].reverse()
}

// Whether a list has both languages, and first names `a` before it first names `b`.
pub spec fn is_ahead(languages: [Language], a: Language, b: Language) -> Bool {
  languages.find(a) is some(i) and languages.find(b) is some(j) and i < j
}

pub spec fn keeps_order(chain: [Language], preferences: [Language]) -> Bool {
  every j, later in chain {
    every i in 0..j {
      if preferences.has(chain[i]) and preferences.has(later) {
        is_ahead(preferences, chain[i], later)
      }
    }
  }
}

// Whether `next` is one of a language's own fallbacks.
pub spec fn leads_to(language: Language, next: Language, fallbacks: Fallbacks) -> Bool {
  if fallbacks.has(language) { fallbacks[language].has(next) } else { language.parent() == next }
}

spec fn is_reached(language: Language, earlier: [Language], fallbacks: Fallbacks) -> Bool {
  any other in earlier { leads_to(other, language, fallbacks) }
}

// Whether each preference comes after all the fallbacks of the languages ahead of it, except those
// that the reader placed themselves.
spec fn follows_at_once(chain: [Language], preferences: [Language], fallbacks: Fallbacks) -> Bool {
  every at, preference in chain {
    every i in 0..at {
      every next: Language {
        if preferences.has(preference) and leads_to(chain[i], next, fallbacks) {
          preferences.has(next) or chain[..at].has(next)
        }
      }
    }
  }
}
