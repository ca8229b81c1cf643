// A reader's preferences, expanded into the chain of languages to try.

import ./language { Language }

// What to try after a language, best first. An entry takes the place of the language's parent, so
// an empty one means that nothing is tried for it.
pub type Fallbacks = Map<Language, List<Language>>

// Make one for each reader, and use it for all the records that they see.
pub type Reader {
  pub readonly chain: List<Language>,
  // Where each language's parent is in the chain, if it's there.
  pub readonly parent_at: List<Int?>,
} where parent_at.size == chain.size

// The preferences are the languages that the reader asked for, best first. Each is followed by its
// fallbacks and theirs. A language keeps the place where it was first named, so a fallback never
// moves one ahead of where the reader put it, and fallbacks may form a cycle.
pub fn Reader.new(preferences: [Language], fallbacks: Fallbacks = Map()) -> Reader {
  claim never panics
  claim terminates
  claim result.chain.all_distinct(language => language)

  var chain = List<Language>(), named = Set<Language>(), waiting = List<Language>()
  push_new(edit waiting, edit named, preferences)
  while waiting.pop() is some(language) {
    // A language either uses up an entry of `fallbacks`, or makes way for at most a shorter tag.
    decreases (
      fallbacks.keys().count(key => not chain.has(key)),
      waiting.size,
      waiting.last()?.tag.size else 0,
    )

    invariant every each: Language { named.has(each) == (chain.has(each) or waiting.has(each)) }
    invariant chain.all_distinct(each => each) and waiting.all_distinct(each => each)
    invariant every each in waiting { not chain.has(each) }

    push_new(edit waiting, edit named, fallbacks_of(language, fallbacks))
    chain.push(language)
  }

  places = Set.of(chain)
  parent_at = chain.map(language => places.position(try language.parent()))
  Reader { chain, parent_at }
}

fn fallbacks_of(language: Language, fallbacks: Fallbacks) -> List<Language> {
  if fallbacks.get(language) is some(listed) { return listed }
  if language.parent() is some(parent) { [parent] } else { [] }
}

// Stacks the languages that haven't been named yet, with the first of them on top.
fn push_new(edit waiting: List<Language>, edit named: Set<Language>, languages: [Language]) {
  claim old waiting.size <= waiting.size <= old waiting.size + languages.size
  claim waiting[..old waiting.size] == old waiting
  claim every each: Language {
    waiting[old waiting.size..].has(each) == (languages.has(each) and not (old named).has(each))
      and named.has(each) == (languages.has(each) or (old named).has(each))
  }

  claim every j in old waiting.size..waiting.size {
    every i in old waiting.size..j { is_ahead(languages, waiting[j], waiting[i]) }
  }

  start = waiting.size
  for at, language in languages {
    invariant start <= waiting.size <= start + at and waiting[..start] == old waiting
    invariant every each: Language {
      waiting[start..].has(each) == (languages[..at].has(each) and not (old named).has(each))
        and named.has(each) == (languages[..at].has(each) or (old named).has(each))
    }

    invariant every j in start..waiting.size {
      every i in start..j { is_ahead(languages, waiting[i], waiting[j]) }
    }

    if named.add(language) { waiting.push(language) }
  }

  waiting[start..].reverse()
}

// Whether a list has both languages, and first names `a` before it first names `b`.
pub spec fn is_ahead(languages: [Language], a: Language, b: Language) -> Bool {
  languages.find(a) is some(i) and languages.find(b) is some(j) and i < j
}
