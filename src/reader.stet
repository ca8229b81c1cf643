// A reader's preferences, expanded into the chain of languages to try.

import ./language { Language }

// What to try after a language, best first. An entry takes the place of the language's parent, so
// an empty one means that nothing is tried for it.
pub type Fallbacks = Map<Language, List<Language>>

// Make one for each reader, and use it for all the records that they see.
pub type Reader {
  pub readonly chain: List<Language>,
  // Where each language's parent is in the chain, if it's there.
  pub readonly parent_at: List<Int?>,
} where parent_at.size == chain.size

// The preferences are the languages that the reader asked for, best first. Each is followed by its
// fallbacks and theirs. A language keeps the place where it was first named, so a fallback never
// moves one ahead of where the reader put it, and fallbacks may form a cycle.
pub fn Reader.new(preferences: [Language], fallbacks: Fallbacks = Map()) -> Reader {
  var chain = List<Language>(), named = Set<Language>(), waiting = List<Language>()
  push_new(edit waiting, edit named, preferences)
  while waiting.pop() is some(language) {
    push_new(edit waiting, edit named, fallbacks_of(language, fallbacks))
    chain.push(language)
  }

  places = Set.of(chain)
  parent_at = chain.map(language => places.position(try language.parent()))
  Reader { chain, parent_at }
}

fn fallbacks_of(language: Language, fallbacks: Fallbacks) -> List<Language> {
  if fallbacks.get(language) is some(listed) { return listed }
  if language.parent() is some(parent) { [parent] } else { [] }
}

// Stacks the languages that haven't been named yet, with the first of them on top.
fn push_new(edit waiting: List<Language>, edit named: Set<Language>, languages: [Language]) {
  start = waiting.size
  for language in languages {
    if named.add(language) { waiting.push(language) }
  }

  waiting[start..].reverse()
}
