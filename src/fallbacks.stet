// What one language falls back to, whatever else its reader asked for.

import ./language { Language }
import ./order { is_ahead }

// What to try after a language, best first. An entry takes the place of the language's parent, so
// an empty one means that nothing is tried for it, and that it needs its own translations.
pub type Fallbacks = Map<Language, List<Language>>

// The languages of a chain that were given an empty list of fallbacks.
pub fn standalone_in(chain: [Language], fallbacks: Fallbacks) -> Set<Language> {
  Set.of(chain.filter(language => fallbacks.get(language)?.size == 0))
}

// The chain that a preference would have alone.
//
// It may name a language twice. The walk from `top` is shared by all the forms of a language, so it
// doesn't know which ones were climbed through, and its fallbacks can lead back to them: with
// [de-CH] for de, de-CH gets de-CH, de, de-CH. That's harmless. Such a language only leads up to
// `top` again, so it brings in nothing new, and a reader's chain keeps just its earliest place.
pub spec fn own_chain(preference: Language, fallbacks: Fallbacks) -> [Language] {
  opaque

  (below, top) = climb(preference, fallbacks)
  below + walk(top, fallbacks)
}

// Works out own chains. A header can have thousands of forms of one language, whose chains all end
// in the same way, so each walk is only made once.
pub type OwnChains { pub readonly fallbacks: read Fallbacks, walks: Map<Language, List<Language>> }
  claim every top, chain in @walks {
    chain == walk(top, @fallbacks) and is_chain_from(top, chain, @fallbacks)
  }

pub fn OwnChains.new(fallbacks: Fallbacks) -> OwnChains { OwnChains { fallbacks, walks: Map() } }

pub fn OwnChains.of(edit self, preference: Language) -> List<Language> {
  claim result == own_chain(preference, @fallbacks)
  claim is_chain_from(preference, result, @fallbacks)
  claim identical(@fallbacks, old @fallbacks)

  (below, top) = climb(preference, @fallbacks)
  if not @walks.has(top) { @walks[top] = walk(top, @fallbacks) }
  proof joins_up(preference, below, top, @walks[top], @fallbacks)
  below + @walks[top]
}

// Goes up through a language's parents, until one has an entry or no parent. Returns the languages
// below that one, and that one.
fn climb(language: Language, fallbacks: Fallbacks) -> (List<Language>, Language) {
  claim never panics
  claim terminates
  claim is_line_from(language, result.0 + [result.1], fallbacks)

  var below = List<Language>(), top = language
  while not fallbacks.has(top) and top.parent() is some(parent) {
    decreases top.tag.size

    below.push(replace(edit top, parent))
  }

  (below, top)
}

// Lists a language, followed by its fallbacks and theirs. Each keeps the place where it was first
// named, so fallbacks may form a cycle.
fn walk(first: Language, fallbacks: Fallbacks) -> List<Language> {
  claim never panics
  claim terminates
  claim is_chain_from(first, result, fallbacks)

  var chain = List<Language>(), named = Set.of([first]), waiting: List<Language> = [first]
  while waiting.pop() is some(language) {
    // A language either uses up an entry of `fallbacks`, or makes way for at most a shorter tag.
    decreases (
      fallbacks.keys().count(key => not chain.has(key)),
      waiting.size,
      waiting.last()?.tag.size else 0,
    )

    invariant every each: Language { named.has(each) == (chain.has(each) or waiting.has(each)) }
    invariant chain.all_distinct(each => each) and waiting.all_distinct(each => each)
    invariant every each in waiting { not chain.has(each) }
    invariant if chain.is_empty() { waiting == [first] } else { chain[0] == first }
    invariant every each in waiting { chain.is_empty() or is_reached(each, chain, fallbacks) }
    invariant every at in 1..chain.size { is_reached(chain[at], chain[..at], fallbacks) }
    invariant every done in chain {
      every next: Language {
        if leads_to(done, next, fallbacks) { named.has(next) }
      }
    }

    push_new(edit waiting, edit named, fallbacks_of(language, fallbacks))
    chain.push(language)
  }

  chain
}

fn fallbacks_of(language: Language, fallbacks: Fallbacks) -> List<Language> {
  claim every next: Language { result.has(next) == leads_to(language, next, fallbacks) }

  if fallbacks.get(language) is some(listed) { return listed }
  if language.parent() is some(parent) { [parent] } else { [] }
}

// Stacks the languages that haven't been named yet, with the first of them on top.
fn push_new(edit waiting: List<Language>, edit named: Set<Language>, languages: [Language]) {
  claim old waiting.size <= waiting.size <= old waiting.size + languages.size
  claim waiting[..old waiting.size] == old waiting
  claim every each: Language {
    waiting[old waiting.size..].has(each) == (languages.has(each) and not (old named).has(each))
      and named.has(each) == (languages.has(each) or (old named).has(each))
  }

  claim every j in old waiting.size..waiting.size {
    every i in old waiting.size..j { is_ahead(languages, waiting[j], waiting[i]) }
  }

  start = waiting.size
  for at, language in languages {
    invariant every each: Language {
      waiting[start..].has(each) == (languages[..at].has(each) and not (old named).has(each))
        and named.has(each) == (languages[..at].has(each) or (old named).has(each))
    }

    invariant every j in start..waiting.size {
      every i in start..j { is_ahead(languages, waiting[i], waiting[j]) }
    }

    if named.add(language) { waiting.push(language) }
  }

  waiting[start..].reverse()
}

// Whether `next` is one of a language's own fallbacks.
pub spec fn leads_to(language: Language, next: Language, fallbacks: Fallbacks) -> Bool {
  if fallbacks.has(language) { fallbacks[language].has(next) } else { language.parent() == next }
}

pub spec fn is_reached(language: Language, earlier: [Language], fallbacks: Fallbacks) -> Bool {
  any other in earlier { leads_to(other, language, fallbacks) }
}

// Whether a chain has all that its languages lead to.
pub spec fn is_closed(chain: [Language], fallbacks: Fallbacks) -> Bool {
  every language in chain {
    every next: Language {
      if leads_to(language, next, fallbacks) { chain.has(next) }
    }
  }
}

// Whether a chain is `first` and exactly what that leads to, each after a language that leads to
// it.
pub spec fn is_chain_from(first: Language, chain: [Language], fallbacks: Fallbacks) -> Bool {
  chain.first() == first
    and is_closed(chain, fallbacks)
    and every at in 1..chain.size { is_reached(chain[at], chain[..at], fallbacks) }
}

// Whether a line begins with `first`, and each of its languages leads only to the next.
spec fn is_line_from(first: Language, line: [Language], fallbacks: Fallbacks) -> Bool {
  line.first() == first and every at in 1..line.size {
    not fallbacks.has(line[at - 1]) and line[at - 1].parent() == line[at]
  }
}

proof fn joins_up(
  first: Language,
  below: [Language],
  top: Language,
  rest: [Language],
  fallbacks: Fallbacks,
) {
  require is_line_from(first, below + [top], fallbacks), is_chain_from(top, rest, fallbacks)
  claim is_chain_from(first, below + rest, fallbacks)
}
