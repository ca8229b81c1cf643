// Where fallbacks go among the languages that a reader asked for.

import multilingual { Language, Reader }
import ./helpers { chain_of, reader_of }

fn plain(preferences: Str, rules: [(Str, Str)]) -> Text { chain_of(reader_of(preferences, rules)) }

test "a fallback waits for each preference that's ahead of it in its own chain" {
  expect plain("fr-CA fr de", [("fr-CA", "fr en")]) == "fr-CA fr en de"
  expect plain("fr-CA de fr", [("fr-CA", "fr en")]) == "fr-CA de fr en"
  expect plain("es-MX es", [("es-MX", "es-419 en")]) == "es-MX es-419 es en"
  expect plain("es-419 es-MX es", [("es-MX", "es-419 en")]) == "es-419 es-MX es en"
  expect plain("ca fr de es it", [("ca", "es fr en")]) == "ca fr de es en it"
}

test "fallbacks at one place keep their order, with the earlier preference's first" {
  expect plain("fr-CA fr", [("fr-CA", "fr fr-FR en"), ("fr", "en")]) == "fr-CA fr fr-FR en"
  expect plain("ca gl es", [("ca", "es fr"), ("gl", "es pt"), ("es", "en")]) == "ca gl es en fr pt"
}

test "a fallback with several places keeps the earliest" {
  expect plain("de-CH fr-CH en", [("de-CH", "de en fr")]) == "de-CH de fr-CH fr en"
}

test "in a preference's own chain, a language stays where it was first named" {
  expect plain("gl", [("gl", "pt es"), ("pt", "es en")]) == "gl pt en es"
  expect plain("gl", [("gl", "pt es en"), ("pt", "es en")]) == "gl pt es en"
  expect plain("de-CH-1996", [("de", "fr de-CH en de-CH-1996")]) == "de-CH-1996 de-CH de fr en"
}

// None of these are kin, so all that a matched chain adds to its preferences is fallbacks.
type Tongue = ca | es | fr | en

fn is_ahead(chain: [Tongue], a: Tongue, b: Tongue) -> Bool {
  chain.find(a) is some(i) and chain[i + 1..].has(b)
}

fn chain_for(asked: [Tongue], lists: [List<Tongue>; 4], is_matched: Bool) -> List<Tongue> {
  fallbacks = Map.of(Tongue.all, tongue => (Language(tongue.name), tags(lists[Int(tongue)])))
  reader = if is_matched {
    Reader.match_preferences(tags(asked), tags(Tongue.all), fallbacks)
  } else {
    Reader(tags(asked), fallbacks)
  }

  reader.chain.map(language => Tongue.from_name(language.tag) else panic("nothing leads to it"))
}

fn tags(tongues: [Tongue]) -> List<Language> { tongues.map(tongue => Language(tongue.name)) }

test "a fallback only passes a preference if an earlier one alone would allow it" (
  preferences: Set<Tongue>,
  lists: [List<Tongue>; 4],
  is_matched: Bool,
) {
  asked = preferences.keys()
  chain = chain_for(asked, lists, is_matched)
  own_chains = asked.map(tongue => chain_for([tongue], lists, is_matched))
  for at, wanted in asked {
    for fallback in chain.filter(
      tongue => not asked.has(tongue) and is_ahead(chain, tongue, wanted)
    ) {
      expect own_chains[..at].any(own => own.has(fallback) and not is_ahead(own, wanted, fallback))
    }
  }
}
