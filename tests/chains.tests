// A reader's chain: their preferences, and where parents and fallbacks go among them.

import multilingual { Fallbacks, Language, Reader, resolve }
import ./helpers { chain_of, listing_schema, matched, reader_of, shown, translated_warning }

fn plain(preferences: Str, rules: [(Str, Str)] = []) -> Text {
  chain_of(reader_of(preferences, rules))
}

test "each preference is followed by its parents" {
  expect plain("fr-CA de-CH-1996") == "fr-CA fr de-CH-1996 de-CH de"
  expect plain("zh-Hant-TW en") == "zh-Hant-TW zh-Hant en"
  expect plain("") == ""
}

test "a language stays where the reader put it" {
  expect plain("de-CH fr de") == "de-CH fr de"
  expect plain("fr de FR") == "fr de"
  expect plain("ca fr es", [("ca", "es")]) == "ca fr es"
}

test "fallbacks take the place of a parent, and are followed in turn" {
  expect plain("es-MX en", [("es-MX", "es-419")]) == "es-MX es-419 es en"
  expect plain("zh-TW", [("zh-TW", "zh-Hant")]) == "zh-TW zh-Hant"
  expect plain("fr-CA en", [("fr-CA", "")]) == "fr-CA en"
  expect plain("ca", [("ca", "es-ES fr es"), ("fr", "it")]) == "ca es-ES fr it es"
}

test "fallbacks may form a cycle" {
  expect plain("nn", [("nn", "nb"), ("nb", "nn da")]) == "nn nb da"
  expect plain("nn", [("nn", "nn")]) == "nn"
}

test "a fallback waits for each preference that's ahead of it in its own chain" {
  expect plain("fr-CA fr de", [("fr-CA", "fr en")]) == "fr-CA fr en de"
  expect plain("fr-CA de fr", [("fr-CA", "fr en")]) == "fr-CA de fr en"
  expect plain("es-MX es", [("es-MX", "es-419 en")]) == "es-MX es-419 es en"
  expect plain("es-419 es-MX es", [("es-MX", "es-419 en")]) == "es-419 es-MX es en"
  expect plain("ca fr de es it", [("ca", "es fr en")]) == "ca fr de es en it"
}

test "asking for French as well as Canadian French still gets French" {
  reader = matched(each("fr-CA", "fr-CA,fr;q=0.9"), [("fr-CA", "fr en")], "en fr")
  expect chain_of(reader) == "fr en"

  page = resolve(translated_warning(), listing_schema, reader)
  expect shown(page) == ["fr: 2 l maximum"]
  expect page.work.is_empty()
}

test "fallbacks at one place keep their order, with the earlier preference's first" {
  expect plain("fr-CA fr", [("fr-CA", "fr fr-FR en"), ("fr", "en")]) == "fr-CA fr fr-FR en"
  expect plain("ca gl es", [("ca", "es fr"), ("gl", "es pt"), ("es", "en")]) == "ca gl es en fr pt"
}

test "a fallback with several places keeps the earliest" {
  expect plain("de-CH fr-CH en", [("de-CH", "de en fr")]) == "de-CH de fr-CH fr en"
}

test "in a preference's own chain, a language stays where it was first named" {
  expect plain("gl", [("gl", "pt es"), ("pt", "es en")]) == "gl pt en es"
  expect plain("gl", [("gl", "pt es en"), ("pt", "es en")]) == "gl pt es en"
  expect plain("de-CH-1996", [("de", "fr de-CH en de-CH-1996")]) == "de-CH-1996 de-CH de fr en"
}

table Sample | tag: Str  | parent: Str? {
  en         | "en"      | none
  en_gb      | "en-GB"   | "en"
  en_us      | "en-US"   | "en"
  fr         | "fr"      | none
  zh         | "zh"      | none
  zh_hant    | "zh-Hant" | none
}

fn of_samples(samples: [Sample]) -> List<Language> { samples.map(sample => Language(sample.tag)) }

test "a chain has all that can be reached, once each, in the reader's order" (
  preferences: List<Sample>,
  rules: Map<Sample, List<Sample>>,
) {
  var fallbacks = Fallbacks()
  for sample, listed in rules { fallbacks[Language(sample.tag)] = of_samples(listed) }
  asked = Set.of(of_samples(preferences))
  chain = Reader(of_samples(preferences), fallbacks).chain

  var reached = copy asked
  for _ in Sample.all {
    for sample in Sample.all {
      if not reached.has(Language(sample.tag)) { continue }
      if rules.get(sample) is some(listed) {
        reached.extend(of_samples(listed))
      } else if sample.parent is some(tag) {
        reached.add(Language(tag))
      }
    }
  }

  expect Set.of(chain) == reached and chain.size == reached.size
  expect chain.filter(language => asked.has(language)) == asked.keys()
  expect chain.first() == asked.keys().first()
}

// None of these are kin, so all that a matched chain adds to its preferences is fallbacks.
type Tongue = ca | es | fr | en

fn is_ahead(chain: [Tongue], a: Tongue, b: Tongue) -> Bool {
  chain.find(a) is some(i) and chain[i + 1..].has(b)
}

fn chain_for(asked: [Tongue], lists: [List<Tongue>; 4], is_matched: Bool) -> List<Tongue> {
  fallbacks = Map.of(Tongue.all, tongue => (Language(tongue.name), of_tongues(lists[Int(tongue)])))
  reader = if is_matched {
    Reader.match_preferences(of_tongues(asked), of_tongues(Tongue.all), fallbacks)
  } else {
    Reader(of_tongues(asked), fallbacks)
  }

  reader.chain.map(language => Tongue.from_name(language.tag) else panic("nothing leads to it"))
}

fn of_tongues(tongues: [Tongue]) -> List<Language> { tongues.map(tongue => Language(tongue.name)) }

test "a fallback only passes a preference if an earlier one alone would allow it" (
  preferences: Set<Tongue>,
  lists: [List<Tongue>; 4],
  is_matched: Bool,
) {
  asked = preferences.keys()
  chain = chain_for(asked, lists, is_matched)
  own_chains = asked.map(tongue => chain_for([tongue], lists, is_matched))
  for at, wanted in asked {
    for fallback in chain.filter(
      tongue => not asked.has(tongue) and is_ahead(chain, tongue, wanted)
    ) {
      expect own_chains[..at].any(own => own.has(fallback) and not is_ahead(own, wanted, fallback))
    }
  }
}
