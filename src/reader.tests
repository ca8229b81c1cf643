fn languages(tags: Str) -> List<Language> { tags.words().list().map(tag => Language(tag)) }

fn chain_of(preferences: Str, rules: [(Str, Str)] = []) -> Text {
  fallbacks = Map.of(rules, ((tag, listed)) => (Language(tag), languages(listed)))
  Reader(languages(preferences), fallbacks).chain.map(language => language.tag).join(" ")
}

test "each preference is followed by its parents" {
  expect chain_of("fr-CA de-CH-1996") == "fr-CA fr de-CH-1996 de-CH de"
  expect chain_of("zh-Hant-TW en") == "zh-Hant-TW zh-Hant en"
  expect chain_of("") == ""
}

test "a language stays where the reader put it" {
  expect chain_of("de-CH fr de") == "de-CH fr de"
  expect chain_of("fr de FR") == "fr de"
  expect chain_of("ca fr es", [("ca", "es")]) == "ca fr es"
}

test "fallbacks take the place of a parent, and are followed in turn" {
  expect chain_of("es-MX en", [("es-MX", "es-419")]) == "es-MX es-419 es en"
  expect chain_of("zh-TW", [("zh-TW", "zh-Hant")]) == "zh-TW zh-Hant"
  expect chain_of("fr-CA en", [("fr-CA", "")]) == "fr-CA en"
  expect chain_of("ca", [("ca", "es-ES fr es"), ("fr", "it")]) == "ca es-ES fr it es"
}

test "fallbacks may form a cycle" {
  expect chain_of("nn", [("nn", "nb"), ("nb", "nn da")]) == "nn nb da"
  expect chain_of("nn", [("nn", "nn")]) == "nn"
}

table Sample | tag: Str  | parent: Str? {
  en         | "en"      | none
  en_gb      | "en-GB"   | "en"
  en_us      | "en-US"   | "en"
  fr         | "fr"      | none
  zh         | "zh"      | none
  zh_hant    | "zh-Hant" | none
}

fn languages_of(samples: [Sample]) -> List<Language> { samples.map(sample => Language(sample.tag)) }

test "a chain has all that can be reached, once each, in the reader's order" (
  preferences: List<Sample>,
  rules: Map<Sample, List<Sample>>,
) {
  var fallbacks = Fallbacks()
  for sample, listed in rules { fallbacks[Language(sample.tag)] = languages_of(listed) }
  asked = Set.of(languages_of(preferences))
  chain = Reader(languages_of(preferences), fallbacks).chain

  var reached = copy asked
  for _ in Sample.all {
    for sample in Sample.all {
      if not reached.has(Language(sample.tag)) { continue }
      if rules.get(sample) is some(listed) {
        reached.extend(languages_of(listed))
      } else if sample.parent is some(tag) {
        reached.add(Language(tag))
      }
    }
  }

  expect Set.of(chain) == reached and chain.size == reached.size
  expect chain.filter(language => asked.has(language)) == asked.keys()
  expect chain.first() == asked.keys().first()
}
