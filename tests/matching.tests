import multilingual { Fallbacks, Language, Reader }

const usual = "en-US fr-FR de-DE es-ES es-MX pt-BR zh-Hans zh-Hant"

fn languages(tags: Str) -> List<Language> { tags.words().list().map(tag => Language(tag)) }

fn fallbacks_of(rules: [(Str, Str)]) -> Fallbacks {
  Map.of(rules, ((tag, listed)) => (Language(tag), languages(listed)))
}

fn chain_of(reader: Reader) -> Text { reader.chain.map(language => language.tag).join(" ") }

fn for_list(preferences: Str, rules: [(Str, Str)] = [], published: Str = usual) -> Text {
  chain_of(
    Reader.match_preferences(languages(preferences), languages(published), fallbacks_of(rules))
  )
}

test "preferences are matched to their published kin" {
  expect for_list("fr-CA fr en-US") == "fr-FR en-US"
  expect for_list("es-MX") == "es-MX es-ES"
  expect for_list(each("ko", "")) == ""
  expect for_list("fr", published: "") == ""
}

test "a repeated language counts where it's first named" {
  expect for_list("es", published: "es-MX es-ES es_mx") == "es-MX es-ES"
  expect for_list("fr-FR de fr-FR") == "fr-FR de-DE"
}

test "three regions lead to zh-Hant, unless they have their own entries" {
  tag = each("zh-TW", "zh-HK", "zh-MO")
  expect for_list(tag, published: "zh zh-Hans zh-Hant-CN zh-Hant") == "zh-Hant zh-Hant-CN"
  expect for_list("yue", [("yue", tag)]) == "zh-Hant"
  expect for_list(tag, [(tag, "zh")]) == "zh-Hant zh-Hans"
  expect for_list(tag, [(tag, "")]) == ""
}

test "a language with no fallbacks is no anchor, but is still kin" {
  expect for_list("pt-AO en pt", [("pt", "")]) == "pt-BR en-US"
  expect for_list("es es-MX", [("es-MX", "")]) == "es-MX es-ES"
  expect for_list("es-AR", [("es-MX", "")]) == "es-ES es-MX"
  expect for_list("es-MX", [("es-MX", "")]) == "es-MX"
}
