// A matched reader's chain: kin, regions, refusals and what's published.

import multilingual { Reader }
import ./helpers { chain_of, fallbacks_of, languages, matched, usual_published }

fn for_list(preferences: Str, rules: [(Str, Str)] = [], published: Str = usual_published) -> Text {
  chain_of(
    Reader.match_preferences(languages(preferences), languages(published), fallbacks_of(rules))
  )
}

test "preferences are matched to their published kin" {
  expect for_list("fr-CA fr en-US") == "fr-FR en-US"
  expect for_list("es-MX") == "es-MX es-ES"
  expect for_list(each("ko", "")) == ""
  expect for_list("fr", published: "") == ""
}

test "a repeated language counts where it's first named" {
  expect for_list("es", published: "es-MX es-ES es_mx") == "es-MX es-ES"
  expect for_list("fr-FR de fr-FR") == "fr-FR de-DE"
}

test "three regions lead to zh-Hant, unless they have their own entries" {
  tag = each("zh-TW", "zh-HK", "zh-MO")
  expect for_list(tag, published: "zh zh-Hans zh-Hant-CN zh-Hant") == "zh-Hant zh-Hant-CN"
  expect for_list("yue", [("yue", tag)]) == "zh-Hant"
  expect for_list(tag, [(tag, "zh")]) == "zh-Hant zh-Hans"
  expect for_list(tag, [(tag, "")]) == ""
}

test "a language with no fallbacks is no anchor, but is still kin" {
  expect for_list("pt-AO en pt", [("pt", "")]) == "pt-BR en-US"
  expect for_list("es es-MX", [("es-MX", "")]) == "es-MX es-ES"
  expect for_list("es-AR", [("es-MX", "")]) == "es-ES es-MX"
  expect for_list("es-MX", [("es-MX", "")]) == "es-MX"
}

fn for_header(header: Str, rules: [(Str, Str)] = [], published: Str = usual_published) -> Text {
  chain_of(matched(header, rules, published))
}

test "an ordinary header is matched" {
  expect for_header("en-GB,en;q=0.9,de-DE;q=0.8") == "en-US de-DE"
  expect for_header("fr-CA,fr;q=0.9,en-US;q=0.8") == "fr-FR en-US"
  expect for_header("es-AR") == "es-ES es-MX"
  expect for_header("es-MX") == "es-MX es-ES"
  expect for_header("ko") == ""
}

test "weights give the order, and bad items are skipped" {
  expect for_header("de;q=0.5, PT_br ; Q=0.8,,fr;q=0.500,de") == "pt-BR de-DE fr-FR"
  expect for_header("fr;q=1.5,es;q=0.1234,pt;q=,zh;level=1,en US,de;q=1.0,fr;q=0.1")
    == "de-DE fr-FR"
  expect for_header(each("", ";;;")) == ""
}

test "kin go after their anchor, and the kin that directly follow it" {
  expect for_header("de-CH,fr") == "de-DE fr-FR"
  expect for_header("de-CH,fr,de") == "fr-FR de-DE"
  expect for_header("es,es-MX;q=0.9") == "es-MX es-ES"
  expect for_header("es-AR,fr,es-ES") == "es-MX fr-FR es-ES"
}

test "kin are in the same script" {
  expect for_header("zh-TW") == "zh-Hant"
  expect for_header("zh-CN") == "zh-Hans"
  expect for_header("zh-TW,zh;q=0.9,en;q=0.8") == "zh-Hant zh-Hans en-US"

  published = "zh-CN zh-TW sr-Latn x-pseudo"
  expect for_header("zh-HK", [], published) == "zh-TW"
  expect for_header("zh-Hans-HK", [], published) == "zh-CN"
  expect for_header("sr-Latn-RS", [], published) == "sr-Latn"
  expect for_header("sr,sr-Cyrl,x-test", [], published) == ""
}

test "a bare language in another script is no anchor" {
  expect for_header("zh-HK,en,zh", published: "zh-CN en zh-TW") == "zh-TW en zh-CN"
}

test "refused languages are dropped, and * lets in the rest" {
  expect for_header("fr-CA,fr;q=0,de;q=0.5") == "de-DE"
  expect for_header("es,es-ES;q=0") == "es-MX"
  expect for_header("es;q=0,es-MX") == "es-MX"
  expect for_header("*,de;q=0.5,en;q=0,es;q=0,zh;q=0") == "de-DE fr-FR pt-BR"
  expect for_header("fr,*;q=0") == "fr-FR"
}

test "a header's languages follow the fallbacks" {
  expect for_header("es-AR", [("es-AR", "es-MX")]) == "es-MX es-ES"
  expect for_header("ca", [("ca", "es")]) == "es-ES es-MX"
  expect for_header("ca,es;q=0", [("ca", "es")]) == ""
  expect for_header("pt-PT,en", [("pt-PT", "")]) == "en-US"
  expect for_header("pt-PT,pt,en", [("pt-PT", "")]) == "pt-BR en-US"
}

test "kin may come ahead of a language's own fallbacks" {
  expect for_header("pt-PT", [("pt-PT", "en")], "en pt-PT pt-BR") == "pt-PT pt-BR en"
}

test "what a refused language led to stays" {
  expect for_header("ca,es;q=0", [("ca", "es-ES"), ("es-ES", "fr")]) == "fr-FR"
}

test "kin from the reader's region go first" {
  expect for_header("zh-Hant-TW", published: "en zh-HK zh-TW") == "zh-TW zh-HK"
  expect for_header(each("zh-Hant", "zh-MO"), published: "en zh-HK zh-TW") == "zh-HK zh-TW"
  expect for_header("zh-HK", published: "en zh-Hant-TW zh-Hant-HK") == "zh-Hant-HK zh-Hant-TW"
  expect for_header("de-CH", published: "de-DE de-CH-1996 de-AT de-CH-1901")
    == "de-CH-1996 de-CH-1901 de-DE de-AT"
}

test "only the first kin's region counts, even if that one is no anchor" {
  published = "zh-HK zh-TW zh-yue-Hant"
  expect for_header("zh-Hant,zh-Hant-TW", [], published) == "zh-HK zh-TW zh-yue-Hant"
  expect for_header("zh-MO,zh-Hant-TW", [], published) == "zh-HK zh-TW zh-yue-Hant"
  expect for_header("zh-Hans-HK,zh-Hant-TW", [], published) == "zh-TW zh-HK zh-yue-Hant"
  expect for_header("zh-Hant-TW,en,zh-MO", [("zh-Hant-TW", "")], published)
    == "zh-TW zh-HK zh-yue-Hant"
}

test "a fallback from sr leads to a published script" {
  published = "en sr-Cyrl sr-Latn"
  expect for_header("sr-RS,sr;q=0.9", [], published) == ""
  expect for_header("sr-RS,sr;q=0.9", [("sr", "sr-Cyrl")], published) == "sr-Cyrl"
}
