// Where fallbacks go among the languages that a reader asked for.

import multilingual { Reader }
import ./matching { chain_of, fallbacks_of, languages }

fn plain(preferences: Str, rules: [(Str, Str)]) -> Text {
  chain_of(Reader(languages(preferences), fallbacks_of(rules)))
}

test "a fallback waits for each preference that's ahead of it in its own chain" {
  expect plain("fr-CA fr de", [("fr-CA", "fr en")]) == "fr-CA fr en de"
  expect plain("fr-CA de fr", [("fr-CA", "fr en")]) == "fr-CA de fr en"
  expect plain("es-MX es", [("es-MX", "es-419 en")]) == "es-MX es-419 es en"
  expect plain("es-419 es-MX es", [("es-MX", "es-419 en")]) == "es-419 es-MX es en"
  expect plain("ca fr de es it", [("ca", "es fr en")]) == "ca fr de es en it"
}

test "fallbacks at one place keep their order, with the earlier preference's first" {
  expect plain("fr-CA fr", [("fr-CA", "fr fr-FR en"), ("fr", "en")]) == "fr-CA fr fr-FR en"
  expect plain("ca gl es", [("ca", "es fr"), ("gl", "es pt"), ("es", "en")]) == "ca gl es en fr pt"
}

test "a fallback with several places keeps the earliest" {
  expect plain("de-CH fr-CH en", [("de-CH", "de en fr")]) == "de-CH de fr-CH fr en"
}

test "in a preference's own chain, a language stays where it was first named" {
  expect plain("gl", [("gl", "pt es"), ("pt", "es en")]) == "gl pt en es"
  expect plain("gl", [("gl", "pt es en"), ("pt", "es en")]) == "gl pt es en"
  expect plain("de-CH-1996", [("de", "fr de-CH en de-CH-1996")]) == "de-CH-1996 de-CH de fr en"
}
