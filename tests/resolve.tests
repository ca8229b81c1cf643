// Which language `resolve` chooses for each field: linked groups, blanks and the source text.

import multilingual { Language, Policy, Record, UnknownField, resolve }
import ./helpers {
  chain_of, french, listing, listing_schema, matched, page_for, reader_of, record_with,
  regional_listing, shown, summary, to_do, usual_published,
}

// The languages of the title, the subtitle, the description and the warning.
fn languages_for(record: Record, tags: Str) -> Text {
  page_for(record, tags).languages.map((_, each) => each.tag).join(" ")
}

test "each field comes from the first language that has it" {
  record = listing([("description", "fr", "2"), ("description", "de", "2"), ("warning", "de", "2")])
  resolved = page_for(record, "fr-CA de")
  expect resolved.values.into_list() == [
    ("title", "title in en"),
    ("subtitle", "subtitle in en"),
    ("description", "description in fr"),
    ("warning", "warning in de"),
  ]

  expect languages_for(record, "fr-CA de") == "en en fr de"
}

test "the source is used at its place in the chain, or else last" {
  record = listing([("description", "fr", "2")])
  expect languages_for(record, each("en-GB fr", "ja", "")) == "en en en en"
}

test "linked fields pass over a language that has only some of them" {
  record = listing([("title", "fr", "2"), ("title", "de", "2"), ("subtitle", "de", "2")])
  expect languages_for(record, "fr de") == "de de en en"
}

test "linked fields aren't split between a regional form and its parent" {
  record = listing([("title", "fr-CA", "2"), ("subtitle", "fr", "2")])
  expect languages_for(record, "fr-CA") == "en en en en"
}

test "a blank stops the fallback, and a missing translation continues it" {
  var record = listing([("description", "de", "2")])
  record.set_blank("description", french, made_from: "2")
  expect page_for(record, "fr de").values["description"] == ""
  expect languages_for(record, "fr de") == "en en fr en"

  _ = record.remove_translation("description", french)
  expect languages_for(record, "fr de") == "en en de en"
}

test "a blank completes a linked group" {
  var record = listing([("title", "fr", "2")])
  record.set_blank("subtitle", french, made_from: "2")
  expect languages_for(record, "fr") == "fr fr en en"
}

test "a blank is passed over with the rest of an incomplete group" {
  var record = listing([])
  record.set_blank("subtitle", french, made_from: "2")
  expect page_for(record, "fr").values["subtitle"] == "subtitle in en"
}

test "an outdated translation is passed over, and takes its group with it" {
  record = listing([("title", "fr", "2"), ("subtitle", "fr", "1"), ("description", "fr", "1")])
  expect languages_for(record, "fr") == "en en en en"
}

test "a record may leave out fields, even linked ones" {
  var record = Record(Language("en"))
  expect languages_for(record, "fr") == ""
  record.set_source("title", "Kettle", revision: "1")
  record.set_translation("title", french, "Bouilloire", made_from: "1")
  expect languages_for(record, "fr") == "fr"
}

test "a field that the schema doesn't list is refused" {
  var record = listing([])
  record.set_source("warnings", "Hot", revision: "1")
  expect page_for(record, "fr") fails UnknownField { name: "warnings" }
}

test "linked fields aren't split between kin, and a blank stops the fallback to kin" {
  page = resolve(regional_listing(), listing_schema, matched("es-AR,es;q=0.9"))
  expect shown(page) == ["es-MX: Tetera", "es-MX: Rápida", "es-ES: ", "en-US: Do not immerse."]
  expect to_do(page)
    == ["warning outdated es-ES 2", "warning missing es-MX 2", "subtitle missing es-ES 1"]
}

test "a critical field's blank reaches kin" {
  var record = record_with("warning", "Hot")
  record.set_blank("warning", Language("es-ES"), made_from: "1")
  record.set_translation("warning", Language("es-MX"), "Caliente", made_from: "1")
  expect summary(resolve(record, listing_schema, matched("es-AR", published: "en es-ES es-MX")))
    == ["es-ES: "]
}

test "the source is the last resort, even if it's refused or unpublished" {
  reader = matched(each("pl", "en;q=0"), published: each(usual_published, "es-ES"))
  page = resolve(regional_listing(), listing_schema, reader, each(Policy.all))
  expect shown(page) == ["en-US: Kettle", "en-US: Fast", "en-US: Free", "en-US: Do not immerse."]
  expect page.work.is_empty()
}

test "a reader who isn't matched keeps their own chain" {
  expect shown(page_for(regional_listing(), "pl"))[..2] == ["pl: Czajnik", "pl: Szybki"]
  expect chain_of(reader_of("zh-TW")) == "zh-TW zh"
}
