// The translation work that `resolve` lists.

import multilingual { Language, Policy, Reader, Record, Work, resolve }
import ./helpers {
  chain_of, french, german, listing, listing_schema, matched, page_for, reader_of, record_with,
  regional_listing, summary, to_do,
}

fn translated_into(tag: Str) -> Record {
  listing(["title", "subtitle", "description", "warning"].map(field => (field, tag, "2")))
}

test "work is what the reader's better languages lack, with critical fields first" {
  record = listing([("title", "fr", "2"), ("description", "fr", "1"), ("description", "de", "2")])
  expect to_do(page_for(record, "fr de")) == [
    "warning missing fr 2",
    "warning missing de 2",
    "subtitle missing fr 2",
    "title missing de 2",
    "subtitle missing de 2",
    "description outdated fr 2",
  ]
}

test "work says which revision to translate" {
  var record = translated_into("fr")
  record.set_source("warning", "Recalled", revision: "3")
  expect page_for(record, "fr").work == [
    Work { field: "warning", language: french, need: :outdated, revision: "3", is_critical: true },
  ]
}

test "a reader who got their first language leaves no work, even if it's blank" {
  var record = translated_into("fr")
  record.set_blank("description", french, made_from: "2")
  record.set_translation("description", german, "Alt", made_from: "1")
  expect to_do(page_for(record, each("fr de", "en de", ""))).is_empty()
}

test "an outdated translation is work whether or not it's shown" {
  var record = translated_into("fr")
  record.set_source("description", "Longer", revision: "3")
  expect to_do(page_for(record, "fr", each(Policy.all))) == ["description outdated fr 3"]
}

test "a regional form needs no translations of its own" {
  expect to_do(page_for(translated_into("fr"), each("fr-CA", "en-US"))).is_empty()
  expect to_do(page_for(listing([]), "fr-CA")) == to_do(page_for(listing([]), "fr"))
  expect to_do(page_for(listing([], source: "en-US"), "en-GB")).is_empty()
}

test "a regional form is work once it's begun, or if its parent wasn't tried" {
  var record = translated_into("fr")
  record.set_translation("title", Language("fr-CA"), "Canard", made_from: "2")
  record.set_translation("description", Language("fr-CA"), "Vieux", made_from: "1")
  expect to_do(page_for(record, "fr-CA"))
    == ["subtitle missing fr-CA 2", "description outdated fr-CA 2"]
  expect to_do(page_for(record, "de-CH fr de")).has("warning missing de-CH 2")
}

test "a regional language's own backlog takes a reader who has no fallback from it" {
  record = listing([("title", "pt-BR", "2"), ("subtitle", "pt-BR", "2")])
  expect to_do(page_for(record, "pt-BR")) == ["warning missing pt 2", "description missing pt 2"]

  reader = reader_of("pt-BR", [("pt-BR", "")])
  expect resolve(record, listing_schema, reader).work.map(item => "{item.language} {item.field}")
    == ["pt-BR warning", "pt-BR description"]
}

test "a language has a backlog even if the source is in a regional form of it" {
  (source, published) = each(("pt-BR", "pt"), ("zh-TW", "zh"))
  reader = reader_of(published, [(published, "")])
  expect resolve(listing([], source), listing_schema, reader).work.map(item => item.field)
    == ["warning", "title", "subtitle", "description"]
}

test "an empty source text still needs its translations" {
  record = record_with("title", "")
  expect summary(page_for(record, "fr")) == ["en: ", "to do: title missing fr 1"]
}

fn lacking(reader: Reader) -> List<Text> {
  page = resolve(regional_listing(), listing_schema, reader)
  Set.of(page.work.map(item => item.language.tag)).keys()
}

test "a parent that was dropped doesn't count as tried" {
  expect lacking(matched("fr-CA", published: "fr-CA fr")) == ["fr"]
  expect lacking(matched("fr-CA", published: "fr-CA")) == ["fr-CA"]
  expect lacking(matched("fr-CA,fr;q=0", published: "fr-CA fr")) == ["fr-CA"]
}

test "kin with an empty list of fallbacks need their own translations" {
  expect lacking(matched("fr", published: "fr-CA fr")) == ["fr"]
  expect lacking(matched("fr", [("fr-CA", "")], "fr-CA fr")) == ["fr", "fr-CA"]
}

test "a parent stands in for a form of it, even if they aren't kin" {
  var record = record_with("title", "Kettle")
  record.set_translation("title", Language("zh"), "水壶", made_from: "1")
  reader = matched("zh-TW,zh;q=0.9", published: "en zh zh-TW")
  expect chain_of(reader) == "zh-TW zh"
  expect summary(resolve(record, listing_schema, reader)) == ["zh: 水壶"]
}
