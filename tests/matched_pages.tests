// What a matched reader is shown, and the work that's listed for them.

import multilingual {
  Fallbacks, Field, Language, Policy, Reader, Record, Resolved, Schema, resolve,
}
import ./listing { listing_schema, summary }

fn kettle() -> Record {
  var record = Record(Language("en-US"))
  record.set_source("title", "Kettle", revision: "1")
  record.set_source("subtitle", "Fast", revision: "1")
  record.set_source("offer", "Free", revision: "1")
  record.set_source("warning", "Do not immerse.", revision: "2")
  record.set_blank("offer", Language("es-ES"), made_from: "1")
  translations = [
    ("title", "es-ES", "Hervidor"),
    ("title", "es-MX", "Tetera"),
    ("title", "pl", "Czajnik"),
    ("subtitle", "es-MX", "Rápida"),
    ("subtitle", "pl", "Szybki"),
    ("offer", "es-MX", "Gratis"),
    ("warning", "es-ES", "Se calienta."),
  ]

  for (field, tag, text) in translations {
    record.set_translation(field, Language(tag), text, made_from: "1")
  }

  record
}

fn page_for(reader: Reader, policy: Policy = :skip_outdated) -> Resolved {
  schema = Schema([
    [Field { name: "title" }, Field { name: "subtitle" }],
    [Field { name: "offer" }],
    [Field { name: "warning", is_critical: true }],
  ])

  resolve(kettle(), schema, reader, policy)
}

const usual = "en-US fr-FR de-DE es-ES es-MX pt-BR zh-Hans zh-Hant"

fn matched(header: Str, published: Str = usual, fallbacks: Fallbacks = Map()) -> Reader {
  Reader.match_header(header, published.words().map(tag => Language(tag)), fallbacks)
}

fn shown(page: Resolved) -> List<Text> {
  page.values.map((name, text) => "{page.languages[name]}: {text}")
}

fn work(page: Resolved) -> List<Text> {
  page.work.map(item => "{item.field} {item.need} {item.language}")
}

test "linked fields aren't split between kin, and a blank stops the fallback to kin" {
  page = page_for(matched("es-AR,es;q=0.9"))
  expect shown(page) == ["es-MX: Tetera", "es-MX: Rápida", "es-ES: ", "en-US: Do not immerse."]
  expect work(page) == ["warning outdated es-ES", "warning missing es-MX", "subtitle missing es-ES"]
}

test "the source is the last resort, even if it's refused or unpublished" {
  page = page_for(matched(each("pl", "en;q=0"), each(usual, "es-ES")), each(Policy.all))
  expect shown(page) == ["en-US: Kettle", "en-US: Fast", "en-US: Free", "en-US: Do not immerse."]
  expect page.work.is_empty()
}

test "a reader who isn't matched keeps their own chain" {
  expect shown(page_for(Reader([Language("pl")])))[..2] == ["pl: Czajnik", "pl: Szybki"]
  expect Reader([Language("zh-TW")]).chain == [Language("zh-TW"), Language("zh")]
}

fn lacking(reader: Reader) -> List<Text> {
  Set.of(page_for(reader).work.map(item => item.language.tag)).keys()
}

test "a parent that was dropped doesn't count as tried" {
  expect lacking(matched("fr-CA", "fr-CA fr")) == ["fr"]
  expect lacking(matched("fr-CA", "fr-CA")) == ["fr-CA"]
  expect lacking(matched("fr-CA,fr;q=0", "fr-CA fr")) == ["fr-CA"]
}

test "kin with an empty list of fallbacks need their own translations" {
  var fallbacks = Fallbacks()
  expect lacking(matched("fr", "fr-CA fr", fallbacks)) == ["fr"]
  fallbacks[Language("fr-CA")] = []
  expect lacking(matched("fr", "fr-CA fr", fallbacks)) == ["fr", "fr-CA"]
}

test "a critical field's blank reaches kin" {
  var record = Record(Language("en"))
  record.set_source("warning", "Hot", revision: "1")
  record.set_blank("warning", Language("es-ES"), made_from: "1")
  record.set_translation("warning", Language("es-MX"), "Caliente", made_from: "1")
  expect summary(resolve(record, listing_schema(), matched("es-AR", "en es-ES es-MX")))
    == ["es-ES: "]
}

test "a parent stands in for a form of it, even if they aren't kin" {
  var record = Record(Language("en"))
  record.set_source("title", "Kettle", revision: "1")
  record.set_translation("title", Language("zh"), "水壶", made_from: "1")
  reader = matched("zh-TW,zh;q=0.9", "en zh zh-TW")
  expect reader.chain == [Language("zh-TW"), Language("zh")]
  expect summary(resolve(record, listing_schema(), reader)) == ["zh: 水壶"]
}
