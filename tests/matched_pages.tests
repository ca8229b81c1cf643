// What a matched reader is shown, and the work that's listed for them.

import multilingual { Language, Policy, Reader, Record, resolve }
import ./helpers {
  chain_of, listing_schema, matched, page_for, reader_of, record_with, shown, summary, to_do,
  usual_published,
}

fn regional_listing() -> Record {
  var record = Record(Language("en-US"))
  record.set_source("title", "Kettle", revision: "1")
  record.set_source("subtitle", "Fast", revision: "1")
  record.set_source("offer", "Free", revision: "1")
  record.set_source("warning", "Do not immerse.", revision: "2")
  record.set_blank("offer", Language("es-ES"), made_from: "1")
  translations = [
    ("title", "es-ES", "Hervidor"),
    ("title", "es-MX", "Tetera"),
    ("title", "pl", "Czajnik"),
    ("subtitle", "es-MX", "Rápida"),
    ("subtitle", "pl", "Szybki"),
    ("offer", "es-MX", "Gratis"),
    ("warning", "es-ES", "Se calienta."),
  ]

  for (field, tag, text) in translations {
    record.set_translation(field, Language(tag), text, made_from: "1")
  }

  record
}

test "linked fields aren't split between kin, and a blank stops the fallback to kin" {
  page = resolve(regional_listing(), listing_schema, matched("es-AR,es;q=0.9"))
  expect shown(page) == ["es-MX: Tetera", "es-MX: Rápida", "es-ES: ", "en-US: Do not immerse."]
  expect to_do(page)
    == ["warning outdated es-ES 2", "warning missing es-MX 2", "subtitle missing es-ES 1"]
}

test "the source is the last resort, even if it's refused or unpublished" {
  reader = matched(each("pl", "en;q=0"), published: each(usual_published, "es-ES"))
  page = resolve(regional_listing(), listing_schema, reader, each(Policy.all))
  expect shown(page) == ["en-US: Kettle", "en-US: Fast", "en-US: Free", "en-US: Do not immerse."]
  expect page.work.is_empty()
}

test "a reader who isn't matched keeps their own chain" {
  expect shown(page_for(regional_listing(), "pl"))[..2] == ["pl: Czajnik", "pl: Szybki"]
  expect chain_of(reader_of("zh-TW")) == "zh-TW zh"
}

fn lacking(reader: Reader) -> List<Text> {
  page = resolve(regional_listing(), listing_schema, reader)
  Set.of(page.work.map(item => item.language.tag)).keys()
}

test "a parent that was dropped doesn't count as tried" {
  expect lacking(matched("fr-CA", published: "fr-CA fr")) == ["fr"]
  expect lacking(matched("fr-CA", published: "fr-CA")) == ["fr-CA"]
  expect lacking(matched("fr-CA,fr;q=0", published: "fr-CA fr")) == ["fr-CA"]
}

test "kin with an empty list of fallbacks need their own translations" {
  expect lacking(matched("fr", published: "fr-CA fr")) == ["fr"]
  expect lacking(matched("fr", [("fr-CA", "")], "fr-CA fr")) == ["fr", "fr-CA"]
}

test "a critical field's blank reaches kin" {
  var record = record_with("warning", "Hot")
  record.set_blank("warning", Language("es-ES"), made_from: "1")
  record.set_translation("warning", Language("es-MX"), "Caliente", made_from: "1")
  expect summary(resolve(record, listing_schema, matched("es-AR", published: "en es-ES es-MX")))
    == ["es-ES: "]
}

test "a parent stands in for a form of it, even if they aren't kin" {
  var record = record_with("title", "Kettle")
  record.set_translation("title", Language("zh"), "水壶", made_from: "1")
  reader = matched("zh-TW,zh;q=0.9", published: "en zh zh-TW")
  expect chain_of(reader) == "zh-TW zh"
  expect summary(resolve(record, listing_schema, reader)) == ["zh: 水壶"]
}
