// A critical warning and its French translation.

import json
import multilingual { Field, Policy, Record, RecordError, Schema, Work, resolve }
import ./helpers {
  french, listing_schema, page_for, read_back, reader_of, shown, translated_warning,
}

const warning = Field { name: "warning", is_critical: true }

const retranslation = Work {
  field: "warning",
  language: french,
  need: :outdated,
  revision: "2",
  is_critical: true,
}

type Variation = plain | blank | stored_late | read_back

test "a correction puts a warning's translation out of date" {
  variation = each(Variation.all)
  var record = translated_warning()
  if variation == :blank { record.set_blank("warning", french, made_from: "1") }
  if variation == :stored_late { _ = record.remove_translation("warning", french) }
  record.correct_source("warning", "Max 1 l", revision: "2")
  if variation == :stored_late {
    record.set_translation("warning", french, "2 l maximum", made_from: "1")
  }

  if variation == :read_back { record = read_back(record) }

  backlog = reader_of("fr", [("fr", "")])
  page = resolve(record, listing_schema, each(reader_of("fr"), backlog), each(Policy.all))
  expect shown(page) == ["en: Max 1 l"]
  expect page.outdated.is_empty()
  expect page.work == [retranslation]
}

test "a corrected warning holds its group back until it's translated again" {
  schema = Schema([[Field { name: "title" }, warning]])
  var record = translated_warning()
  record.set_source("title", "Ketle", revision: "1")
  record.set_translation("title", french, "Bouilloire", made_from: "1")
  record.correct_source("title", "Kettle", revision: "2")
  record.correct_source("warning", "Max 1 l", revision: "2")
  before = resolve(record, schema, reader_of("fr"))
  expect shown(before) == ["en: Max 1 l", "en: Kettle"]
  expect before.work == [retranslation]

  record.set_translation("warning", french, "1 l maximum", made_from: "2")
  after = resolve(record, schema, reader_of("fr"))
  expect shown(after) == ["fr: 1 l maximum", "fr: Bouilloire"]
  expect after.work.is_empty()
}

test "white space can't replace a warning, but stays around other text" {
  var record = translated_warning()
  spaces = each(" ", "\t\r\n", "\u{A0}", "\u{3000}")
  refusal = RecordError { field: "warning", reason: :empty_text }
  expect record.set_translation("warning", french, spaces, made_from: "1") fails refusal
  expect shown(page_for(record, "fr")) == ["fr: 2 l maximum"]

  record.set_translation("warning", french, " 2 l ", made_from: "1")
  expect shown(page_for(record, "fr")) == ["fr:  2 l "]
}

test "a saved warning that's only white space is read as missing" {
  record = json.decode_strict<Record>(json.encode(translated_warning()).replace("2 l maximum", " "))
  expect record.translation("warning", french) is none

  page = page_for(record, "fr")
  expect shown(page) == ["en: Max 2 l"]
  expect page.work == [Work { ..retranslation, need: :missing, revision: "1" }]
}
