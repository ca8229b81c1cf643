// A critical warning and its French translation.

import json
import multilingual {
  Fallbacks, Field, Language, Policy, Reader, Record, RecordError, Resolved, Schema, Work, resolve,
}

const french = Language("fr")
const warning = Field { name: "warning", is_critical: true }

fn kettle() -> Record {
  var record = Record(Language("en"))
  record.set_source("warning", "Max 2 l", revision: "1")
  record.set_translation("warning", french, "2 l maximum", made_from: "1")
  record
}

fn shown(page: Resolved) -> List<Text> {
  page.values.map((name, text) => "{page.languages[name]}: {text}")
}

const retranslation = Work {
  field: "warning",
  language: french,
  need: :outdated,
  revision: "2",
  is_critical: true,
}

type Variation = plain | blank | stored_late | read_back

test "a correction puts a warning's translation out of date" {
  variation = each(Variation.all)
  var record = kettle()
  if variation == :blank { record.set_blank("warning", french, made_from: "1") }
  if variation == :stored_late { _ = record.remove_translation("warning", french) }
  record.correct_source("warning", "Max 1 l", revision: "2")
  if variation == :stored_late {
    record.set_translation("warning", french, "2 l maximum", made_from: "1")
  }

  if variation == :read_back { record = json.decode_strict<Record>(json.encode(record)) }

  backlog = Reader([french], Map.of_pairs([(french, [])]))
  page = resolve(record, Schema([[warning]]), each(Reader([french]), backlog), each(Policy.all))
  expect shown(page) == ["en: Max 1 l"]
  expect page.outdated.is_empty()
  expect page.work == [retranslation]
}

test "a corrected warning holds its group back until it's translated again" {
  schema = Schema([[Field { name: "title" }, warning]])
  var record = kettle()
  record.set_source("title", "Ketle", revision: "1")
  record.set_translation("title", french, "Bouilloire", made_from: "1")
  record.correct_source("title", "Kettle", revision: "2")
  record.correct_source("warning", "Max 1 l", revision: "2")
  before = resolve(record, schema, Reader([french]))
  expect shown(before) == ["en: Max 1 l", "en: Kettle"]
  expect before.work == [retranslation]

  record.set_translation("warning", french, "1 l maximum", made_from: "2")
  after = resolve(record, schema, Reader([french]))
  expect shown(after) == ["fr: 1 l maximum", "fr: Bouilloire"]
  expect after.work.is_empty()
}

test "asking for French as well as Canadian French still gets French" {
  english = Language("en")
  fallbacks: Fallbacks = Map.of_pairs([(Language("fr-CA"), [french, english])])
  reader = Reader.match_header(each("fr-CA", "fr-CA,fr;q=0.9"), [english, french], fallbacks)
  expect reader.chain == [french, english]

  page = resolve(kettle(), Schema([[warning]]), reader)
  expect shown(page) == ["fr: 2 l maximum"]
  expect page.work.is_empty()
}

fn french_page(record: Record) -> Resolved {
  resolve(record, Schema([[warning]]), Reader([french]))
}

test "white space can't replace a warning, but stays around other text" {
  var record = kettle()
  spaces = each(" ", "\t\r\n", "\u{A0}", "\u{3000}")
  refusal = RecordError { field: "warning", reason: :empty_text }
  expect record.set_translation("warning", french, spaces, made_from: "1") fails refusal
  expect shown(french_page(record)) == ["fr: 2 l maximum"]

  record.set_translation("warning", french, " 2 l ", made_from: "1")
  expect shown(french_page(record)) == ["fr:  2 l "]
}

test "a saved warning that's only white space is read as missing" {
  record = json.decode_strict<Record>(json.encode(kettle()).replace("2 l maximum", " "))
  expect record.translation("warning", french) is none

  page = french_page(record)
  expect shown(page) == ["en: Max 2 l"]
  expect page.work == [Work { ..retranslation, need: :missing, revision: "1" }]
}
