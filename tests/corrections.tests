// Source edits that don't change the meaning, and how they're saved.

import json
import multilingual { Field, Language, Policy, Record, RecordError, Refusal, Schema, Work, resolve }
import ./helpers {
  french, german, listing_schema, page_for, read_back, reader_of, record_with, shown, summary,
  translated_title, translated_warning,
}

fn misspelled_kettle() -> Record {
  var record = record_with("title", "Pot")
  record.set_translation("title", german, "Topf", made_from: "1")
  record.set_source("title", "Ketle", revision: "2")
  record.set_translation("title", french, "Bouilloire", made_from: "2")
  record.set_source("subtitle", "Fast", revision: "1")
  record.set_translation("subtitle", french, "Rapide", made_from: "1")
  record.set_translation("subtitle", german, "Schnell", made_from: "1")
  record.set_source("offer", "Free delivry", revision: "1")
  record.set_blank("offer", french, made_from: "1")
  record.set_translation("offer", german, "Gratis", made_from: "1")
  record
}

fn corrected_kettle() -> Record {
  var record = misspelled_kettle()
  record.correct_source("title", "Kettle", revision: "3")
  record
}

const all_french: List<Text> = ["fr: Bouilloire", "fr: Rapide", "fr: "]

test "a correction keeps the translations that were up to date" {
  record = corrected_kettle()
  policy = each(Policy.all)
  expect summary(page_for(record, "fr", policy)) == all_french
  expect record.translation("title", french)?.made_from == "2"
  expect summary(page_for(record, "en", policy)) == ["en: Kettle", "en: Fast", "en: Free delivry"]
}

test "a correction doesn't revive an outdated translation" {
  expect summary(page_for(corrected_kettle(), "de"))
    == ["en: Kettle", "en: Fast", "de: Gratis", "to do: title outdated de 3"]
}

test "a blank stays blank through a correction" {
  var record = misspelled_kettle()
  record.correct_source("offer", "Free delivery", revision: "2")
  expect summary(page_for(record, "fr de")) == all_french
}

test "a critical field keeps no translation through a correction" {
  critical_title = Schema([
    [Field { name: "title", is_critical: true }, Field { name: "subtitle" }],
    [Field { name: "offer" }],
  ])

  policy = each(Policy.all)
  expect summary(resolve(corrected_kettle(), critical_title, reader_of("fr"), policy))
    == ["en: Kettle", "en: Fast", "fr: ", "to do: title outdated fr 3"]
  expect summary(resolve(corrected_kettle(), critical_title, reader_of("de"), policy))
    == ["en: Kettle", "en: Fast", "de: Gratis", "to do: title outdated de 3"]
}

const retranslation = Work {
  field: "warning",
  language: french,
  need: :outdated,
  revision: "2",
  is_critical: true,
}

type Variation = plain | blank | stored_late | read_back

test "a correction puts a warning's translation out of date" {
  variation = each(Variation.all)
  var record = translated_warning()
  if variation == :blank { record.set_blank("warning", french, made_from: "1") }
  if variation == :stored_late { _ = record.remove_translation("warning", french) }
  record.correct_source("warning", "Max 1 l", revision: "2")
  if variation == :stored_late {
    record.set_translation("warning", french, "2 l maximum", made_from: "1")
  }

  if variation == :read_back { record = read_back(record) }

  backlog = reader_of("fr", [("fr", "")])
  page = resolve(record, listing_schema, each(reader_of("fr"), backlog), each(Policy.all))
  expect shown(page) == ["en: Max 1 l"]
  expect page.outdated.is_empty()
  expect page.work == [retranslation]
}

test "a corrected warning holds its group back until it's translated again" {
  schema = Schema([[Field { name: "title" }, Field { name: "warning", is_critical: true }]])
  var record = translated_warning()
  record.set_source("title", "Ketle", revision: "1")
  record.set_translation("title", french, "Bouilloire", made_from: "1")
  record.correct_source("title", "Kettle", revision: "2")
  record.correct_source("warning", "Max 1 l", revision: "2")
  before = resolve(record, schema, reader_of("fr"))
  expect shown(before) == ["en: Max 1 l", "en: Kettle"]
  expect before.work == [retranslation]

  record.set_translation("warning", french, "1 l maximum", made_from: "2")
  after = resolve(record, schema, reader_of("fr"))
  expect shown(after) == ["fr: 1 l maximum", "fr: Bouilloire"]
  expect after.work.is_empty()
}

test "a corrected warning's translation is outdated for readers, but up to date for edits" {
  var record = Record(Language("en"))
  record.set_source("warning", "Max 2 l", revision: "0")
  record.set_source("warning", "Max 2l", revision: "1")
  record.set_translation("warning", french, "2 l maximum", made_from: "1")
  record.correct_source("warning", "Max 1 l", revision: "2")
  expected: List<Text> = ["en: Max 1 l", "to do: warning outdated fr 2"]

  refusal = RecordError { field: "warning", reason: :outdated_translation }
  expect record.set_translation("warning", french, "Ancien", made_from: "0") fails refusal
  expect summary(page_for(record, "fr")) == expected

  expect record.set_translation("warning", french, "2 litres", made_from: "1") succeeds
  expect summary(page_for(record, "fr")) == expected
}

test "is_outdated takes a field not to be critical, unless it's told that it is" {
  var record = translated_title()
  record.correct_source("title", "Kettle!", "2")
  entry = record.fields["title"]
  expect not entry.is_outdated(entry.translations[french])
  expect entry.is_outdated(entry.translations[french], is_critical: true)
}

test "an ordinary edit to another revision ends the corrections" {
  var record = corrected_kettle()
  record.set_source("title", "Kettle", revision: "3")
  expect summary(page_for(record, "fr")) == all_french
  record.set_source("title", "Steel kettle", revision: "4")
  expect summary(page_for(record, "fr"))
    == ["en: Steel kettle", "en: Fast", "fr: ", "to do: title outdated fr 4"]
  record.set_source("title", "Kettle", revision: "3")
  expect summary(page_for(record, "fr"))
    == ["en: Kettle", "en: Fast", "fr: ", "to do: title outdated fr 3"]
  record.set_source("title", "Ketle", revision: "2")
  expect summary(page_for(record, "fr")) == all_french
}

test "an ordinary edit ends the corrections even if it goes back to one of them" {
  var record = corrected_kettle()
  record.correct_source("title", "Kettle!", revision: "4")
  record.set_source("title", "Kettle", revision: "3")
  expect summary(page_for(record, "fr"))
    == ["en: Kettle", "en: Fast", "fr: ", "to do: title outdated fr 3"]
}

test "giving the present text and revision again changes nothing" {
  var record = corrected_kettle()
  record.set_source("title", "Kettle", revision: "3")
  record.correct_source("title", "Kettle", revision: "3")
  record.correct_source("subtitle", "Fast", revision: "1")
  expect record == corrected_kettle()
}

test "a correction may go back to an earlier text, whose translations then count too" {
  var record = corrected_kettle()
  record.correct_source("title", "Pot", revision: "1")
  expect summary(page_for(record, "de")) == ["de: Topf", "de: Schnell", "de: Gratis"]
  expect summary(page_for(record, "fr")) == all_french
}

test "going back doesn't bring back the corrections that an ordinary edit ended" {
  var record = corrected_kettle()
  record.set_source("title", "Steel kettle", revision: "4")
  record.correct_source("title", "Kettle", revision: "3")
  expect summary(page_for(record, "fr"))
    == ["en: Kettle", "en: Fast", "fr: ", "to do: title outdated fr 3"]
}

test "an earlier text under a new revision doesn't revive its translations" {
  var record = misspelled_kettle()
  record.correct_source("title", "Pot", revision: "3")
  expect summary(page_for(record, "de"))
    == ["en: Pot", "en: Fast", "de: Gratis", "to do: title outdated de 3"]
}

test "a correction that's refused changes nothing" {
  (field, text, revision, reason) = each(
    ("title", "Kettle", "2", Refusal.reused_revision),
    ("title", "Kettle", "1", Refusal.reused_revision),
    ("title", "Kettle", "", Refusal.empty_revision),
    ("title", "Kettle", "9", Refusal.translated_revision),
    ("colour", "Red", "1", Refusal.no_source),
    ("colour", "Red", "", Refusal.empty_revision),
  )

  var record = misspelled_kettle()
  record.set_translation("title", german, "Kocher", made_from: "9")
  before = copy record
  expect record.correct_source(field, text, revision) fails RecordError { field, reason }
  expect record == before
}

const outdated_title = RecordError { field: "title", reason: :outdated_translation }

test "corrections add up, even for translations that are stored afterwards" {
  var record = corrected_kettle()
  record.correct_source("title", "Kettle!", revision: "4")
  record.set_translation("title", german, "Wasserkocher", made_from: "2")
  expect summary(page_for(record, "de")) == ["de: Wasserkocher", "de: Schnell", "de: Gratis"]
  expect record.set_translation("title", french, "Marmite", made_from: "1") fails outdated_title
  expect summary(page_for(record, "fr")) == all_french
  record.set_translation("title", french, "Bouilloire !", made_from: "4")
  expect record.set_translation(
    "title",
    french,
    "La bouilloire",
    made_from: "3",
  ) fails outdated_title
  expect summary(page_for(record, "fr")) == ["fr: Bouilloire !", "fr: Rapide", "fr: "]
}

test "a translation of a corrected revision is only replaced by one that's as recent" {
  var record = corrected_kettle()
  record.correct_source("title", "Kettle!", revision: "4")
  record.set_blank("title", french, made_from: "3")
  expect summary(page_for(record, "fr")) == ["fr: ", "fr: Rapide", "fr: "]
  expect record.set_blank("title", french, made_from: each("1", "2", "9")) fails outdated_title
  record.set_translation("title", french, "Bouilloire", made_from: each("3", "4"))
  expect summary(page_for(record, "fr")) == all_french
}

test "a record that's read back keeps its corrections" {
  var record = corrected_kettle()
  record.correct_source("offer", "Free delivery", revision: "2")
  loaded = json.decode_strict<Record>(json.encode(record))
  expect summary(page_for(loaded, "fr")) == all_french
  expect loaded == record
}

test "a field's corrected revisions are written until an ordinary edit ends them" {
  var record = record_with("title", "Ketle")
  record.correct_source("title", "Kettle", revision: "2")
  written = `{"language":"en","fields":{"title":{"text":"Kettle","revision":"2","translations":{},`
    + `"earlier":{"1":"Ketle"},"corrected":["1"]}}}`

  expect json.encode(record) == written
  expect json.decode_strict<Record>(written.replace(`["1"]`, `[""]`)) fails json.Error { .. }
  record.set_source("title", "Urn", revision: "3")
  expect not json.encode(record).contains("corrected")
}

test "an empty list of corrected revisions is written back as it was read" {
  start = `{"language":"en","fields":{"title":{"text":"Kettle","revision":"1",`
  record = json.decode_strict<Record>(start + `"corrected":[]}}}`)
  expect json.encode(record) == start + `"translations":{},"earlier":{},"corrected":[]}}}`
}

test "corrections are kept even if the earlier texts are forgotten" {
  saved = json.encode(corrected_kettle())
  forgotten = saved.replace(`,"earlier":{"1":"Pot","2":"Ketle"}`, "")
  expect forgotten != saved
  var record = json.decode_strict<Record>(forgotten)
  expect summary(page_for(record, "fr")) == all_french
  expect record.correct_source("title", "Urn", revision: each("1", "2")) fails RecordError {
    field: "title",
    reason: :translated_revision,
  }
}

test "a forgotten revision can be reused, even if it's among the corrected ones" {
  saved = `{"language":"en","fields":{"warning":{"text":"Hot","revision":"2","corrected":["1"]}}}`
  var record = json.decode_strict<Record>(saved)
  record.set_source("warning", "Do not immerse.", revision: "1")
  expect summary(page_for(record, "fr")) == ["en: Do not immerse.", "to do: warning missing fr 1"]
}

fn twice_corrected_offer() -> Record {
  var record = record_with("offer", "Fre")
  record.correct_source("offer", "Free", revision: "2")
  record.set_blank("offer", french, made_from: "2")
  record.correct_source("offer", "Free.", revision: "3")
  record
}

const outdated_offer = RecordError { field: "offer", reason: :outdated_translation }

test "a late translation can't replace a newer blank, even after another correction" {
  var record = each(twice_corrected_offer(), read_back(twice_corrected_offer()))
  expect record.set_translation("offer", french, "Gratuit", made_from: "1") fails outdated_offer
  expect summary(page_for(record, "fr")) == ["fr: "]
  record.set_translation("offer", french, "Gratuit", made_from: "2")
  expect summary(page_for(record, "fr")) == ["fr: Gratuit"]
}

test "a revision that a correction goes back to becomes the most recent" {
  var edited = twice_corrected_offer()
  edited.correct_source("offer", "Fre", revision: "1")
  edited.correct_source("offer", "Free!", revision: "4")
  expect json.encode(edited).contains(`"corrected":["2","3","1"]`)

  var record = each(edited, read_back(edited))
  record.set_translation("offer", french, "Gratuit", made_from: "1")
  expect summary(page_for(record, "fr")) == ["fr: Gratuit"]

  record.correct_source("offer", "Free", revision: "2")
  expect json.encode(record).contains(`"corrected":["3","1","4"]`)
}

fn with_corrected(listed: Str) -> Record {
  json.decode_strict<Record>(json.encode(twice_corrected_offer()).replace(`["1","2"]`, listed))
}

test "saved corrections are read in the order that they have" {
  var record = with_corrected(`["2","1"]`)
  expect record != twice_corrected_offer()
  expect record.set_translation("offer", french, "Gratuit", made_from: "1") succeeds
  expect record.set_blank("offer", french, made_from: "2") fails outdated_offer
  expect with_corrected(`["1","2","1"]`) fails json.Error { .. }
}

test "the present revision is the most recent, even if JSON lists it among the corrected ones" {
  var record = with_corrected(`["3","1","2"]`)
  record.set_blank("offer", french, made_from: "3")
  if each(false, true) { record.correct_source("offer", "Free!", revision: "4") }
  expect record.set_translation("offer", french, "Gratuit", made_from: "2") fails outdated_offer
}

type Stamp = a | b | c | d | e
type Step = correct(Stamp) | save

test "after any corrections and saves, a blank only gives way to text that's as recent" (
  steps: List<Step>,
) {
  var record = Record(Language("en")), history: List<Text> = ["a"]
  record.set_source("offer", "a", revision: "a")
  for step in steps {
    if step is :correct(stamp) {
      record.correct_source("offer", stamp.name, revision: stamp.name)
      history.retain(revision => revision != stamp.name)
      history.push(stamp.name)
    } else {
      record = read_back(record)
    }
  }

  for i, stored in history {
    for j, late in history {
      _ = record.remove_translation("offer", french)
      record.set_blank("offer", french, made_from: stored)
      if j < i {
        expect record.set_translation("offer", french, "Gratuit", late) fails outdated_offer
      } else {
        expect record.set_translation("offer", french, "Gratuit", late) succeeds
      }
    }
  }
}
