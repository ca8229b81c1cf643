// Which edits a record accepts and refuses, even if they arrive out of order, and what they put out
// of date. Corrections and white space have files of their own.

import json
import multilingual { Language, Policy, Record, RecordError, Refusal, Translation }
import ./helpers { french, german, listing, page_for, record_with, shown, to_do, translated_title }

fn is_title_outdated(record: Record, tag: Str) -> Bool {
  entry = record.fields["title"]
  entry.is_outdated(entry.translations[Language(tag)])
}

test "a translation is outdated from when its source changes until it's made again" {
  var record = translated_title()
  expect not is_title_outdated(record, "fr")
  record.set_source("title", "Steel kettle", "2")
  expect is_title_outdated(record, "fr")
  record.set_translation("title", french, "Bouilloire en acier", made_from: "2")
  expect not is_title_outdated(record, "fr")
}

test "a translation of a revision that the record hasn't reached is outdated too" {
  var record = translated_title()
  record.set_blank("title", german, made_from: "2")
  expect is_title_outdated(record, "de")
}

test "new text needs a new revision" {
  var record = translated_title()
  record.set_source("title", "Kettle", "1")
  expect record.set_source("title", "Urn", "1") fails RecordError { reason: :reused_revision, .. }
  expect record.set_source("note", "Hot", "") fails RecordError { reason: :empty_revision, .. }
  expect record == translated_title()
}

test "new text can't take an earlier revision, whose translations would pass as current" {
  var record = listing([("warning", "fr", "2")])
  record.set_source("warning", "Gets hot", revision: "3")
  expect record.set_source("warning", "Recalled", revision: "2") fails RecordError {
    field: "warning",
    reason: :reused_revision,
  }

  resolved = page_for(record, "fr", each(Policy.all))
  expect resolved.values["warning"] == "Gets hot"
  expect resolved.work.any(item => item.field == "warning" and item.need == :outdated)
}

test "an earlier text can come back with its revision, and its translations with it" {
  var record = listing([("warning", "fr", "2")])
  record.set_source("warning", "Gets hot", revision: "3")
  record.set_source("warning", "warning in en", revision: "2")
  expect page_for(record, "fr", :skip_outdated).values["warning"] == "warning in fr"
}

test "new text can't take a revision that only a translation has named" {
  var record = Record(Language("en"))
  record.set_source("warning", "Gets hot.", revision: "2")
  record.set_translation("warning", french, "Sans danger.", made_from: "1")
  expect record.set_source("warning", "Do not immerse.", revision: "1") fails RecordError {
    field: "warning",
    reason: :translated_revision,
  }

  expect shown(page_for(record, "fr")) == ["en: Gets hot."]

  record.set_source("warning", "Do not immerse.", revision: "3")
  expect to_do(page_for(record, "fr")) == ["warning outdated fr 3"]
}

test "a translation that arrives ahead of its source is only shown if it's stored again after it" {
  var record = listing([("warning", "fr", "3")])
  expect page_for(record, "fr", :allow_outdated).values["warning"] == "warning in en"
  expect record.set_source("warning", "Recalled", revision: "3") fails RecordError {
    field: "warning",
    reason: :translated_revision,
  }

  ahead = record.remove_translation("warning", french) else panic("it was stored")
  record.set_source("warning", "Recalled", revision: "3")
  record.set_translation("warning", french, ahead.text, ahead.made_from)
  expect page_for(record, "fr", :skip_outdated).values["warning"] == "warning in fr"
}

test "a blank holds its revision too, until it's removed" {
  var record = record_with("offer", "Free")
  record.set_blank("offer", german, made_from: "2")
  expect record.set_source("offer", "Free in the UK", revision: "2") fails RecordError {
    field: "offer",
    reason: :translated_revision,
  }

  _ = record.remove_translation("offer", german)
  record.set_source("offer", "Free in the UK", revision: "2")
  record.set_blank("offer", german, made_from: "2")
  page = page_for(record, "de")
  expect shown(page) == ["de: "]
  expect page.work.is_empty()
}

test "another field's translation doesn't hold a revision" {
  var record = record_with("warning", "Gets hot.")
  record.set_source("offer", "Free", revision: "1")
  record.set_blank("warning", german, made_from: "2")
  expect record.set_source("offer", "Free in the UK", revision: "2") succeeds
}

fn reworded_warning() -> Record {
  var record = record_with("warning", "Gets hot.")
  record.set_translation("warning", french, "Devient chaud.", made_from: "1")
  record.set_source("warning", "Do not immerse.", revision: "2")
  record
}

test "a translated revision can come back with the text that the record has for it" {
  var record = reworded_warning()
  expect record.set_source("warning", "Other", revision: "1") fails RecordError {
    field: "warning",
    reason: :reused_revision,
  }

  record.set_source("warning", "Gets hot.", revision: "1")
  expect shown(page_for(record, "fr")) == ["fr: Devient chaud."]
}

test "a translated revision can't come back once its text is forgotten" {
  saved = json.encode(reworded_warning()).replace(`,"earlier":{"1":"Gets hot."}`, "")
  var record = json.decode_strict<Record>(saved)
  expect record.set_source("warning", each("Other", "Gets hot."), revision: "1") fails RecordError {
    field: "warning",
    reason: :translated_revision,
  }

  expect record == json.decode_strict<Record>(saved)
}

test "a translation that's refused changes nothing" {
  (field, tag, text, made_from, reason) = each(
    ("title", "fr", "", "1", Refusal.empty_text),
    ("title", "fr", "Urne", "", Refusal.empty_revision),
    ("title", "EN", "Urn", "1", Refusal.source_language),
    ("titel", "fr", "Urne", "1", Refusal.no_source),
    ("title", "fr", "Urne", "2", Refusal.outdated_translation),
  )

  var record = translated_title()
  language = Language(tag)
  expect record.set_translation(field, language, text, made_from) fails RecordError {
    field,
    reason,
  }

  expect record == translated_title()
}

test "a blank is stored, and a removed translation isn't" {
  var record = translated_title()
  record.set_blank("title", french, made_from: "1")
  expect record.remove_translation("title", french)
    == Translation { is_blank: true, made_from: "1" }
  expect record.remove_translation("title", french) is none
  expect record.remove_translation("titel", french) is none
}

test "a translation that isn't current can't replace one that is" {
  var record = record_with("warning", "Gets hot.")
  record.set_source("warning", "Do not immerse.", revision: "2")
  record.set_translation("warning", french, "Ne pas immerger.", made_from: "2")
  refusal = RecordError { field: "warning", reason: :outdated_translation }
  expect record.set_translation("warning", french, "Devient chaud.", made_from: "1") fails refusal
  expect record.set_blank("warning", french, made_from: "1") fails refusal
  expect record.set_translation("warning", french, "Brouillon", made_from: "3") fails refusal
  expect record.set_translation("warning", french, "", made_from: "1") fails RecordError {
    field: "warning",
    reason: :empty_text,
  }

  page = page_for(record, "fr")
  expect shown(page) == ["fr: Ne pas immerger."]
  expect page.work.is_empty()

  record.set_translation("warning", french, "Ne jamais immerger.", made_from: "2")
  record.set_translation("warning", german, "Wird heiß.", made_from: "1")
  expect shown(page_for(record, "de fr")) == ["fr: Ne jamais immerger."]
}

test "a late translation of an earlier revision isn't shown as the warning" {
  var record = listing([("warning", "fr", "2")])
  policy = each(Policy.all)
  expect record.set_translation("warning", french, "Ancien", made_from: "1") fails RecordError {
    field: "warning",
    reason: :outdated_translation,
  }

  expect page_for(record, "fr", policy).values["warning"] == "warning in fr"

  _ = record.remove_translation("warning", french)
  record.set_translation("warning", french, "Ancien", made_from: "1")
  expect page_for(record, "fr", policy).values["warning"] == "warning in en"
}

fn blanked_offer() -> Record {
  var record = record_with("offer", "Free")
  record.set_source("offer", "Free in the UK", revision: "2")
  record.set_blank("offer", french, made_from: "2")
  record
}

test "a late translation can't replace a current blank" {
  var record = blanked_offer()
  expect record.set_translation("offer", french, "Gratuit", made_from: "1") fails RecordError {
    field: "offer",
    reason: :outdated_translation,
  }

  expect shown(page_for(record, "fr")) == ["fr: "]
}

test "a late translation replaces one that's outdated too" {
  var record = blanked_offer()
  record.set_source("offer", "Free in Britain", revision: "3")
  record.set_translation("offer", french, "Gratuit", made_from: "1")
  page = page_for(record, "fr", :allow_outdated)
  expect shown(page) == ["fr: Gratuit"]
  expect page.outdated.keys() == ["offer"]
}
