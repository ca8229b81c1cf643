// Edits that arrive out of order, such as a source after its translation.

import json
import multilingual { Language, Record, RecordError }
import ./helpers { french, german, page_for, record_with, shown, to_do }

test "new text can't take a revision that only a translation has named" {
  var record = Record(Language("en"))
  record.set_source("warning", "Gets hot.", revision: "2")
  record.set_translation("warning", french, "Sans danger.", made_from: "1")
  expect record.set_source("warning", "Do not immerse.", revision: "1") fails RecordError {
    field: "warning",
    reason: :translated_revision,
  }

  expect shown(page_for(record, "fr")) == ["en: Gets hot."]

  record.set_source("warning", "Do not immerse.", revision: "3")
  expect to_do(page_for(record, "fr")) == ["warning outdated fr 3"]
}

test "a blank holds its revision too, until it's removed" {
  var record = record_with("offer", "Free")
  record.set_blank("offer", german, made_from: "2")
  expect record.set_source("offer", "Free in the UK", revision: "2") fails RecordError {
    field: "offer",
    reason: :translated_revision,
  }

  _ = record.remove_translation("offer", german)
  record.set_source("offer", "Free in the UK", revision: "2")
  record.set_blank("offer", german, made_from: "2")
  page = page_for(record, "de")
  expect shown(page) == ["de: "]
  expect page.work.is_empty()
}

test "another field's translation doesn't hold a revision" {
  var record = record_with("warning", "Gets hot.")
  record.set_source("offer", "Free", revision: "1")
  record.set_blank("warning", german, made_from: "2")
  expect record.set_source("offer", "Free in the UK", revision: "2") succeeds
}

fn reworded_warning() -> Record {
  var record = record_with("warning", "Gets hot.")
  record.set_translation("warning", french, "Devient chaud.", made_from: "1")
  record.set_source("warning", "Do not immerse.", revision: "2")
  record
}

test "a translated revision can come back with the text that the record has for it" {
  var record = reworded_warning()
  expect record.set_source("warning", "Other", revision: "1") fails RecordError {
    field: "warning",
    reason: :reused_revision,
  }

  record.set_source("warning", "Gets hot.", revision: "1")
  expect shown(page_for(record, "fr")) == ["fr: Devient chaud."]
}

test "a translated revision can't come back once its text is forgotten" {
  saved = json.encode(reworded_warning()).replace(`,"earlier":{"1":"Gets hot."}`, "")
  var record = json.decode_strict<Record>(saved)
  expect record.set_source("warning", each("Other", "Gets hot."), revision: "1") fails RecordError {
    field: "warning",
    reason: :translated_revision,
  }

  expect record == json.decode_strict<Record>(saved)
}

test "a translation that isn't current can't replace one that is" {
  var record = record_with("warning", "Gets hot.")
  record.set_source("warning", "Do not immerse.", revision: "2")
  record.set_translation("warning", french, "Ne pas immerger.", made_from: "2")
  refusal = RecordError { field: "warning", reason: :outdated_translation }
  expect record.set_translation("warning", french, "Devient chaud.", made_from: "1") fails refusal
  expect record.set_blank("warning", french, made_from: "1") fails refusal
  expect record.set_translation("warning", french, "Brouillon", made_from: "3") fails refusal
  expect record.set_translation("warning", french, "", made_from: "1") fails RecordError {
    field: "warning",
    reason: :empty_text,
  }

  page = page_for(record, "fr")
  expect shown(page) == ["fr: Ne pas immerger."]
  expect page.work.is_empty()

  record.set_translation("warning", french, "Ne jamais immerger.", made_from: "2")
  record.set_translation("warning", german, "Wird heiß.", made_from: "1")
  expect shown(page_for(record, "de fr")) == ["fr: Ne jamais immerger."]
}

fn blanked_offer() -> Record {
  var record = record_with("offer", "Free")
  record.set_source("offer", "Free in the UK", revision: "2")
  record.set_blank("offer", french, made_from: "2")
  record
}

test "a late translation can't replace a current blank" {
  var record = blanked_offer()
  expect record.set_translation("offer", french, "Gratuit", made_from: "1") fails RecordError {
    field: "offer",
    reason: :outdated_translation,
  }

  expect shown(page_for(record, "fr")) == ["fr: "]
}

test "a late translation replaces one that's outdated too" {
  var record = blanked_offer()
  record.set_source("offer", "Free in Britain", revision: "3")
  record.set_translation("offer", french, "Gratuit", made_from: "1")
  page = page_for(record, "fr", :allow_outdated)
  expect shown(page) == ["fr: Gratuit"]
  expect page.outdated.keys() == ["offer"]
}
