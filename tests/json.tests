// Reading and writing JSON. What it does with corrections and white space is tested with those.

import json
import multilingual { Language, Record, RecordError }
import ./helpers { french, listing, page_for, read_back, record_with, warning_json }

test "a record is read, and what it resolves to is written" {
  record = json.decode_strict<Record>(
    warning_json(`"FR_ca":{"text":"Chaud","made_from":"1"},"fr":{"is_blank":true,"made_from":"2"}`)
  )

  expect json.encode(page_for(record, "fr-CA"))
    == `{"values":{"warning":""},"languages":{"warning":"fr"},"outdated":[],"work":[`
      + `{"field":"warning","language":"fr-CA","need":"outdated","revision":"2","is_critical":true}]}`
}

test "a record reads back as it was written" {
  var record = listing([("title", "pt-BR", "2"), ("warning", "zh-Hant", "1")])
  record.set_blank("subtitle", Language("pt-BR"), made_from: "2")
  expect read_back(record) == record
}

test "JSON can't bring in a translation whose meaning is unclear" {
  source = warning_json(
    each(
      `"fr":{"text":"","made_from":"2"}`,
      `"fr":{"made_from":"2"}`,
      `"fr":{"text":"Chaud","is_blank":true,"made_from":"2"}`,
      `"fr":{"text":" ","is_blank":true,"made_from":"2"}`,
      `"fr":{"text":"Chaud"}`,
      `"fr":{"text":"Chaud","made_from":""}`,
      `"EN":{"text":"Very hot","made_from":"2"}`,
      `"EN":{"text":" ","made_from":"2"}`,
      `"fr, de":{"text":"Chaud","made_from":"2"}`,
      `"pt-BR":{"text":"Quente","made_from":"2"},"pt_br":{"text":"Morno","made_from":"1"}`,
    )
  )

  expect json.decode<Record>(source) fails json.Error { .. }
  expect json.decode_strict<Record>(source) fails json.Error { .. }
}

test "a record that's read back still knows its earlier revisions" {
  var record = listing([])
  record.set_source("warning", "Gets hot", revision: "3")
  var loaded = read_back(record)
  expect loaded.set_source("warning", "Recalled", revision: "2") fails RecordError {
    reason: :reused_revision,
    ..,
  }
}

fn with_earlier(earlier: Str) -> Text {
  `{"language":"en","fields":{"warning":{"text":"Hot","revision":"2","earlier":{` + earlier + "}}}}"
}

test "JSON can't give a revision two texts" {
  expect json.decode_strict<Record>(with_earlier(`"1":"Warm"`)) succeeds
  source = with_earlier(each(`"2":"Warm"`, `"1":"Warm","1":"Cold"`))
  expect json.decode<Record>(source) fails json.Error { .. }
  expect json.decode_strict<Record>(source) fails json.Error { .. }
}

test "JSON can't give a source text an empty revision" {
  source = each(with_earlier(`"":"Warm"`), with_earlier("").replace(`"2"`, `""`))
  expect json.decode<Record>(source) fails json.Error { .. }
  expect json.decode_strict<Record>(source) fails json.Error { .. }
}

fn refusal_of(source: Str) -> Text? {
  _ = json.decode_strict<Record>(source) catch e { return "{e}" }
  none
}

expect refusal_of(warning_json(`"en":{"text":"Very hot","made_from":"2"}`))
  == "can't have a translation into the language of its source"

test "JSON has to give each field its source text and its revision" {
  source = each(
    `{"language":"en","fields":{"warning":{"text":"Do not immerse.",`
      + `"translations":{"fr":{"text":"Sans danger.","made_from":"1"}}}}}`,
    `{"language":"en","fields":{"warning":{"revision":"2"}}}`,
  )

  expect json.decode<Record>(source) fails json.Error { .. }
  expect json.decode_strict<Record>(source) fails json.Error { .. }
}

// Programs that read it strictly would refuse any other member.
test "a record that was never corrected is written with just these members" {
  var record = record_with("title", "Pot")
  record.set_source("title", "Kettle", revision: "2")
  record.set_blank("title", french, made_from: "2")
  record.set_source("offer", "Free", revision: "1")
  written = `{"language":"en","fields":{"title":{"text":"Kettle","revision":"2","translations":{`
    + `"fr":{"text":"","is_blank":true,"made_from":"2"}},"earlier":{"1":"Pot"}},`
    + `"offer":{"text":"Free","revision":"1","translations":{},"earlier":{}}}}`

  expect json.encode(record) == written
  expect json.decode_strict<Record>(written) == record
}

expect refusal_of(
  `{"language":"en","fields":{"title":{"text":"Kettle","revision":"1","earlier":{"1":"Pot"}}}}`
) == "can't have a field's present revision among its earlier ones"
