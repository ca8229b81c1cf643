// Translations that are only white space, whether they're given to an edit or read from JSON.

import json
import multilingual { Record, RecordError, Work }
import ./helpers {
  french, page_for, read_back, shown, translated_title, translated_warning, warning_json,
}

// Unicode's White_Space property.
const white_space = "\t\n\u{B}\u{C}\r \u{85}\u{A0}\u{1680}\u{2000}\u{2001}\u{2002}\u{2003}\u{2004}"
  + "\u{2005}\u{2006}\u{2007}\u{2008}\u{2009}\u{200A}\u{2028}\u{2029}\u{202F}\u{205F}\u{3000}"

test "all of Unicode's white space is refused as an empty translation, but kept as a source" {
  var record = translated_title()
  expect record.set_translation(
    "title",
    french,
    white_space,
    each("1", "2", ""),
  ) fails RecordError { field: "title", reason: :empty_text }

  record.set_source("title", white_space, "2")
  expect read_back(record).fields["title"].text == white_space
}

test "a translation with any other character is kept, even if that has no width" {
  text = each("", white_space) + each("a", "\u{0}", "\u{1F}", "\u{180E}", "\u{200B}", "\u{FEFF}")
  var record = translated_title()
  record.set_translation("title", french, text, made_from: "1")
  loaded = read_back(record)
  expect loaded.translation("title", french)?.text == text
}

test "white space can't replace a warning, but stays around other text" {
  var record = translated_warning()
  spaces = each(" ", "\t\r\n", "\u{A0}", "\u{3000}")
  refusal = RecordError { field: "warning", reason: :empty_text }
  expect record.set_translation("warning", french, spaces, made_from: "1") fails refusal
  expect shown(page_for(record, "fr")) == ["fr: 2 l maximum"]

  record.set_translation("warning", french, " 2 l ", made_from: "1")
  expect shown(page_for(record, "fr")) == ["fr:  2 l "]
}

test "a saved warning that's only white space is read as missing" {
  record = json.decode_strict<Record>(json.encode(translated_warning()).replace("2 l maximum", " "))
  expect record.translation("warning", french) is none

  page = page_for(record, "fr")
  expect shown(page) == ["en: Max 2 l"]
  expect page.work == [
    Work { field: "warning", language: french, need: :missing, revision: "1", is_critical: true },
  ]
}

test "only the translations that are white space are left out, even inside other JSON" {
  kept = `"de":{"text":" Heiß ","made_from":"2"},"it":{"is_blank":true,"made_from":"2"}`
  saved = warning_json(`"fr":{"text":"\t\u3000","made_from":"2"},` + kept)
  expected = json.encode(json.decode_strict<Record>(warning_json(kept)))
  expect json.encode(json.decode_strict<Record>(saved)) == expected
  expect json.encode(json.decode<List<Record>>("[{saved}]")[0]) == expected
  expect json.encode(json.parse("[{saved}]").root().item(0).decode<Record>()) == expected
}
