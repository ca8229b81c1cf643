fn kettle() -> Record {
  var record = Record(Language("en"))
  record.set_source("title", "Kettle", "1")
  record.set_translation("title", Language("fr"), "Bouilloire", made_from: "1")
  record
}

fn Record.is_title_outdated(self, tag: Str) -> Bool {
  entry = @fields["title"]
  entry.is_outdated(entry.translations[Language(tag)])
}

test "a translation is outdated from when its source changes until it's made again" {
  var record = kettle()
  expect not record.is_title_outdated("fr")
  record.set_source("title", "Steel kettle", "2")
  expect record.is_title_outdated("fr")
  record.set_translation("title", Language("fr"), "Bouilloire en acier", made_from: "2")
  expect not record.is_title_outdated("fr")
}

test "a translation of a revision that the record hasn't reached is outdated too" {
  var record = kettle()
  record.set_blank("title", Language("de"), made_from: "2")
  expect record.is_title_outdated("de")
}

test "is_outdated takes a field not to be critical, unless it's told that it is" {
  var record = kettle()
  record.correct_source("title", "Kettle!", "2")
  entry = record.fields["title"]
  french = entry.translations[Language("fr")]
  expect not entry.is_outdated(french)
  expect entry.is_outdated(french, is_critical: true)
}

test "new text needs a new revision" {
  var record = kettle()
  record.set_source("title", "Kettle", "1")
  expect record.set_source("title", "Urn", "1") fails RecordError { reason: :reused_revision, .. }
  expect record.set_source("note", "Hot", "") fails RecordError { reason: :empty_revision, .. }
  expect record == kettle()
}

test "a translation that's refused changes nothing" {
  (field, tag, text, made_from, reason) = each(
    ("title", "fr", "", "1", Refusal.empty_text),
    ("title", "fr", "Urne", "", Refusal.empty_revision),
    ("title", "EN", "Urn", "1", Refusal.source_language),
    ("titel", "fr", "Urne", "1", Refusal.no_source),
    ("title", "fr", "Urne", "2", Refusal.outdated_translation),
  )

  var record = kettle()
  language = Language(tag)
  expect record.set_translation(field, language, text, made_from) fails RecordError {
    field,
    reason,
  }

  expect record == kettle()
}

test "a blank is stored, and a removed translation isn't" {
  var record = kettle()
  french = Language("fr")
  record.set_blank("title", french, made_from: "1")
  expect record.remove_translation("title", french)
    == Translation { is_blank: true, made_from: "1" }
  expect record.remove_translation("title", french) is none
  expect record.remove_translation("titel", french) is none
}

expect "{RecordError { field: "titel", reason: :no_source }}"
  == `the field "titel" has no source text to translate`

expect "{RecordError { field: "title", reason: :translated_revision }}"
  == `the field "title" has translations of an unknown text with that revision: `
    + "use another revision, or remove those translations first"

expect "{RecordError { field: "title", reason: :outdated_translation }}"
  == `the field "title" has a current translation in that language, `
    + "which an outdated one can't replace"

// Unicode's White_Space property.
const white_space = "\t\n\u{B}\u{C}\r \u{85}\u{A0}\u{1680}\u{2000}\u{2001}\u{2002}\u{2003}\u{2004}"
  + "\u{2005}\u{2006}\u{2007}\u{2008}\u{2009}\u{200A}\u{2028}\u{2029}\u{202F}\u{205F}\u{3000}"

test "all of Unicode's white space is refused as an empty translation, but kept as a source" {
  var record = kettle()
  expect record.set_translation(
    "title",
    Language("fr"),
    white_space,
    each("1", "2", ""),
  ) fails RecordError { field: "title", reason: :empty_text }

  record.set_source("title", white_space, "2")
  expect json.decode_strict<Record>(json.encode(record)).fields["title"].text == white_space
}

test "a translation with any other character is kept, even if that has no width" {
  text = each("", white_space) + each("a", "\u{0}", "\u{1F}", "\u{180E}", "\u{200B}", "\u{FEFF}")
  var record = kettle()
  record.set_translation("title", Language("fr"), text, made_from: "1")
  loaded = json.decode_strict<Record>(json.encode(record))
  expect loaded.translation("title", Language("fr"))?.text == text
}
