import multilingual { Language, Record, UnknownField }
import ./helpers { french, listing, page_for }

// The languages of the title, the subtitle, the description and the warning.
fn languages_for(record: Record, tags: Str) -> Text {
  page_for(record, tags).languages.map((_, each) => each.tag).join(" ")
}

test "each field comes from the first language that has it" {
  record = listing([("description", "fr", "2"), ("description", "de", "2"), ("warning", "de", "2")])
  resolved = page_for(record, "fr-CA de")
  expect resolved.values.into_list() == [
    ("title", "title in en"),
    ("subtitle", "subtitle in en"),
    ("description", "description in fr"),
    ("warning", "warning in de"),
  ]

  expect languages_for(record, "fr-CA de") == "en en fr de"
}

test "the source is used at its place in the chain, or else last" {
  record = listing([("description", "fr", "2")])
  expect languages_for(record, each("en-GB fr", "ja", "")) == "en en en en"
}

test "linked fields pass over a language that has only some of them" {
  record = listing([("title", "fr", "2"), ("title", "de", "2"), ("subtitle", "de", "2")])
  expect languages_for(record, "fr de") == "de de en en"
}

test "linked fields aren't split between a regional form and its parent" {
  record = listing([("title", "fr-CA", "2"), ("subtitle", "fr", "2")])
  expect languages_for(record, "fr-CA") == "en en en en"
}

test "a blank stops the fallback, and a missing translation continues it" {
  var record = listing([("description", "de", "2")])
  record.set_blank("description", french, made_from: "2")
  expect page_for(record, "fr de").values["description"] == ""
  expect languages_for(record, "fr de") == "en en fr en"

  _ = record.remove_translation("description", french)
  expect languages_for(record, "fr de") == "en en de en"
}

test "a blank completes a linked group" {
  var record = listing([("title", "fr", "2")])
  record.set_blank("subtitle", french, made_from: "2")
  expect languages_for(record, "fr") == "fr fr en en"
}

test "a blank is passed over with the rest of an incomplete group" {
  var record = listing([])
  record.set_blank("subtitle", french, made_from: "2")
  expect page_for(record, "fr").values["subtitle"] == "subtitle in en"
}

test "an outdated translation is passed over, and takes its group with it" {
  record = listing([("title", "fr", "2"), ("subtitle", "fr", "1"), ("description", "fr", "1")])
  expect languages_for(record, "fr") == "en en en en"
}

test "a record may leave out fields, even linked ones" {
  var record = Record(Language("en"))
  expect languages_for(record, "fr") == ""
  record.set_source("title", "Kettle", revision: "1")
  record.set_translation("title", french, "Bouilloire", made_from: "1")
  expect languages_for(record, "fr") == "fr"
}

test "a field that the schema doesn't list is refused" {
  var record = listing([])
  record.set_source("warnings", "Hot", revision: "1")
  expect page_for(record, "fr") fails UnknownField { name: "warnings" }
}
