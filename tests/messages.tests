// What the errors of edits, schemas and `resolve` say.

import multilingual { Field, Language, RecordError, Schema, resolve }
import ./helpers { reader_of, record_with }

fn source_error(text: Str, revision: Str) -> Text? {
  var record = record_with("title", "Kettle")
  record.set_source("title", text, revision) catch e { return "{e}" }
  none
}

test "a source text that's refused says why" {
  expect source_error("Kettle", "") == `the field "title" was given an empty revision`
  expect source_error("Urn", "1")
    == `the field "title" needs a new revision for its new source text`
}

fn translation_error(tag: Str, text: Str) -> Text? {
  var record = record_with("title", "Kettle")
  record.set_translation("title", Language(tag), text, made_from: "1") catch e { return "{e}" }
  none
}

test "a translation that's refused says why" {
  expect translation_error("fr", "")
    == `the field "title" was given an empty translation: leave it out, or use set_blank`
  expect translation_error("en", "Urn")
    == `the field "title" can't be translated into the language of its source`
}

expect "{RecordError { field: "titel", reason: :no_source }}"
  == `the field "titel" has no source text to translate`

expect "{RecordError { field: "title", reason: :translated_revision }}"
  == `the field "title" has translations of an unknown text with that revision: `
    + "use another revision, or remove those translations first"

expect "{RecordError { field: "title", reason: :outdated_translation }}"
  == `the field "title" has a current translation in that language, `
    + "which an outdated one can't replace"

fn schema_error(groups: List<List<Field>>) -> Text? {
  _ = resolve(record_with("title", "Kettle"), Schema(groups), reader_of("fr")) catch e {
    return "{e}"
  }

  none
}

test "a schema has to list a record's field exactly once, and its errors say so" {
  title = Field { name: "title" }
  expect schema_error([]) == `the field "title" isn't in the schema`
  expect schema_error([[title], [title]]) == `the field "title" is in the schema twice`
}
