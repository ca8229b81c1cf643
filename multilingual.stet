// Resolves a record with translated fields into one reader's language.

pub module

import ./src/choice
import ./src/language as languages
import ./src/reader as readers
import ./src/record as records
import ./src/schema as schemas
import ./src/work as works

pub type Language = languages.Language
pub type InvalidLanguage = languages.InvalidLanguage
pub type Fallbacks = readers.Fallbacks
pub type Reader = readers.Reader
pub type Record = records.Record
pub type Entry = records.Entry
pub type Revision = records.Revision
pub type Translation = records.Translation
pub type RecordError = records.RecordError
pub type Refusal = records.Refusal
pub type Schema = schemas.Schema
pub type Field = schemas.Field
pub type RepeatedField = schemas.RepeatedField
pub type Policy = choice.Policy
pub type Work = works.Work
pub type Need = works.Need

// Both maps have each of the record's fields, in the record's order.
pub data Resolved {
  // The plain record. A deliberate blank is "".
  values: Map<Text, Text>,
  languages: Map<Text, Language>,
  // The fields whose values are translations of outdated text.
  outdated: Set<Text>,
  // Critical fields come first. After that it's ordered by group, and then by the reader's chain.
  work: List<Work>,
}

// Showing a field that the schema doesn't list would let a misspelled name escape its rules.
pub data UnknownField { name: Text }

pub UnknownField is Shown {
  fn text(self) -> Text { "the field \"{@name}\" isn't in the schema" }
}

// Returns the record as this reader should see it. The record needn't have all the schema's fields.
pub fn resolve(
  record: Record,
  schema: Schema,
  reader: Reader,
  policy: Policy = :skip_outdated,
) -> Resolved fails UnknownField {
  chosen = schema.groups.map(group => choice.choose(record, group, reader.chain, policy))
  var values = Map<Text, Text>(), language_of = Map<Text, Language>(), outdated = Set<Text>()
  for name, entry in record.fields {
    language = chosen[schema.group_of.get(name) else fail UnknownField { name }]
    language_of[name] = language
    if language == record.language {
      values[name] = entry.text
    } else {
      translation = entry.translations[language]
      values[name] = translation.text
      if entry.is_outdated(translation) { outdated.add(name) }
    }
  }

  var work = List<Work>()
  for at, group in schema.groups { works.add_work(edit work, record, group, reader, chosen[at]) }
  work.sort_by(item => not item.is_critical)

  Resolved { values, languages: language_of, outdated, work }
}
