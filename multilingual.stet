// Resolves a record with translated fields into one reader's language.

pub module

import json { Json }
import ./src/choice
import ./src/corrected
import ./src/entry as entries
import ./src/fallbacks
import ./src/language as languages
import ./src/reader as readers
import ./src/record as records
import ./src/refusal
import ./src/revision
import ./src/rules
import ./src/schema as schemas
import ./src/work as works

pub type Language = languages.Language
pub type InvalidLanguage = languages.InvalidLanguage
pub type Fallbacks = fallbacks.Fallbacks
pub type Reader = readers.Reader
pub type Record = records.Record
pub type Entry = entries.Entry
pub type Corrected = corrected.Corrected
pub type Revision = revision.Revision
pub type Translation = entries.Translation
pub type RecordError = refusal.RecordError
pub type Refusal = refusal.Refusal
pub type Schema = schemas.Schema
pub type Field = schemas.Field
pub type RepeatedField = schemas.RepeatedField
pub type Policy = choice.Policy
pub type Work = works.Work
pub type Need = works.Need

// Both maps have each of the record's fields, in the record's order.
pub data Resolved {
  // The plain record. A deliberate blank is "".
  values: Map<Text, Text>,
  languages: Map<Text, Language>,
  // The fields whose values are translations of outdated text.
  outdated: Set<Text>,
  // Critical fields come first. After that it's ordered by group, and then by the reader's chain.
  work: List<Work>,
}

pub Resolved is Json

// Showing a field that the schema doesn't list would let a misspelled name escape its rules.
pub data UnknownField { name: Text }

pub UnknownField is Shown {
  fn text(self) -> Text { "the field \"{@name}\" isn't in the schema" }
}

// Returns the record as this reader should see it. The record needn't have all the schema's fields.
pub fn resolve(
  record: Record,
  schema: Schema,
  reader: Reader,
  policy: Policy = :skip_outdated,
) -> Resolved fails UnknownField {
  claim never panics
  claim terminates
  claim succeeds == every name, _ in record.fields {
    any group in schema.groups {
      any field in group { field.name == name }
    }
  }

  // Every field comes back, with the record's own text for the language that it's said to be in.
  claim if succeeds {
    every name: Text {
      result.values.has(name) == record.fields.has(name)
        and result.languages.has(name) == record.fields.has(name)
        and if result.outdated.has(name) { record.fields.has(name) }
    }
  }

  claim if succeeds {
    every name, language in result.languages {
      rules.says(record, name, language, result.values[name])
    }
  }

  // Each field is in the best language that the reader's chain and the policy allow for its group,
  // and is reported as outdated exactly if it is.
  claim if succeeds {
    every group in schema.groups {
      every field in group {
        if result.languages.get(field.name) is some(language) {
          rules.is_best(record, group, reader.chain, policy, language)
            and result.outdated.has(field.name)
              == rules.is_outdated_for_readers(record, field, language)
        }
      }
    }
  }

  // All the work is real, and nothing that this reader lacked is left out.
  claim if succeeds {
    every item in result.work {
      reader.chain.has(item.language)
        and any group in schema.groups { rules.is_needed(record, group, item) }
    }
  }

  claim if succeeds {
    every group in schema.groups {
      every field in group {
        if result.languages.get(field.name) is some(language) {
          rules.lists_work(result.work, record, field, reader, language)
        }
      }
    }
  }

  chosen = schema.groups.map(group => choice.choose(record, group, reader.chain, policy))
  var values = Map<Text, Text>(), language_of = Map<Text, Language>(), outdated = Set<Text>()
  for name, entry in record.fields {
    invariant every done: Text {
      values.has(done) == (record.fields.has(done) and not _rest.has(done))
        and language_of.has(done) == values.has(done)
    }

    invariant every done, language in language_of {
      values.has(done) and rules.says(record, done, language, values[done])
    }

    // Of the translations that are shown, these are exactly the ones that are outdated for readers,
    // since `choose` only lets a critical field show one of its present revision.
    invariant every done: Text {
      outdated.has(done)
        == (language_of.get(done) is some(language)
          and record.translation(done, language) is some(shown)
          and not record.is_present_or_corrected(done, shown.made_from))
    }

    language = chosen[schema.group_of.get(name) else fail UnknownField { name }]
    language_of[name] = language
    if language == record.language {
      values[name] = entry.text
    } else {
      translation = entry.translations[language]
      values[name] = translation.text
      if not entry.is_present_or_corrected(translation.made_from) { outdated.add(name) }
    }
  }

  work = works.list_work(record, schema.groups, reader, chosen)
  Resolved { values, languages: language_of, outdated, work }
}
