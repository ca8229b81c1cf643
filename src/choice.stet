// Chooses the language that a group of linked fields is shown in.

import ./language { Language }
import ./record { Record }
import ./schema { Field }

// Returns the first language in the chain that has all of the group, or else the source language.
pub fn choose(record: Record, group: [Field], chain: [Language]) -> Language {
  chain.first_where(language => has_group(record, group, language)) else record.language
}

fn has_group(record: Record, group: [Field], language: Language) -> Bool {
  language == record.language or group.all(field => has_field(record, field, language))
}

fn has_field(record: Record, field: Field, language: Language) -> Bool {
  // A field that this record doesn't have can't hold its group back.
  entry = record.fields.get(field.name) else return true
  translation = entry.translations.get(language) else return false
  not entry.is_outdated(translation)
}
