// Chooses the language that a group of linked fields is shown in.

import ./language { Language }
import ./record { Record }
import ./rules { is_best, is_usable }
import ./schema { Field }

// When a field that isn't critical may use a translation of outdated text.
pub type Policy =
  // Never.
  | skip_outdated
  // Only if no language in the reader's chain is up to date.
  | prefer_current
  // Whenever it's the first that's found.
  | allow_outdated

// Returns the first language in the chain that the policy accepts for all of the group, or else
// the source language.
pub fn choose(record: Record, group: [Field], chain: [Language], policy: Policy) -> Language {
  claim is_best(record, group, chain, policy, result)
  claim is_usable(record, group, result, policy != :skip_outdated)

  found = match policy {
    :skip_outdated => first_with(record, group, chain, allows_outdated: false)
    :allow_outdated => first_with(record, group, chain, allows_outdated: true)
    :prefer_current => first_with(record, group, chain, allows_outdated: false)
      else first_with(record, group, chain, allows_outdated: true)
  }

  if found is some(at) { chain[at] } else { record.language }
}

fn first_with(record: Record, group: [Field], chain: [Language], allows_outdated: Bool) -> Int? {
  chain.find_where(language => {
    language == record.language
      or group.all(field => can_show(record, field, language, allows_outdated))
  })
}

fn can_show(record: Record, field: Field, language: Language, allows_outdated: Bool) -> Bool {
  // A field that this record doesn't have can't hold its group back.
  entry = record.fields.get(field.name) else return true
  translation = entry.translations.get(language) else return false
  not entry.is_outdated_for_readers(translation, field.is_critical)
    or (allows_outdated and not field.is_critical)
}
