// Lists the translation work that would have served a reader better.

import ./language { Language }
import ./reader { Reader }
import ./record { Record, Revision }
import ./schema { Field }

pub type Need = missing | outdated

// One translation to make, from the source text at `revision`.
pub data Work { field: Text, language: Language, need: Need, revision: Revision, is_critical: Bool }

// Adds what a group lacks in the language that was chosen for it, and in each that the reader
// would have preferred.
pub fn add_work(
  edit work: List<Work>,
  record: Record,
  group: [Field],
  reader: Reader,
  chosen: Language,
) {
  tried = if reader.chain.find(chosen) is some(at) { at + 1 } else { reader.chain.size }
  parent_of_chosen = chosen.parent()
  for at, language in reader.chain[..tried] {
    if language == record.language { continue }

    // Nobody translates everything into fr-CA as well as fr. So a language is left alone if its
    // parent was tried too, or if the reader was given a form of it, unless the group is partly
    // translated into it.
    is_covered =
      (reader.parent_at[at] is some(parent) and parent < tried) or parent_of_chosen == language
    if is_covered and not is_started(record, group, language) { continue }

    for field in group {
      if work_for(record, field, language) is some(item) { work.push(item) }
    }
  }
}

fn is_started(record: Record, group: [Field], language: Language) -> Bool {
  group.any(
    field => record.fields.get(field.name) is some(entry) and entry.translations.has(language)
  )
}

fn work_for(record: Record, field: Field, language: Language) -> Work? {
  entry = try record.fields.get(field.name)
  need: Need = match entry.translations.get(language) {
    none => :missing
    some(translation) => if entry.is_outdated(translation) { :outdated } else { return none }
  }

  Work {
    field: field.name,
    language,
    need,
    revision: entry.revision,
    is_critical: field.is_critical,
  }
}
