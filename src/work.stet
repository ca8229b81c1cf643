// Lists the translation work that would have served a reader better.

import ./language { Language }
import ./reader { Reader }
import ./record { Record }
import ./revision { Revision }
import ./rules { is_listed, is_needed, is_owed, lists_work }
import ./schema { Field }

pub type Need = missing | outdated

// One translation to make, from the source text at `revision`.
pub data Work { field: Text, language: Language, need: Need, revision: Revision, is_critical: Bool }

// `chosen` has the language that each group is shown in.
pub fn list_work(
  record: Record,
  groups: [List<Field>],
  reader: Reader,
  chosen: [Language],
) -> List<Work> {
  require chosen.size == groups.size
  claim every item in result {
    reader.chain.has(item.language) and any group in groups { is_needed(record, group, item) }
  }

  claim every at, group in groups {
    every field in group { lists_work(result, record, field, reader, chosen[at]) }
  }

  var work = List<Work>()
  for at, group in groups { add_work(edit work, record, group, reader, chosen[at]) }

  work.sort_by(item => not item.is_critical)
  work
}

// Adds what a group lacks in the language that was chosen for it, and in each that the reader
// would have preferred.
fn add_work(
  edit work: List<Work>,
  record: Record,
  group: [Field],
  reader: Reader,
  chosen: Language,
) {
  claim work.size >= old work.size and work[..old work.size] == old work
  claim every item in work[old work.size..] {
    is_needed(record, group, item) and reader.chain.has(item.language)
  }

  claim every field in group { lists_work(work, record, field, reader, chosen) }

  tried = if reader.chain.find(chosen) is some(at) { at + 1 } else { reader.chain.size }
  parent_of_chosen = chosen.parent()
  for at, language in reader.chain[..tried] {
    invariant every field in group {
      every done in reader.chain[..at] {
        if is_owed(record, field, reader, chosen, done) { is_listed(work, field.name, done) }
      }
    }

    if language == record.language { continue }

    // Nobody translates everything into fr-CA as well as fr. So a language is left alone if its
    // parent was tried too, or if the reader was given a form of it, unless the group is partly
    // translated into it, or the caller said that nothing stands in for it.
    is_covered =
      (reader.parent_at[at] is some(parent) and parent < tried) or parent_of_chosen == language
    if is_covered
        and not reader.standalone.has(language)
        and not is_started(record, group, language) {
      continue
    }

    for next, field in group {
      invariant every each in group {
        every done in reader.chain[..at] {
          if is_owed(record, each, reader, chosen, done) { is_listed(work, each.name, done) }
        }
      }

      invariant every done in group[..next] {
        if is_owed(record, done, reader, chosen, language) { is_listed(work, done.name, language) }
      }

      if work_for(record, field, language) is some(item) { work.push(item) }
    }
  }
}

fn is_started(record: Record, group: [Field], language: Language) -> Bool {
  group.any(
    field => record.fields.get(field.name) is some(entry) and entry.translations.has(language)
  )
}

fn work_for(record: Record, field: Field, language: Language) -> Work? {
  entry = try record.fields.get(field.name)
  need: Need = match entry.translations.get(language) {
    none => :missing
    some(translation) => if entry.is_outdated_for_readers(translation, field.is_critical) {
      :outdated
    } else {
      return none
    }
  }

  Work {
    field: field.name,
    language,
    need,
    revision: entry.revision,
    is_critical: field.is_critical,
  }
}
