// The terms that the package's claims are written in. None of this is compiled, and it calls none
// of the code that it judges.

import ./choice { Policy }
import ./language { Language }
import ./record { Record }
import ./schema { Field }
import ./work { Work }

// Whether the record has this text for a field in a language, as its source or as a translation.
pub spec fn says(record: Record, name: Text, language: Language, text: Text) -> Bool {
  entry = record.fields.get(name) else return false
  if language == record.language { return text == entry.text }
  entry.translations.get(language) is some(translation) and text == translation.text
}

// A blank translation isn't missing.
pub spec fn is_missing(record: Record, name: Text, language: Language) -> Bool {
  entry = record.fields.get(name) else return false
  language != record.language and not entry.translations.has(language)
}

pub spec fn is_outdated(record: Record, name: Text, language: Language) -> Bool {
  entry = record.fields.get(name) else return false
  entry.translations.get(language) is some(translation) and translation.made_from != entry.revision
}

pub spec fn is_usable(
  record: Record,
  group: [Field],
  language: Language,
  allows_outdated: Bool,
) -> Bool {
  every field in group {
    not is_missing(record, field.name, language)
      and if is_outdated(record, field.name, language) { allows_outdated and not field.is_critical }
  }
}

// Whether this is the language that a group should be shown in.
pub spec fn is_best(
  record: Record,
  group: [Field],
  chain: [Language],
  policy: Policy,
  language: Language,
) -> Bool {
  allows_outdated = match policy {
    :skip_outdated => false
    :prefer_current => every other in chain { not is_usable(record, group, other, false) }
    :allow_outdated => true
  }

  match chain.find_where(other => is_usable(record, group, other, allows_outdated)) {
    some(first) => language == chain[first]
    none => language == record.language
  }
}

pub spec fn is_needed(record: Record, item: Work) -> Bool {
  record.fields.get(item.field)?.revision == item.revision and match item.need {
    :missing => is_missing(record, item.field, item.language)
    :outdated => is_outdated(record, item.field, item.language)
  }
}

pub spec fn is_listed(work: [Work], name: Text, language: Language) -> Bool {
  any item in work { item.field == name and item.language == language }
}

// Whether the work has each outdated translation of a field, in the language that it's shown in and
// in those ahead of that one.
pub spec fn lists_outdated(
  work: [Work],
  record: Record,
  name: Text,
  chain: [Language],
  shown: Language,
) -> Bool {
  every at, language in chain {
    if is_outdated(record, name, language) and not chain[..at].has(shown) {
      is_listed(work, name, language)
    }
  }
}
