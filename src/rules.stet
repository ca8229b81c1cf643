// The terms that the package's claims are written in. None of this is compiled, and it calls none
// of the code that it judges, except for `Language.parent`.

import ./choice { Policy }
import ./language { Language }
import ./reader { Reader }
import ./record { Record }
import ./schema { Field }
import ./work { Work }

// Whether the record has this text for a field in a language, as its source or as a translation.
pub spec fn says(record: Record, name: Text, language: Language, text: Text) -> Bool {
  entry = record.fields.get(name) else return false
  if language == record.language { return text == entry.text }
  entry.translations.get(language) is some(translation) and text == translation.text
}

// A blank translation isn't missing.
pub spec fn is_missing(record: Record, name: Text, language: Language) -> Bool {
  entry = record.fields.get(name) else return false
  language != record.language and not entry.translations.has(language)
}

// Corrections keep a translation up to date for readers, unless its field is critical.
pub spec fn is_outdated_for_readers(record: Record, field: Field, language: Language) -> Bool {
  entry = record.fields.get(field.name) else return false
  translation = entry.translations.get(language) else return false
  translation.made_from != entry.revision
    and (field.is_critical or not record.is_present_or_corrected(field.name, translation.made_from))
}

// Whether a field has a translation in a language, blank or not, that's up to date for readers.
pub spec fn is_up_to_date_for_readers(record: Record, field: Field, language: Language) -> Bool {
  entry = record.fields.get(field.name) else return false
  entry.translations.has(language) and not is_outdated_for_readers(record, field, language)
}

pub spec fn is_usable(
  record: Record,
  group: [Field],
  language: Language,
  allows_outdated: Bool,
) -> Bool {
  every field in group {
    not is_missing(record, field.name, language)
      and if is_outdated_for_readers(record, field, language) {
        allows_outdated and not field.is_critical
      }
  }
}

// Whether this is the language that a group should be shown in.
pub spec fn is_best(
  record: Record,
  group: [Field],
  chain: [Language],
  policy: Policy,
  language: Language,
) -> Bool {
  allows_outdated = match policy {
    :skip_outdated => false
    :prefer_current => every other in chain { not is_usable(record, group, other, false) }
    :allow_outdated => true
  }

  match chain.find_where(other => is_usable(record, group, other, allows_outdated)) {
    some(first) => language == chain[first]
    none => language == record.language
  }
}

// Whether an item is work that one of this group's fields really needs.
pub spec fn is_needed(record: Record, group: [Field], item: Work) -> Bool {
  field = Field { name: item.field, is_critical: item.is_critical }
  group.has(field)
    and record.fields.get(item.field)?.revision == item.revision
    and match item.need {
      :missing => is_missing(record, item.field, item.language)
      :outdated => is_outdated_for_readers(record, field, item.language)
    }
}

pub spec fn is_listed(work: [Work], name: Text, language: Language) -> Bool {
  any item in work { item.field == name and item.language == language }
}

// Whether the chain gets to a language no later than the one that's shown.
spec fn is_tried(chain: [Language], shown: Language, language: Language) -> Bool {
  chain.find(language) is some(at) and not chain[..at].has(shown)
}

// Whether a more or less general form of a language spares it from needing its own translations.
spec fn has_stand_in(reader: Reader, shown: Language, language: Language) -> Bool {
  if reader.standalone.has(language) { return false }
  shown.parent() == language
    or (language.parent() is some(parent) and is_tried(reader.chain, shown, parent))
}

// Whether a field's translation in a language has to be on the list of work.
pub spec fn is_owed(
  record: Record,
  field: Field,
  reader: Reader,
  shown: Language,
  language: Language,
) -> Bool {
  if not is_tried(reader.chain, shown, language) { return false }
  is_outdated_for_readers(record, field, language)
    or (is_missing(record, field.name, language) and not has_stand_in(reader, shown, language))
}

pub spec fn lists_work(
  work: [Work],
  record: Record,
  field: Field,
  reader: Reader,
  shown: Language,
) -> Bool {
  every language in reader.chain {
    if is_owed(record, field, reader, shown, language) { is_listed(work, field.name, language) }
  }
}
