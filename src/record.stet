// A record, the rules that it always keeps, and its edits.

part old_names, record_json, record_terms

import json { Json }
import ./entry { Entry, Translation, is_white_space }
import ./language { Language }
import ./refusal { RecordError }

// `language` is the language of the source text. The claims mean "up to date" and "outdated" as
// edits do, so they take no account of which fields are critical.
pub type Record { pub readonly language: Language, pub readonly fields: Map<Text, Entry> }
  // Otherwise a field would have two texts in that language.
  claim every _, entry in @fields { not entry.translations.has(@language) }
  claim every _, entry in @fields { not entry.earlier.has(entry.revision) }

  // A reader is only left with nothing to read by a blank that was meant.
  claim every _, entry in @fields {
    every _, translation in entry.translations {
      translation.is_blank or not is_white_space(translation.text)
    }
  }

  claim every method { @language == old @language }

  // A revision stands for the same text for good.
  claim every method {
    every name: Text {
      every revision: Text {
        if (old self).text_at(name, revision) is some(was) { @text_at(name, revision) == was }
      }
    }
  }

  // A field only takes a stored translation's revision with the very text that it's known to be of.
  claim every method {
    every name: Text {
      every language: Language {
        if (old self).translation(name, language) is some(stored)
            and stored.made_from == @fields[name].revision {
          (old self).text_at(name, stored.made_from) == @fields[name].text
        }
      }
    }
  }

  // An outdated translation is only ever revived by the very text that it's known to be of.
  claim every method {
    every name: Text {
      every language: Language {
        if (old self).translation(name, language) is some(stored)
            and not (old self).is_present_or_corrected(name, stored.made_from)
            and @is_present_or_corrected(name, stored.made_from) {
          (old self).text_at(name, stored.made_from) == @fields[name].text
        }
      }
    }
  }

  // A translation that's up to date may be removed, but never replaced by one that isn't, nor by
  // one of older text.
  claim every method {
    every name: Text {
      every language: Language {
        if @translation(name, language) is some(stored) {
          (old self).gives_way(name, language, stored.made_from)
        }
      }
    }
  }

  // Otherwise storing a translation could make an outdated one pass as up to date.
  claim every method except [set_source, correct_source] {
    every name: Text { @has_same_source(old self, name) }
  }

  // Until a field is corrected, only translations of its present revision are up to date.
  claim every method except [correct_source] {
    every name: Text {
      if @is_corrected(name) { (old self).is_corrected(name) }
    }
  }

pub fn Record.new(take language: Language) -> Record {
  claim result.language == old language and result.fields.is_empty()

  Record { language, fields: Map() }
}

// Adds a field, or changes its source text. Its translations are kept, and those that weren't made
// from this revision are now outdated. A revision that the field has ever had for another text is
// refused, since that text's translations would pass as up to date. So is one that only a
// translation has named, since there's no telling what text that was made from.
pub fn Record.set_source(edit self, field: Str, text: Str, revision: Str) fails RecordError {
  claim succeeds == (old self).can_set_source(field, text, revision)
  claim if succeeds {
    @fields[field].text == text and @fields[field].revision == revision
  } else {
    identical(self, old self)
  }

  claim if (old self).fields.get(field)?.revision == revision {
    identical(self, old self)
  } else if succeeds {
    not @is_corrected(field)
  }

  claim @has_only_revised(old self, field, revision)

  change_source(edit @fields, field, text, revision, :ordinary)
}

// Changes a field's source text without changing its meaning, so translations that were up to date
// still are, until `set_source` gives it another revision. That doesn't go for a critical field.
// It's refused whenever `set_source` would be, and also if the field has no source text yet.
pub fn Record.correct_source(edit self, field: Str, text: Str, revision: Str) fails RecordError {
  claim succeeds
    == ((old self).fields.has(field) and (old self).can_set_source(field, text, revision))
  claim if succeeds {
    @fields[field].text == text and @fields[field].revision == revision
  } else {
    identical(self, old self)
  }

  claim if (old self).fields.get(field)?.revision == revision { identical(self, old self) }
  claim if succeeds {
    every other: Text {
      @is_present_or_corrected(field, other)
        == (other == revision or (old self).is_present_or_corrected(field, other))
    }
  }

  // The other revisions stay in the order that the field had them.
  claim every a: Text {
    every b: Text {
      if a != revision and b != revision {
        @is_as_recent(field, a, b) == (old self).is_as_recent(field, a, b)
      }
    }
  }

  claim @has_only_revised(old self, field, revision)

  change_source(edit @fields, field, text, revision, :correction)
}

type SourceChange = ordinary | correction

// The two kinds differ only in whether they may add a field, and in what becomes of its corrected
// revisions. This isn't a method, since Record's claims let only `set_source` and `correct_source`
// change a source text.
inline fn change_source(
  edit fields: Map<Text, Entry>,
  field: Str,
  text: Str,
  revision: Str,
  change: SourceChange,
) {
  if revision.is_empty() { fail RecordError { field, reason: :empty_revision } }
  edit entry = match change {
    :ordinary => fields.get_or_insert(field, Entry { text, revision })
    :correction => fields.get(field) else fail RecordError { field, reason: :no_source }
  }

  if entry.refusal_of(text, revision) is some(reason) { fail RecordError { field, reason } }
  if entry.revision == revision { return }
  match change {
    :ordinary => entry.corrected = none
    :correction => entry.extend_corrected(revision)
  }

  entry.revise(text, revision)
}

// Adds or replaces a translation. `made_from` is the revision that its translator worked from. A
// translation of the present or a corrected revision is only replaced by one of the same revision,
// or of such a revision that the field had more recently.
pub fn Record.set_translation(edit self, field: Str, language: Language, text: Str, made_from: Str)
    fails RecordError {
  claim succeeds == (not is_white_space(text) and (old self).can_store(field, language, made_from))
  claim if succeeds {
    @has_stored(old self, field, language, text, made_from)
  } else {
    identical(self, old self)
  }

  if is_white_space(text) { fail RecordError { field, reason: :empty_text } }
  @store(field, language, text, made_from)
}

// Says that a field is meant to be blank in a language. That stops the fallback as any translation
// does, and goes out of date in the same way.
pub fn Record.set_blank(edit self, field: Str, language: Language, made_from: Str)
    fails RecordError {
  claim succeeds == (old self).can_store(field, language, made_from)
  claim if succeeds {
    @has_stored(old self, field, language, "", made_from)
  } else {
    identical(self, old self)
  }

  @store(field, language, "", made_from)
}

// Returns none if the translation is missing.
pub fn Record.translation(self, field: Str, language: Language) -> read Translation? {
  claim (result is not none) == (@fields.has(field) and @fields[field].translations.has(language))
  claim if result is some(found) { found == @fields[field].translations[language] }

  (try @fields.get(field)).translations.get(language)
}

// Makes a translation missing, and returns it if there was one.
pub fn Record.remove_translation(edit self, field: Str, language: Language) -> Translation? {
  claim result == (old self).translation(field, language)
  claim @translation(field, language) is none and @has_kept_others(old self, field, language)

  edit entry = try @fields.get(field)
  entry.translations.swap_remove(language)
}

fn Record.store(edit self, field: Str, language: Language, text: Str, made_from: Str) {
  proved require text.is_empty() or not is_white_space(text)

  if made_from.is_empty() { fail RecordError { field, reason: :empty_revision } }
  if language == @language { fail RecordError { field, reason: :source_language } }
  edit entry = @fields.get(field) else fail RecordError { field, reason: :no_source }
  if entry.translations.get(language) is some(stored) and not entry.can_replace(stored, made_from) {
    fail RecordError { field, reason: :outdated_translation }
  }

  entry.translations[language] = Translation { text, is_blank: text.is_empty(), made_from }
}
