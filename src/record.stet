// A record's source text and its translations.

part old_names

import json { Json }
import ./corrected { Corrected }
import ./entry { Entry, Translation, is_white_space }
import ./language { Language }
import ./refusal { RecordError }

// `language` is the language of the source text. The claims mean "up to date" and "outdated" as
// edits do, so they take no account of which fields are critical.
pub type Record { pub readonly language: Language, pub readonly fields: Map<Text, Entry> }
  // Otherwise a field would have two texts in that language.
  claim every _, entry in @fields { not entry.translations.has(@language) }
  claim every _, entry in @fields { not entry.earlier.has(entry.revision) }

  // A reader is only left with nothing to read by a blank that was meant.
  claim every _, entry in @fields {
    every _, translation in entry.translations {
      translation.is_blank or not is_white_space(translation.text)
    }
  }

  claim every method { @language == old @language }

  // A revision stands for the same text for good.
  claim every method {
    every name: Text {
      every revision: Text {
        if (old self).text_at(name, revision) is some(was) { @text_at(name, revision) == was }
      }
    }
  }

  // A field only takes a stored translation's revision with the very text that it's known to be of.
  claim every method {
    every name: Text {
      every language: Language {
        if (old self).translation(name, language) is some(stored)
            and stored.made_from == @fields[name].revision {
          (old self).text_at(name, stored.made_from) == @fields[name].text
        }
      }
    }
  }

  // An outdated translation is only ever revived by the very text that it's known to be of.
  claim every method {
    every name: Text {
      every language: Language {
        if (old self).translation(name, language) is some(stored)
            and not (old self).is_present_or_corrected(name, stored.made_from)
            and @is_present_or_corrected(name, stored.made_from) {
          (old self).text_at(name, stored.made_from) == @fields[name].text
        }
      }
    }
  }

  // A translation that's up to date may be removed, but never replaced by one that isn't, nor by
  // one of older text.
  claim every method {
    every name: Text {
      every language: Language {
        if @translation(name, language) is some(stored) {
          (old self).gives_way(name, language, stored.made_from)
        }
      }
    }
  }

  // Otherwise storing a translation could make an outdated one pass as up to date.
  claim every method except [set_source, correct_source] {
    every name: Text { @has_same_source(old self, name) }
  }

  // Until a field is corrected, only translations of its present revision are up to date.
  claim every method except [correct_source] {
    every name: Text {
      if @is_corrected(name) { (old self).is_corrected(name) }
    }
  }

pub Record is StandIn {
  fn stand_in(self) -> SavedRecord { SavedRecord { language: @language, fields: @fields } }

  fn from_stand_in(take saved: SavedRecord) -> Record? {
    SavedRecord { language, fields: saved_fields } = take saved
    var fields = saved_fields
    for _, edit entry in fields { entry.drop_white_space() }
    Record { language, fields }
  }
}

// A record as JSON may have it, with translations that are only white space.
pub type SavedRecord { language: Language, fields: Map<Text, Entry> }
  claim every _, entry in @fields { not entry.translations.has(@language) },
    "can't have a translation into the language of its source"
  claim every _, entry in @fields { not entry.earlier.has(entry.revision) },
    "can't have a field's present revision among its earlier ones"

pub SavedRecord is Json

pub fn Record.new(take language: Language) -> Record {
  claim result.language == old language and result.fields.is_empty()

  Record { language, fields: Map() }
}

// Adds a field, or changes its source text. Its translations are kept, and those that weren't made
// from this revision are now outdated. A revision that the field has ever had for another text is
// refused, since that text's translations would pass as up to date. So is one that only a
// translation has named, since there's no telling what text that was made from.
pub fn Record.set_source(edit self, field: Str, text: Str, revision: Str) fails RecordError {
  claim succeeds == (old self).can_set_source(field, text, revision)
  claim if succeeds {
    @fields[field].text == text and @fields[field].revision == revision
  } else {
    identical(self, old self)
  }

  claim if (old self).fields.get(field)?.revision == revision {
    identical(self, old self)
  } else if succeeds {
    not @is_corrected(field)
  }

  claim @has_only_revised(old self, field, revision)

  if revision.is_empty() { fail RecordError { field, reason: :empty_revision } }
  edit entry = @fields.get_or_insert(field, Entry { text, revision })
  if entry.refusal_of(text, revision) is some(reason) { fail RecordError { field, reason } }
  if entry.revision == revision { return }
  entry.corrected = none
  entry.revise(text, revision)
}

// Changes a field's source text without changing its meaning, so translations that were up to date
// still are, until `set_source` gives it another revision. That doesn't go for a critical field.
// It's refused whenever `set_source` would be, and also if the field has no source text yet.
pub fn Record.correct_source(edit self, field: Str, text: Str, revision: Str) fails RecordError {
  claim succeeds
    == ((old self).fields.has(field) and (old self).can_set_source(field, text, revision))
  claim if succeeds {
    @fields[field].text == text and @fields[field].revision == revision
  } else {
    identical(self, old self)
  }

  claim if (old self).fields.get(field)?.revision == revision { identical(self, old self) }
  claim if succeeds {
    every other: Text {
      @is_present_or_corrected(field, other)
        == (other == revision or (old self).is_present_or_corrected(field, other))
    }
  }

  // The other revisions stay in the order that the field had them.
  claim every a: Text {
    every b: Text {
      if a != revision and b != revision {
        @is_as_recent(field, a, b) == (old self).is_as_recent(field, a, b)
      }
    }
  }

  claim @has_only_revised(old self, field, revision)

  if revision.is_empty() { fail RecordError { field, reason: :empty_revision } }
  edit entry = @fields.get(field) else fail RecordError { field, reason: :no_source }
  if entry.refusal_of(text, revision) is some(reason) { fail RecordError { field, reason } }
  if entry.revision == revision { return }
  var corrected = entry.corrected.take() else Corrected()
  corrected.remove(revision)
  corrected.add(entry.revision)
  entry.corrected = corrected
  entry.revise(text, revision)
}

// Adds or replaces a translation. `made_from` is the revision that its translator worked from. A
// translation of the present or a corrected revision is only replaced by one of the same revision,
// or of such a revision that the field had more recently.
pub fn Record.set_translation(edit self, field: Str, language: Language, text: Str, made_from: Str)
    fails RecordError {
  claim succeeds == (not is_white_space(text) and (old self).can_store(field, language, made_from))
  claim if succeeds {
    @has_stored(old self, field, language, text, made_from)
  } else {
    identical(self, old self)
  }

  if is_white_space(text) { fail RecordError { field, reason: :empty_text } }
  @store(field, language, text, made_from)
}

// Says that a field is meant to be blank in a language. That stops the fallback as any translation
// does, and goes out of date in the same way.
pub fn Record.set_blank(edit self, field: Str, language: Language, made_from: Str)
    fails RecordError {
  claim succeeds == (old self).can_store(field, language, made_from)
  claim if succeeds {
    @has_stored(old self, field, language, "", made_from)
  } else {
    identical(self, old self)
  }

  @store(field, language, "", made_from)
}

// Returns none if the translation is missing.
pub fn Record.translation(self, field: Str, language: Language) -> read Translation? {
  claim (result is not none) == (@fields.has(field) and @fields[field].translations.has(language))
  claim if result is some(found) { found == @fields[field].translations[language] }

  (try @fields.get(field)).translations.get(language)
}

// Makes a translation missing, and returns it if there was one.
pub fn Record.remove_translation(edit self, field: Str, language: Language) -> Translation? {
  claim result == (old self).translation(field, language)
  claim @translation(field, language) is none and @has_kept_others(old self, field, language)

  edit entry = try @fields.get(field)
  entry.translations.swap_remove(language)
}

fn Record.store(edit self, field: Str, language: Language, text: Str, made_from: Str) {
  proved require text.is_empty() or not is_white_space(text)

  if made_from.is_empty() { fail RecordError { field, reason: :empty_revision } }
  if language == @language { fail RecordError { field, reason: :source_language } }
  edit entry = @fields.get(field) else fail RecordError { field, reason: :no_source }
  if entry.translations.get(language) is some(stored) and not entry.can_replace(stored, made_from) {
    fail RecordError { field, reason: :outdated_translation }
  }

  entry.translations[language] = Translation { text, is_blank: text.is_empty(), made_from }
}

spec fn Record.can_set_source(self, field: Str, text: Str, revision: Str) -> Bool {
  if revision.is_empty() { return false }
  if @text_at(field, revision) is some(was) { return was == text }
  entry = @fields.get(field) else return true
  every _, translation in entry.translations { translation.made_from != revision }
}

spec fn Record.can_store(self, field: Str, language: Language, made_from: Str) -> Bool {
  @fields.has(field)
    and language != @language
    and not made_from.is_empty()
    and @gives_way(field, language, made_from)
}

// Whether a revision is a field's present one, or only corrections have followed it.
pub spec fn Record.is_present_or_corrected(self, name: Str, revision: Str) -> Bool {
  entry = @fields.get(name) else return false
  if entry.revision == revision { return true }
  entry.corrected is some(corrected) and corrected.includes(revision)
}

pub spec fn Record.is_corrected(self, name: Str) -> Bool {
  @fields.get(name) is some(entry) and entry.corrected is not none
}

// Whether a field has a translation in a language, blank or not, that edits protect as up to date.
pub spec fn Record.is_up_to_date_for_edits(self, name: Str, language: Language) -> Bool {
  @translation(name, language) is some(stored) and @is_present_or_corrected(name, stored.made_from)
}

// Whether both revisions are present or corrected, and `a` is `b` or the field had it more
// recently.
pub spec fn Record.is_as_recent(self, name: Str, a: Str, b: Str) -> Bool {
  entry = @fields.get(name) else return false
  if a == entry.revision { return @is_present_or_corrected(name, b) }
  b != entry.revision and entry.corrected is some(corrected) and corrected.is_as_recent(a, b)
}

// Whether what a field has in a language may be replaced by a translation of this revision.
spec fn Record.gives_way(self, name: Str, language: Language, made_from: Str) -> Bool {
  stored = @translation(name, language) else return true
  if not @is_present_or_corrected(name, stored.made_from) { return true }
  @is_present_or_corrected(name, made_from) and @is_as_recent(name, made_from, stored.made_from)
}

// The source text that a field was given under a revision, if it has ever had that revision.
pub spec fn Record.text_at(self, name: Str, revision: Str) -> Text? {
  entry = try @fields.get(name)
  if entry.revision == revision { return entry.text }
  if entry.earlier.has(revision) { entry.earlier[revision] } else { none }
}

// Whether a field has the source texts, revisions and corrections that it had, or is still absent.
spec fn Record.has_same_source(self, before: Record, name: Text) -> Bool {
  was = before.fields.get(name) else return not @fields.has(name)
  @fields.get(name) is some(entry)
    and entry.text == was.text
    and entry.revision == was.revision
    and identical(entry.earlier, was.earlier)
    and identical(entry.corrected, was.corrected)
}

// Whether the field's other revisions, the other fields and every translation are as they were.
spec fn Record.has_only_revised(self, before: Record, field: Str, revision: Str) -> Bool {
  (every other: Text {
    other == revision or @text_at(field, other) == before.text_at(field, other)
  })
    and (every name: Text { name == field or @has_same_source(before, name) })
    and every name: Text {
      every language: Language {
        @translation(name, language) == before.translation(name, language)
      }
    }
}

// Whether the translation is there as it was given, and all the others are as they were.
spec fn Record.has_stored(
  self,
  before: Record,
  field: Str,
  language: Language,
  text: Str,
  made_from: Str,
) -> Bool {
  @translation(field, language) is some(stored)
    and stored.text == text
    and stored.made_from == made_from
    and @has_kept_others(before, field, language)
}

// Whether every translation but this one is as it was.
spec fn Record.has_kept_others(self, before: Record, field: Str, language: Language) -> Bool {
  every name: Text {
    every other: Language {
      (name == field and other == language)
        or @translation(name, other) == before.translation(name, other)
    }
  }
}
