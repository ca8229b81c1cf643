// The terms that the claims about a record's edits are written in. None of this is compiled.

part of record

spec fn Record.can_set_source(self, field: Str, text: Str, revision: Str) -> Bool {
  if revision.is_empty() { return false }
  if @text_at(field, revision) is some(was) { return was == text }
  entry = @fields.get(field) else return true
  every _, translation in entry.translations { translation.made_from != revision }
}

spec fn Record.can_store(self, field: Str, language: Language, made_from: Str) -> Bool {
  @fields.has(field)
    and language != @language
    and not made_from.is_empty()
    and @gives_way(field, language, made_from)
}

// Whether a revision is a field's present one, or only corrections have followed it.
pub spec fn Record.is_present_or_corrected(self, name: Str, revision: Str) -> Bool {
  entry = @fields.get(name) else return false
  if entry.revision == revision { return true }
  entry.corrected is some(corrected) and corrected.includes(revision)
}

pub spec fn Record.is_corrected(self, name: Str) -> Bool {
  @fields.get(name) is some(entry) and entry.corrected is not none
}

// Whether a field has a translation in a language, blank or not, that edits protect as up to date.
pub spec fn Record.is_up_to_date_for_edits(self, name: Str, language: Language) -> Bool {
  @translation(name, language) is some(stored) and @is_present_or_corrected(name, stored.made_from)
}

// Whether both revisions are present or corrected, and `a` is `b` or the field had it more
// recently.
pub spec fn Record.is_as_recent(self, name: Str, a: Str, b: Str) -> Bool {
  entry = @fields.get(name) else return false
  if a == entry.revision { return @is_present_or_corrected(name, b) }
  b != entry.revision and entry.corrected is some(corrected) and corrected.is_as_recent(a, b)
}

// Whether what a field has in a language may be replaced by a translation of this revision.
spec fn Record.gives_way(self, name: Str, language: Language, made_from: Str) -> Bool {
  stored = @translation(name, language) else return true
  if not @is_present_or_corrected(name, stored.made_from) { return true }
  @is_present_or_corrected(name, made_from) and @is_as_recent(name, made_from, stored.made_from)
}

// The source text that a field was given under a revision, if it has ever had that revision.
pub spec fn Record.text_at(self, name: Str, revision: Str) -> Text? {
  entry = try @fields.get(name)
  if entry.revision == revision { return entry.text }
  if entry.earlier.has(revision) { entry.earlier[revision] } else { none }
}

// Whether a field has the source texts, revisions and corrections that it had, or is still absent.
spec fn Record.has_same_source(self, before: Record, name: Text) -> Bool {
  was = before.fields.get(name) else return not @fields.has(name)
  @fields.get(name) is some(entry)
    and entry.text == was.text
    and entry.revision == was.revision
    and identical(entry.earlier, was.earlier)
    and identical(entry.corrected, was.corrected)
}

// Whether the field's other revisions, the other fields and every translation are as they were.
spec fn Record.has_only_revised(self, before: Record, field: Str, revision: Str) -> Bool {
  (every other: Text {
    other == revision or @text_at(field, other) == before.text_at(field, other)
  })
    and (every name: Text { name == field or @has_same_source(before, name) })
    and every name: Text {
      every language: Language {
        @translation(name, language) == before.translation(name, language)
      }
    }
}

// Whether the translation is there as it was given, and all the others are as they were.
spec fn Record.has_stored(
  self,
  before: Record,
  field: Str,
  language: Language,
  text: Str,
  made_from: Str,
) -> Bool {
  @translation(field, language) is some(stored)
    and stored.text == text
    and stored.made_from == made_from
    and @has_kept_others(before, field, language)
}

// Whether every translation but this one is as it was.
spec fn Record.has_kept_others(self, before: Record, field: Str, language: Language) -> Bool {
  every name: Text {
    every other: Language {
      (name == field and other == language)
        or @translation(name, other) == before.translation(name, other)
    }
  }
}
