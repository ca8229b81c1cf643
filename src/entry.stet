// One field of a record, and its translations.

import ./corrected { Corrected }
import ./language { Language }
import ./refusal { Refusal }
import ./revision { Revision }

// Exports often write "" for a translation that's missing, so a blank has to say that it's meant.
pub data Translation { text: Text = "", is_blank: Bool = false, made_from: Revision }
  where is_blank == text.is_empty(), "must have either a text or is_blank"

// This is true of "" too. `Str.is_blank` won't do, since it also counts zero-width characters,
// which aren't white space in Unicode's sense.
internal fn is_white_space(text: Str) -> Bool { text.chars.all(char => char.is_space()) }

// A field's source text, the revision of that text, and its translations.
pub data Entry {
  text: Text,
  revision: Revision,
  translations: Map<Language, Translation> = Map(),
  // The source text of each other revision that the field has had. One is kept even if nothing here
  // was made from it, since its translation may still be on its way.
  earlier: Map<Revision, Text> = Map(),
  // The other revisions that only corrections have followed. It's none, and not empty, so that it's
  // left out of an uncorrected field's JSON.
  corrected: Corrected? = none,
}

// Whether a revision is the field's present one, or only corrections have followed it.
//
// For edits, that's all that it takes for a translation of the revision to be up to date, since
// only a schema says which fields are critical. Readers ask more of a critical field.
pub fn Entry.is_present_or_corrected(self, revision: Str) -> Bool {
  revision == @revision or (@corrected is some(corrected) and corrected.has(revision))
}

// For readers, corrections keep none of a critical field's translations.
pub fn Entry.is_outdated_for_readers(self, translation: Translation, is_critical: Bool) -> Bool {
  if is_critical { return translation.made_from != @revision }
  not @is_present_or_corrected(translation.made_from)
}

// An older name for `is_outdated_for_readers`, with a flag that's easy to leave out by mistake.
// It's only kept for the programs that import this package.
pub fn Entry.is_outdated(self, translation: Translation, is_critical: Bool = false) -> Bool {
  @is_outdated_for_readers(translation, is_critical)
}

internal fn Entry.can_replace(self, stored: Translation, made_from: Str) -> Bool {
  if made_from == @revision or not @is_present_or_corrected(stored.made_from) { return true }
  if stored.made_from == @revision { return false }
  @corrected is some(corrected) and corrected.is_as_recent(made_from, stored.made_from)
}

fn Entry.text_at(self, revision: Str) -> read Text? {
  if revision == @revision { @text } else { @earlier.get(revision) }
}

// Why the field can't take this source text under this revision, or none if it can.
internal fn Entry.refusal_of(self, text: Str, revision: Str) -> Refusal? {
  if @text_at(revision) is some(was) {
    return if was == text { none } else { :reused_revision }
  }

  is_translated = @translations.any((_, translation) => translation.made_from == revision)
  if is_translated { :translated_revision } else { none }
}

// Adds the present revision to the corrected ones, before a correction moves on to `next`.
internal fn Entry.extend_corrected(edit self, next: Str) {
  var corrected = @corrected.take() else Corrected()
  corrected.remove(next)
  corrected.add(@revision)
  @corrected = corrected
}

// Moves to another revision, and keeps the present text among the earlier ones.
internal fn Entry.revise(edit self, text: Str, take revision: Revision) {
  _ = @earlier.swap_remove(revision)
  @earlier[@revision] = replace(edit @text, text)
  @revision = revision
}

internal fn Entry.drop_white_space(edit self) {
  @translations.retain(
    (_, translation) => translation.is_blank or not is_white_space(translation.text)
  )
}
