// Why an edit of a record is refused.

pub type Refusal =
  | empty_revision
  | reused_revision
  | empty_text
  | no_source
  | source_language
  | translated_revision
  | outdated_translation

pub data RecordError { field: Text, reason: Refusal }

pub RecordError is Shown {
  fn text(self) -> Text { "the field \"{@field}\" {explain(@reason)}" }
}

table explain(reason: Refusal) -> Text {
  :empty_revision       => "was given an empty revision"
  :reused_revision      => "needs a new revision for its new source text"
  :empty_text           => "was given an empty translation: leave it out, or use set_blank"
  :no_source            => "has no source text to translate"
  :source_language      => "can't be translated into the language of its source"
  :translated_revision  => "has translations of an unknown text with that revision: "
    + "use another revision, or remove those translations first"
  :outdated_translation => "has a current translation in that language, which an outdated one can't replace"
}
