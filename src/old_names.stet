// Names that don't say whether they mean "up to date" for edits or for readers. They're only kept
// for the programs that import this package, whose claims may use them.

part of record

pub spec fn Record.counts(self, name: Str, revision: Str) -> Bool {
  @is_present_or_corrected(name, revision)
}

pub spec fn Record.is_current(self, name: Str, language: Language) -> Bool {
  @is_up_to_date_for_edits(name, language)
}
