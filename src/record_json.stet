// How a record is written as JSON, and read from it.

part of record

pub Record is StandIn {
  fn stand_in(self) -> SavedRecord { SavedRecord { language: @language, fields: @fields } }

  fn from_stand_in(take saved: SavedRecord) -> Record? {
    SavedRecord { language, fields: saved_fields } = take saved
    var fields = saved_fields
    for _, edit entry in fields { entry.drop_white_space() }
    Record { language, fields }
  }
}

// A record as JSON may have it. It repeats two of Record's claims, since this is the type that JSON
// is tested against as it's read. So they refuse JSON that breaks them, in these words, and
// `from_stand_in` can rely on them. The claim about white space isn't repeated, because such a
// translation is left out and not refused.
pub type SavedRecord { language: Language, fields: Map<Text, Entry> }
  claim every _, entry in @fields { not entry.translations.has(@language) },
    "can't have a translation into the language of its source"
  claim every _, entry in @fields { not entry.earlier.has(entry.revision) },
    "can't have a field's present revision among its earlier ones"

pub SavedRecord is Json
