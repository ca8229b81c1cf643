// Resolves a record with translated fields into one reader's language.

pub module

import ./src/language
import ./src/reader
import ./src/record

pub type Revision = record.Revision

pub type Language = language.Language
pub type InvalidLanguage = language.InvalidLanguage
pub type Fallbacks = reader.Fallbacks
pub type Reader = reader.Reader
pub type Record = record.Record
pub type Entry = record.Entry
pub type Translation = record.Translation
pub type RecordError = record.RecordError
pub type Refusal = record.Refusal
