// Resolves a record with translated fields into one reader's language.

pub module

import ./src/language
import ./src/reader

pub type Language = language.Language
pub type InvalidLanguage = language.InvalidLanguage
pub type Fallbacks = reader.Fallbacks
pub type Reader = reader.Reader
