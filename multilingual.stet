// Resolves a record with translated fields into one reader's language.

pub module

import ./src/language

pub type Language = language.Language
pub type InvalidLanguage = language.InvalidLanguage
