// What the tests share. Each other file has the tests of one subject, which its first line names.

import json
import multilingual {
  Fallbacks, Field, Language, Policy, Reader, Record, Resolved, Schema, resolve,
}

// Languages and readers. A list of tags is written with spaces, as in "fr-CA de".

pub const french = Language("fr")
pub const german = Language("de")
pub const usual_published = "en-US fr-FR de-DE es-ES es-MX pt-BR zh-Hans zh-Hant"

pub fn languages(tags: Str) -> List<Language> { tags.words().list().map(tag => Language(tag)) }

// Each rule is a tag and the tags that it falls back to.
pub fn fallbacks_of(rules: [(Str, Str)]) -> Fallbacks {
  Map.of(rules, ((tag, listed)) => (Language(tag), languages(listed)))
}

pub fn reader_of(tags: Str, rules: [(Str, Str)] = []) -> Reader {
  Reader(languages(tags), fallbacks_of(rules))
}

pub fn matched(header: Str, rules: [(Str, Str)] = [], published: Str = usual_published) -> Reader {
  Reader.match_header(header, languages(published), fallbacks_of(rules))
}

pub fn chain_of(reader: Reader) -> Text { reader.chain.map(language => language.tag).join(" ") }

// Records.

pub const listing_schema = Schema([
  [Field { name: "title" }, Field { name: "subtitle" }],
  [Field { name: "description" }],
  [Field { name: "offer" }],
  [Field { name: "warning", is_critical: true }],
])

// A listing with every field but the offer, at revision 2. Each translation is a field, a language
// and the revision that it was made from, and its text is like "title in fr".
pub fn listing(translations: [(Str, Str, Str)], source: Str = "en") -> Record {
  var record = Record(Language(source))
  for field in ["title", "subtitle", "description", "warning"] {
    record.set_source(field, "{field} in {source}", revision: "2")
  }

  for (field, tag, made_from) in translations {
    record.set_translation(field, Language(tag), "{field} in {tag}", made_from)
  }

  record
}

// An English record with one field, at revision 1.
pub fn record_with(field: Str, text: Str) -> Record {
  var record = Record(Language("en"))
  record.set_source(field, text, revision: "1")
  record
}

pub fn translated_title() -> Record {
  var record = record_with("title", "Kettle")
  record.set_translation("title", french, "Bouilloire", made_from: "1")
  record
}

pub fn translated_warning() -> Record {
  var record = record_with("warning", "Max 2 l")
  record.set_translation("warning", french, "2 l maximum", made_from: "1")
  record
}

// Its source is in en-US, and its two forms of Spanish each have some of its fields.
pub fn regional_listing() -> Record {
  var record = Record(Language("en-US"))
  record.set_source("title", "Kettle", revision: "1")
  record.set_source("subtitle", "Fast", revision: "1")
  record.set_source("offer", "Free", revision: "1")
  record.set_source("warning", "Do not immerse.", revision: "2")
  record.set_blank("offer", Language("es-ES"), made_from: "1")
  translations = [
    ("title", "es-ES", "Hervidor"),
    ("title", "es-MX", "Tetera"),
    ("title", "pl", "Czajnik"),
    ("subtitle", "es-MX", "Rápida"),
    ("subtitle", "pl", "Szybki"),
    ("offer", "es-MX", "Gratis"),
    ("warning", "es-ES", "Se calienta."),
  ]

  for (field, tag, text) in translations {
    record.set_translation(field, Language(tag), text, made_from: "1")
  }

  record
}

// The JSON of a warning that's "Hot" at revision 2, with these members in its `translations`.
pub fn warning_json(translations: Str) -> Text {
  `{"language":"en","fields":{"warning":{"text":"Hot","revision":"2","translations":{`
    + translations
    + "}}}}"
}

pub fn read_back(record: Record) -> Record { json.decode_strict<Record>(json.encode(record)) }

// Pages, which are what `resolve` returns.

pub fn page_for(record: Record, tags: Str, policy: Policy = :skip_outdated) -> Resolved {
  resolve(record, listing_schema, reader_of(tags), policy)
}

pub fn shown(page: Resolved) -> List<Text> {
  page.values.map((name, text) => "{page.languages[name]}: {text}")
}

pub fn to_do(page: Resolved) -> List<Text> {
  page.work.map(item => "{item.field} {item.need} {item.language} {item.revision}")
}

// All that a reader gets: each value with its language, then what's outdated, and then the work.
pub fn summary(page: Resolved) -> List<Text> {
  shown(page)
    + page.outdated.map(name => "outdated: {name}")
    + to_do(page).map(item => "to do: {item}")
}
