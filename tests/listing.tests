// The product listing that the example tests share.

import multilingual { Field, Language, Reader, Record, Resolved, Schema }

pub fn listing_schema() -> Schema {
  Schema([
    [Field { name: "title" }, Field { name: "subtitle" }],
    [Field { name: "description" }],
    [Field { name: "offer" }],
    [Field { name: "warning", is_critical: true }],
  ])
}

// It has every field but the offer, at revision 2. Each translation is a field, a language and the
// revision that it was made from, and its text is like "title in fr".
pub fn listing(translations: [(Str, Str, Str)], source: Str = "en") -> Record {
  var record = Record(Language(source))
  for field in ["title", "subtitle", "description", "warning"] {
    record.set_source(field, "{field} in {source}", revision: "2")
  }

  for (field, tag, made_from) in translations {
    record.set_translation(field, Language(tag), "{field} in {tag}", made_from)
  }

  record
}

pub fn reader_of(tags: Str) -> Reader { Reader(tags.words().list().map(tag => Language(tag))) }

// All that a reader gets: each value with its language, then what's outdated, and then the work.
pub fn summary(page: Resolved) -> List<Text> {
  page.values.map((name, text) => "{page.languages[name]}: {text}")
    + page.outdated.map(name => "outdated: {name}")
    + page.work.map(item => "to do: {item.field} {item.need} {item.language} {item.revision}")
}
