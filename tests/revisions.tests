// Edits that arrive out of order, such as a source after its translation.

import multilingual { Field, Language, Policy, Record, RecordError, Resolved, Schema, resolve }
import ./listing { reader_of }

const french = Language("fr")

fn page_for(record: Record, tags: Str, policy: Policy = :skip_outdated) -> Resolved {
  schema = Schema([[Field { name: "warning", is_critical: true }], [Field { name: "offer" }]])
  resolve(record, schema, reader_of(tags), policy)
}

fn shown(page: Resolved, field: Str) -> Text { "{page.languages[field]}: {page.values[field]}" }

test "new text can't take a revision that only a translation has named" {
  var record = Record(Language("en"))
  record.set_source("warning", "Gets hot.", revision: "2")
  record.set_translation("warning", french, "Sans danger.", made_from: "1")
  expect record.set_source("warning", "Do not immerse.", revision: "1") fails RecordError {
    field: "warning",
    ..,
  }

  expect shown(page_for(record, "fr"), "warning") == "en: Gets hot."

  record.set_source("warning", "Do not immerse.", revision: "3")
  expect page_for(record, "fr").work
      .map(item => { "{item.field} {item.need} {item.language} {item.revision}" })
    == ["warning outdated fr 3"]
}
