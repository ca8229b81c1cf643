import multilingual { Language, Policy, Reader, Record, Work, resolve }
import ./listing { listing, listing_schema, reader_of, summary }

fn work_for(record: Record, tags: Str, policy: Policy = :skip_outdated) -> List<Text> {
  work = resolve(record, listing_schema(), reader_of(tags), policy).work
  work.map(item => "{item.language} {item.field} {item.need}")
}

fn translated_into(tag: Str) -> Record {
  listing(["title", "subtitle", "description", "warning"].map(field => (field, tag, "2")))
}

test "work is what the reader's better languages lack, with critical fields first" {
  record = listing([("title", "fr", "2"), ("description", "fr", "1"), ("description", "de", "2")])
  expect work_for(record, "fr de") == [
    "fr warning missing",
    "de warning missing",
    "fr subtitle missing",
    "de title missing",
    "de subtitle missing",
    "fr description outdated",
  ]
}

test "work says which revision to translate" {
  var record = translated_into("fr")
  record.set_source("warning", "Recalled", revision: "3")
  expect resolve(record, listing_schema(), reader_of("fr")).work == [
    Work {
      field: "warning",
      language: Language("fr"),
      need: :outdated,
      revision: "3",
      is_critical: true,
    },
  ]
}

test "a reader who got their first language leaves no work, even if it's blank" {
  var record = translated_into("fr")
  record.set_blank("description", Language("fr"), made_from: "2")
  record.set_translation("description", Language("de"), "Alt", made_from: "1")
  expect work_for(record, each("fr de", "en de", "")).is_empty()
}

test "an outdated translation is work whether or not it's shown" {
  var record = translated_into("fr")
  record.set_source("description", "Longer", revision: "3")
  expect work_for(record, "fr", each(Policy.all)) == ["fr description outdated"]
}

test "a regional form needs no translations of its own" {
  expect work_for(translated_into("fr"), each("fr-CA", "en-US")).is_empty()
  expect work_for(listing([]), "fr-CA") == work_for(listing([]), "fr")
  expect work_for(listing([], source: "en-US"), "en-GB").is_empty()
}

test "a regional form is work once it's begun, or if its parent wasn't tried" {
  var record = translated_into("fr")
  record.set_translation("title", Language("fr-CA"), "Canard", made_from: "2")
  record.set_translation("description", Language("fr-CA"), "Vieux", made_from: "1")
  expect work_for(record, "fr-CA") == ["fr-CA subtitle missing", "fr-CA description outdated"]
  expect work_for(record, "de-CH fr de").has("de-CH warning missing")
}

test "a regional language's own backlog takes a reader who has no fallback from it" {
  brazilian = Language("pt-BR")
  record = listing([("title", "pt-BR", "2"), ("subtitle", "pt-BR", "2")])
  expect work_for(record, "pt-BR") == ["pt warning missing", "pt description missing"]

  reader = Reader([brazilian], Map.of_pairs([(brazilian, [])]))
  expect resolve(record, listing_schema(), reader).work.map(item => "{item.language} {item.field}")
    == ["pt-BR warning", "pt-BR description"]
}

test "a language has a backlog even if the source is in a regional form of it" {
  (source, published) = each(("pt-BR", Language("pt")), ("zh-TW", Language("zh")))
  reader = Reader([published], Map.of_pairs([(published, [])]))
  expect resolve(listing([], source), listing_schema(), reader).work.map(item => item.field)
    == ["warning", "title", "subtitle", "description"]
}

test "an empty source text still needs its translations" {
  var record = Record(Language("en"))
  record.set_source("title", "", revision: "1")
  expect summary(resolve(record, listing_schema(), reader_of("fr")))
    == ["en: ", "to do: title missing fr 1"]
}
