import multilingual { Field, Policy, RecordError, Schema, resolve }
import ./helpers { french, listing, page_for, reader_of, record_with, summary }

test "each policy has its own order for outdated French, current German and the source" {
  (policy, tags, expected) = each(
    (Policy.skip_outdated, "fr de", "de"),
    (Policy.skip_outdated, "fr", "en"),
    (Policy.prefer_current, "fr de", "de"),
    (Policy.prefer_current, "fr en", "en"),
    (Policy.prefer_current, "fr", "fr"),
    (Policy.allow_outdated, "fr de", "fr"),
    (Policy.allow_outdated, "en fr", "en"),
  )

  record = listing([("description", "fr", "1"), ("description", "de", "2")])
  resolved = page_for(record, tags, policy)
  expect resolved.values["description"] == "description in {expected}"
  expect resolved.outdated.has("description") == (expected == "fr")
}

test "a critical field never uses an outdated translation" {
  record = listing([("warning", "fr", "1"), ("warning", "de", "2")])
  policy = each(Policy.all)
  expect page_for(record, "fr de", policy).values["warning"] == "warning in de"
  expect page_for(record, "fr", policy).values["warning"] == "warning in en"
}

test "new text can't take an earlier revision, whose translations would pass as current" {
  var record = listing([("warning", "fr", "2")])
  record.set_source("warning", "Gets hot", revision: "3")
  expect record.set_source("warning", "Recalled", revision: "2") fails RecordError {
    field: "warning",
    reason: :reused_revision,
  }

  resolved = page_for(record, "fr", each(Policy.all))
  expect resolved.values["warning"] == "Gets hot"
  expect resolved.work.any(item => item.field == "warning" and item.need == :outdated)
}

test "an earlier text can come back with its revision, and its translations with it" {
  var record = listing([("warning", "fr", "2")])
  record.set_source("warning", "Gets hot", revision: "3")
  record.set_source("warning", "warning in en", revision: "2")
  expect page_for(record, "fr", :skip_outdated).values["warning"] == "warning in fr"
}

test "a translation that arrives ahead of its source is only shown if it's stored again after it" {
  var record = listing([("warning", "fr", "3")])
  expect page_for(record, "fr", :allow_outdated).values["warning"] == "warning in en"
  expect record.set_source("warning", "Recalled", revision: "3") fails RecordError {
    field: "warning",
    reason: :translated_revision,
  }

  ahead = record.remove_translation("warning", french) else panic("it was stored")
  record.set_source("warning", "Recalled", revision: "3")
  record.set_translation("warning", french, ahead.text, ahead.made_from)
  expect page_for(record, "fr", :skip_outdated).values["warning"] == "warning in fr"
}

test "a late translation of an earlier revision isn't shown as the warning" {
  var record = listing([("warning", "fr", "2")])
  policy = each(Policy.all)
  expect record.set_translation("warning", french, "Ancien", made_from: "1") fails RecordError {
    field: "warning",
    reason: :outdated_translation,
  }

  expect page_for(record, "fr", policy).values["warning"] == "warning in fr"

  _ = record.remove_translation("warning", french)
  record.set_translation("warning", french, "Ancien", made_from: "1")
  expect page_for(record, "fr", policy).values["warning"] == "warning in en"
}

test "a blank doesn't hide a warning that has changed since" {
  var record = listing([])
  record.set_blank("warning", french, made_from: "2")
  policy = each(Policy.all)
  expect page_for(record, "fr", policy).values["warning"] == ""
  record.set_source("warning", "Recalled", revision: "3")
  expect page_for(record, "fr", policy).values["warning"] == "Recalled"
}

test "an outdated blank stops the fallback only where the policy allows" {
  var record = listing([])
  record.set_blank("description", french, made_from: "1")
  expect page_for(record, "fr", :allow_outdated).values["description"] == ""
  expect page_for(record, "fr", :skip_outdated).values["description"] == "description in en"
}

test "an outdated critical field takes its group along, but doesn't make the others critical" {
  schema = Schema([
    [Field { name: "title" }, Field { name: "subtitle" }],
    [Field { name: "description" }, Field { name: "warning", is_critical: true }],
  ])

  record = listing([
    ("description", "fr", "2"),
    ("warning", "fr", "1"),
    ("description", "de", "1"),
    ("warning", "de", "2"),
  ])

  resolved = resolve(record, schema, reader_of("fr de"), :allow_outdated)
  expect resolved.values["description"] == "description in de"
  expect resolved.values["warning"] == "warning in de"
  expect resolved.outdated.keys() == ["description"]
}

test "only the lenient policies show a draft's translation" {
  var record = record_with("offer", "Free delivery")
  record.set_translation("offer", french, "Moitié prix", made_from: "2")
  expect summary(page_for(record, "fr")) == ["en: Free delivery", "to do: offer outdated fr 1"]
  expect summary(page_for(record, "fr", each(Policy.prefer_current, Policy.allow_outdated)))
    == ["fr: Moitié prix", "outdated: offer", "to do: offer outdated fr 1"]
}
