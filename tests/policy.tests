// When each policy shows an outdated translation, and that none does for a critical field.

import multilingual { Field, Policy, Schema, resolve }
import ./helpers { french, listing, page_for, reader_of, record_with, summary }

test "each policy has its own order for outdated French, current German and the source" {
  (policy, tags, expected) = each(
    (Policy.skip_outdated, "fr de", "de"),
    (Policy.skip_outdated, "fr", "en"),
    (Policy.prefer_current, "fr de", "de"),
    (Policy.prefer_current, "fr en", "en"),
    (Policy.prefer_current, "fr", "fr"),
    (Policy.allow_outdated, "fr de", "fr"),
    (Policy.allow_outdated, "en fr", "en"),
  )

  record = listing([("description", "fr", "1"), ("description", "de", "2")])
  resolved = page_for(record, tags, policy)
  expect resolved.values["description"] == "description in {expected}"
  expect resolved.outdated.has("description") == (expected == "fr")
}

test "a critical field never uses an outdated translation" {
  record = listing([("warning", "fr", "1"), ("warning", "de", "2")])
  policy = each(Policy.all)
  expect page_for(record, "fr de", policy).values["warning"] == "warning in de"
  expect page_for(record, "fr", policy).values["warning"] == "warning in en"
}

test "a blank doesn't hide a warning that has changed since" {
  var record = listing([])
  record.set_blank("warning", french, made_from: "2")
  policy = each(Policy.all)
  expect page_for(record, "fr", policy).values["warning"] == ""
  record.set_source("warning", "Recalled", revision: "3")
  expect page_for(record, "fr", policy).values["warning"] == "Recalled"
}

test "an outdated blank stops the fallback only where the policy allows" {
  var record = listing([])
  record.set_blank("description", french, made_from: "1")
  expect page_for(record, "fr", :allow_outdated).values["description"] == ""
  expect page_for(record, "fr", :skip_outdated).values["description"] == "description in en"
}

test "an outdated critical field takes its group along, but doesn't make the others critical" {
  schema = Schema([
    [Field { name: "title" }, Field { name: "subtitle" }],
    [Field { name: "description" }, Field { name: "warning", is_critical: true }],
  ])

  record = listing([
    ("description", "fr", "2"),
    ("warning", "fr", "1"),
    ("description", "de", "1"),
    ("warning", "de", "2"),
  ])

  resolved = resolve(record, schema, reader_of("fr de"), :allow_outdated)
  expect resolved.values["description"] == "description in de"
  expect resolved.values["warning"] == "warning in de"
  expect resolved.outdated.keys() == ["description"]
}

test "only the lenient policies show a draft's translation" {
  var record = record_with("offer", "Free delivery")
  record.set_translation("offer", french, "Moitié prix", made_from: "2")
  expect summary(page_for(record, "fr")) == ["en: Free delivery", "to do: offer outdated fr 1"]
  expect summary(page_for(record, "fr", each(Policy.prefer_current, Policy.allow_outdated)))
    == ["fr: Moitié prix", "outdated: offer", "to do: offer outdated fr 1"]
}
