// The harms that must never come to a reader, for any record, schema, reader and policy. This file
// is only here for its proofs, and the package's users can't import it. Its three sections are
// about results, edits and chains.

import ./multilingual { Fallbacks, Field, Language, Policy, Reader, Record, Schema, resolve }
import ./src/chain { follows_own_chain }
import ./src/fallbacks { own_chain }
import ./src/header { Header }
import ./src/order { is_ahead }
import ./src/rules

// 1. Results: what `resolve` gives a reader.

pub fn linked_fields_share_a_language(
  record: Record,
  schema: Schema,
  reader: Reader,
  policy: Policy,
) -> ProofOnly<Bool> {
  claim if succeeds { result }

  languages = resolve(record, schema, reader, policy).languages
  proof_only(
    every group in schema.groups {
      every a in group {
        every b in group {
          if languages.has(a.name) and languages.has(b.name) {
            languages[a.name] == languages[b.name]
          }
        }
      }
    }
  )
}

// Under every policy, a critical field shows its source text, or a translation of its present
// revision.
pub fn critical_fields_show_their_present_revision(
  record: Record,
  schema: Schema,
  reader: Reader,
  policy: Policy,
) -> ProofOnly<Bool> {
  claim if succeeds { result }

  resolved = resolve(record, schema, reader, policy)
  proof_only(
    every group in schema.groups {
      every field in group {
        if field.is_critical and record.fields.get(field.name) is some(entry) {
          shown = resolved.values[field.name]
          if entry.translations.get(resolved.languages[field.name]) is some(translation) {
            shown == translation.text and translation.made_from == entry.revision
          } else {
            shown == entry.text
          }
        }
      }
    }
  )
}

// Under the default policy, every field shows its source text, or a translation of its present
// revision or of one that only corrections have followed.
pub fn default_policy_shows_nothing_outdated(
  record: Record,
  schema: Schema,
  reader: Reader,
) -> ProofOnly<Bool> {
  claim if succeeds { result }

  resolved = resolve(record, schema, reader, :skip_outdated)
  proof_only(
    every group in schema.groups {
      every field in group {
        if record.fields.get(field.name) is some(entry) {
          shown = resolved.values[field.name]
          if entry.translations.get(resolved.languages[field.name]) is some(translation) {
            shown == translation.text
              and record.is_present_or_corrected(field.name, translation.made_from)
          } else {
            shown == entry.text
          }
        }
      }
    }
  )
}

// If a group is up to date in the reader's first language, nothing from another language shows
// through, even where it's blank.
pub fn blanks_stay_blank(
  record: Record,
  schema: Schema,
  reader: Reader,
  policy: Policy,
) -> ProofOnly<Bool> {
  claim if succeeds { result }

  page = resolve(record, schema, reader, policy)
  prove every group in schema.groups {
    if reader.chain.first() is some(first)
        and every field in group { rules.is_up_to_date_for_readers(record, field, first) } {
      rules.is_usable(record, group, first, false) and rules.is_usable(record, group, first, true)
    }
  }

  proof_only(
    every group in schema.groups {
      if reader.chain.first() is some(first)
          and every field in group { rules.is_up_to_date_for_readers(record, field, first) } {
        every field in group {
          if record.fields[field.name].translations[first].is_blank {
            page.values[field.name].is_empty()
          }
        }
      }
    }
  )
}

// The README's way to list a backlog: whatever isn't up to date in a language is listed under that
// language's own tag, whatever the source language is.
pub fn backlog_is_whole(
  record: Record,
  schema: Schema,
  language: Language,
  policy: Policy,
) -> ProofOnly<Bool> {
  claim if succeeds { result }

  var fallbacks = Fallbacks()
  fallbacks[language] = []
  reader = Reader([language], fallbacks)
  prove reader.chain[0] == language
  page = resolve(record, schema, reader, policy)
  prove every group in schema.groups {
    every field in group {
      if record.fields.has(field.name) and language != record.language {
        shown = page.languages[field.name]
        rules.lists_work(page.work, record, field, reader, shown)
          and (rules.is_up_to_date_for_readers(record, field, language)
            or rules.is_owed(record, field, reader, shown, language))
      }
    }
  }

  proof_only(
    every group in schema.groups {
      every field in group {
        if record.fields.has(field.name) and language != record.language {
          rules.is_up_to_date_for_readers(record, field, language)
            or any item in page.work { item.field == field.name and item.language == language }
        }
      }
    }
  )
}

// 2. Edits: what they can and can't do to a record, and to what its readers are shown.

pub type Edit =
  | source(field: Text, text: Text, revision: Text)
  | correction(field: Text, text: Text, revision: Text)
  | translation(field: Text, language: Language, text: Text, made_from: Text)
  | blank(field: Text, language: Language, made_from: Text)
  | removal(field: Text, language: Language)

fn apply(edit record: Record, change: Edit) {
  match change {
    :source(field, text, revision) => record.set_source(field, text, revision)
    :correction(field, text, revision) => record.correct_source(field, text, revision)
    :translation(field, language, text, made_from) =>
      record.set_translation(field, language, text, made_from)
    :blank(field, language, made_from) => record.set_blank(field, language, made_from)
    :removal(field, language) => _ = record.remove_translation(field, language)
  }
}

// Whether any of the edits is a correction of this field.
spec fn corrects(edits: [Edit], name: Text) -> Bool {
  any change in edits { change is :correction(field, _, _) and field == name }
}

// Whether any of the edits tries to give this field this revision.
spec fn gives(edits: [Edit], name: Text, wanted: Text) -> Bool {
  any change in edits {
    match change {
      :source(field, _, revision) | :correction(field, _, revision) =>
        field == name and revision == wanted
      else => false
    }
  }
}

// A translator works from the record as it's `seen`. If a critical field's text is different after
// any edits, then nothing that they made from it is shown, whenever it was stored. Under the
// default policy, that goes for any other field too, unless one of the edits corrects it.
pub fn changed_text_retires_its_translations(
  seen: Record,
  edits: [Edit],
  schema: Schema,
  reader: Reader,
  policy: Policy,
) -> ProofOnly<Bool> {
  claim if succeeds { result }

  var record = copy seen
  for at, change in edits {
    invariant every name, was in seen.fields { record.text_at(name, was.revision) == was.text }
    invariant every name, was in seen.fields {
      if record.is_corrected(name) and not corrects(edits[..at], name) {
        record.fields[name].revision == was.revision
      }
    }

    apply(edit record, change) catch _ {}  // The caller may carry on after a refusal.
  }

  languages = resolve(record, schema, reader, policy).languages
  proof_only(
    every group in schema.groups {
      every field in group {
        if (field.is_critical or (policy == :skip_outdated and not corrects(edits, field.name)))
            and seen.fields.get(field.name) is some(was)
            and record.fields[field.name].text != was.text {
          record.translation(field.name, languages[field.name])?.made_from != was.revision
        }
      }
    }
  )
}

// Under the default policy, once `set_source` gives a field another revision, no later edit or
// correction lets an older translation be shown, unless it gives the field that translation's own
// revision again. This matters for the fields that aren't critical. It holds for critical ones too,
// under every policy, but `critical_fields_show_their_present_revision` says more of those.
pub fn rewording_outlasts_corrections(
  before: Record,
  name: Text,
  text: Text,
  revision: Text,
  later: [Edit],
  schema: Schema,
  reader: Reader,
  policy: Policy,
) -> ProofOnly<Bool> {
  claim if succeeds and before.fields.get(name)?.revision != revision { result }

  var record = copy before
  record.set_source(name, text, revision)
  for at, change in later {
    invariant record.text_at(name, revision) == text
    invariant if before.fields.get(name)?.revision != revision {
      every other: Text {
        if record.is_present_or_corrected(name, other) {
          other == revision or gives(later[..at], name, other)
        }
      }
    }

    apply(edit record, change) catch _ {}
  }

  languages = resolve(record, schema, reader, policy).languages
  proof_only(
    every group in schema.groups {
      every field in group {
        if field.name == name
            and (field.is_critical or policy == :skip_outdated)
            and record.translation(name, languages[name]) is some(shown) {
          shown.made_from == revision or gives(later, name, shown.made_from)
        }
      }
    }
  )
}

// A translator works from the record as it's `seen`. After any edits, if what they made is stored
// and still up to date, it's only replaced by a translation of the same revision, or of one that
// the field has been given since.
pub fn older_text_replaces_nothing(
  seen: Record,
  edits: [Edit],
  late: Edit,
  name: Text,
  language: Language,
) -> ProofOnly<Bool> {
  claim result

  revision = seen.fields.get(name)?.revision else return proof_only(true)
  var record = copy seen
  for at, change in edits {
    invariant every other: Text {
      if record.is_as_recent(name, other, revision) {
        other == revision or gives(edits[..at], name, other)
      }
    }

    apply(edit record, change) catch _ {}
  }

  before = copy record
  apply(edit record, late) catch _ {}
  proof_only(
    if before.is_up_to_date_for_edits(name, language)
        and before.translation(name, language)?.made_from == revision
        and record.translation(name, language) is some(stored) {
      stored.made_from == revision or gives(edits, name, stored.made_from)
    }
  )
}

// A correction under a new revision moves no reader to another language, for any field, and changes
// nothing about what's reported as outdated. If the field is critical, that goes for the other
// groups.
pub fn correction_keeps_every_language(
  before: Record,
  name: Text,
  text: Text,
  revision: Text,
  schema: Schema,
  reader: Reader,
  policy: Policy,
) -> ProofOnly<Bool> {
  claim if succeeds { result }

  if before.fields.get(name) is some(entry) and entry.earlier.has(revision) {
    return proof_only(true)
  }

  var record = copy before
  record.correct_source(name, text, revision)
  critical = Field { name, is_critical: true }
  prove every field: Field { field == critical or lacks_the_same(before, record, field) }

  was = resolve(before, schema, reader, policy)
  page = resolve(record, schema, reader, policy)
  prove every group in schema.groups {
    every language: Language {
      if not group.has(critical) and rules.is_best(record, group, reader.chain, policy, language) {
        rules.is_best(before, group, reader.chain, policy, language)
      }
    }
  } by {
    same_best(before, record, group, reader.chain, policy)
  }

  prove every field: Text { page.languages.has(field) == was.languages.has(field) }
  prove every group in schema.groups {
    every field in group {
      group.has(critical) or page.languages.get(field.name) == was.languages.get(field.name)
    }
  }

  proof_only(
    every group in schema.groups {
      group.has(critical) or every field in group {
        page.languages.get(field.name) == was.languages.get(field.name)
          and page.outdated.has(field.name) == was.outdated.has(field.name)
      }
    }
  )
}

spec fn lacks_the_same(a: Record, b: Record, field: Field) -> Bool {
  every language: Language {
    rules.is_outdated_for_readers(a, field, language)
        == rules.is_outdated_for_readers(b, field, language)
      and rules.is_missing(a, field.name, language) == rules.is_missing(b, field.name, language)
  }
}

// The best language depends only on which translations are missing or outdated.
proof fn same_best(a: Record, b: Record, group: [Field], chain: [Language], policy: Policy) {
  require a.language == b.language
  require every field in group { lacks_the_same(a, b, field) }

  claim every language: Language {
    rules.is_best(a, group, chain, policy, language)
      == rules.is_best(b, group, chain, policy, language)
  }

  prove every language: Language {
    rules.is_usable(a, group, language, false) == rules.is_usable(b, group, language, false)
  }
}

// 3. Chains: which languages a reader tries, and in what order.

// Whatever tag a reader sends, its parents can only add so many languages to their chain.
pub fn ancestors_are_few(tag: Str) -> Int {
  claim if succeeds { result <= 255 }

  var language = Language(tag), count = 0
  while language.parent() is some(parent) {
    language = parent
    count += 1
  }

  count
}

// If a group is up to date in a language that the reader asked for, then whatever the fallbacks,
// it's shown in a language of their chain, and never in one that they put after that one.
pub fn readers_order_is_kept(
  record: Record,
  schema: Schema,
  preferences: [Language],
  fallbacks: Fallbacks,
  policy: Policy,
) -> ProofOnly<Bool> {
  claim if succeeds { result }

  reader = Reader(preferences, fallbacks)
  languages = resolve(record, schema, reader, policy).languages
  prove every group in schema.groups {
    every at, wanted in preferences {
      every shown: Language {
        if rules.is_usable(record, group, wanted, false)
            and rules.is_best(record, group, reader.chain, policy, shown) {
          reader.chain.has(shown) and (preferences[..=at].has(shown) or not preferences.has(shown))
        }
      }
    }
  } by {
    prove rules.is_usable(record, group, wanted, true)
    prove shown == wanted or is_ahead(reader.chain, shown, wanted)
  }

  prove every group in schema.groups {
    every wanted in preferences {
      rules.is_usable(record, group, wanted, false) or any field in group {
        record.fields.has(field.name)
          and wanted != record.language
          and not rules.is_up_to_date_for_readers(record, field, wanted)
      }
    }
  }

  proof_only(
    every group in schema.groups {
      every at, wanted in preferences {
        if every field in group {
          if record.fields.has(field.name) and wanted != record.language {
            rules.is_up_to_date_for_readers(record, field, wanted)
          }
        } {
          every field in group {
            if languages.get(field.name) is some(shown) {
              reader.chain.has(shown)
                and (preferences[..=at].has(shown) or not preferences.has(shown))
            }
          }
        }
      }
    }
  )
}

// A fallback only goes ahead of a language that the reader asked for if an earlier preference,
// asked for alone, would have it ahead of that language, or without that language.
pub proof fn no_fallback_jumps_ahead(
  preferences: [Language],
  fallbacks: Fallbacks,
  fallback: Language,
  wanted: Language,
) {
  require preferences.has(wanted) and not preferences.has(fallback)
  require is_ahead(Reader(preferences, fallbacks).chain, fallback, wanted)

  // This only supposes that memory doesn't run out, since making a reader never panics or hangs.
  require every each in preferences { Reader([each], fallbacks) returns _ }

  claim any earlier in preferences {
    alone = Reader([earlier], fallbacks).chain
    is_ahead(preferences, earlier, wanted)
      and alone.has(fallback)
      and not is_ahead(alone, wanted, fallback)
  }

  chain = Reader(preferences, fallbacks).chain
  if preferences.first_where(each => follows_own_chain(chain, fallback, own_chain(each, fallbacks)))
      is some(owner) {
    own = own_chain(owner, fallbacks)
    prove is_ahead(own, owner, fallback)
    prove is_ahead(chain, owner, wanted)
    prove is_ahead(preferences, owner, wanted)
    prove not is_ahead(own, wanted, fallback)
    alone = Reader([owner], fallbacks).chain
    prove alone.has(fallback)
    prove not is_ahead(alone, wanted, fallback)
  }
}

// Whatever a matched reader is shown is the source text, or is in a published language that they
// didn't refuse. Their work is only in such languages too.
pub fn unpublished_and_refused_stay_unseen(
  record: Record,
  schema: Schema,
  accept_language: Str,
  published: [Language],
  fallbacks: Fallbacks,
  policy: Policy,
) -> ProofOnly<Bool> {
  claim if succeeds { result }

  header = Header(accept_language)
  reader = Reader.match_header(accept_language, published, fallbacks)
  page = resolve(record, schema, reader, policy)
  prove every name, _ in page.languages { record.fields.has(name) }
  prove every _, shown in page.languages { shown == record.language or reader.chain.has(shown) }
  prove every language in reader.chain { header.weights.get(language) != 0 }
  proof_only(
    (every name, shown in page.languages {
      (shown == record.language and page.values[name] == record.fields[name].text)
        or (published.has(shown) and not header.refuses(shown) and header.weights.get(shown) != 0)
    })
      and every item in page.work {
        published.has(item.language) and not header.refuses(item.language)
      }
  )
}
