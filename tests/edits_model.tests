// Makes generated edits to a record and to a plain model of one, and compares them after each. The
// model is just the list of the edits that it accepted.

import json
import multilingual {
  Field, Language, Reader, Record, RecordError, Refusal, Resolved, Schema, resolve,
}

// There are few of each, so that edits often meet. The source is in en.
type Name = title | warning
type Tongue = fr | de | en

table Words | spelling: Str {
  a         | "A"
  b         | "B"
  space     | " "
  empty     | ""
}

table Stamp | spelling: Str {
  first     | "1"
  second    | "2"
  third     | "3"
  empty     | ""
}

type Edit =
  | source(Name, Words, Stamp)
  | correct(Name, Words, Stamp)
  | translate(Name, Tongue, Words, Stamp)
  | blank(Name, Tongue, Stamp)
  | remove(Name, Tongue)

type Model { accepted: List<Edit> = [] }

fn Model.source(self, name: Name) -> (Words, Stamp)? {
  for change in reverse @accepted {
    match change {
      :source(n, words, stamp) | :correct(n, words, stamp) if n == name => return (words, stamp)
      else => {}
    }
  }

  none
}

fn Model.has_had(self, name: Name, words: Words, stamp: Stamp) -> Bool {
  @accepted.has(:source(name, words, stamp)) or @accepted.has(:correct(name, words, stamp))
}

// The revision of the last ordinary edit that changed it, and that of each correction since.
fn Model.counting(self, name: Name) -> List<Stamp> {
  var stamps = List<Stamp>()
  for change in @accepted {
    match change {
      :source(n, _, stamp) if n == name and stamps.last() != stamp => stamps = [stamp]
      :correct(n, _, stamp) if n == name => stamps.push(stamp)
      else => {}
    }
  }

  stamps
}

fn Model.translation(self, name: Name, tongue: Tongue) -> (Words, Stamp)? {
  for change in reverse @accepted {
    match change {
      :translate(n, t, words, stamp) if (n, t) == (name, tongue) => return (words, stamp)
      :blank(n, t, stamp) if (n, t) == (name, tongue) => return (:empty, stamp)
      :remove(n, t) if (n, t) == (name, tongue) => return none
      else => {}
    }
  }

  none
}

fn Model.refusal(self, change: Edit) -> Refusal? {
  match change {
    :source(_, _, :empty) | :correct(_, _, :empty) => :empty_revision
    :source(name, words, stamp) | :correct(name, words, stamp) => {
      is_reused = Words.all.any(was => was != words and @has_had(name, was, stamp))
      if is_reused { return :reused_revision }
      is_translated = Tongue.all.any(tongue => @translation(name, tongue)?.1 == stamp)
      if is_translated and not @has_had(name, words, stamp) { return :translated_revision }
      if change is :correct(_, _, _) and @source(name) is none { :no_source } else { none }
    }
    :translate(_, _, :empty | :space, _) => :empty_text
    :translate(_, _, _, :empty) | :blank(_, _, :empty) => :empty_revision
    :translate(_, :en, _, _) | :blank(_, :en, _) => :source_language
    :translate(name, tongue, _, stamp) | :blank(name, tongue, stamp) => {
      if @source(name) is none { return :no_source }
      (_, stored) = @translation(name, tongue) else return none
      counting = @counting(name)
      last_had = try counting.find_last_where(each => each == stored)
      if counting[last_had..].has(stamp) { none } else { :outdated_translation }
    }
    :remove(_, _) => none
  }
}

// In the order that they were first given source text.
fn Model.names(self) -> List<Name> {
  var names = List<Name>()
  for change in @accepted {
    if change is :source(name, _, _) { _ = names.push_unique(name) }
  }

  names
}

// The text and the language that a reader of fr and then de should get, if only translations of
// these revisions may be shown.
fn Model.shown(self, name: Name, usable: [Stamp]) -> (Text, Text)? {
  (source, _) = try @source(name)
  for tongue in [Tongue.fr, :de] {
    (words, made_from) = @translation(name, tongue) else continue
    if usable.has(made_from) { return (words.spelling, tongue.name) }
  }

  (source.spelling, "en")
}

fn spelled(stored: (Words, Stamp)?) -> (Text, Text)? {
  (words, stamp) = try stored
  (words.spelling, stamp.spelling)
}

fn Model.expect_same(self, record: Record) {
  expect record.language == Language("en")
  expect record.fields.keys() == @names().map(name => "{name}")
  for name in @names() {
    entry = record.fields[name.name]
    expect spelled(@source(name)) == (copy entry.text, copy entry.revision)
    for tongue in Tongue.all {
      stored = record.translation(name.name, Language(tongue.name))
      expect spelled(@translation(name, tongue))
        == stored.map(found => (copy found.text, copy found.made_from))
    }
  }

  lenient = resolve(record, critical_warning, reader, :allow_outdated)
  usual = resolve(record, nothing_critical, reader)
  for name in @names() {
    counting = @counting(name)
    usable = if name == :warning { counting.last_items(1) } else { Stamp.all[..] }
    expect @shown(name, usable) == shown_in(lenient, name)
    expect @shown(name, counting) == shown_in(usual, name)
  }
}

const reader = Reader([Language("fr"), Language("de")])
const nothing_critical = Schema([[Field { name: "title" }], [Field { name: "warning" }]])

const critical_warning =
  Schema([[Field { name: "title" }], [Field { name: "warning", is_critical: true }]])

fn shown_in(page: Resolved, name: Name) -> (Text, Text) {
  (page.values[name.name], page.languages[name.name].tag)
}

fn apply(edit record: Record, change: Edit) {
  match change {
    :source(name, words, stamp) => record.set_source(name.name, words.spelling, stamp.spelling)
    :correct(name, words, stamp) => record.correct_source(name.name, words.spelling, stamp.spelling)
    :translate(name, tongue, words, stamp) =>
      record.set_translation(name.name, Language(tongue.name), words.spelling, stamp.spelling)
    :blank(name, tongue, stamp) =>
      record.set_blank(name.name, Language(tongue.name), stamp.spelling)
    :remove(name, tongue) => _ = record.remove_translation(name.name, Language(tongue.name))
  }
}

fn compare(changes: [Edit]) {
  var record = Record(Language("en")), model = Model {}
  for change in changes {
    if model.refusal(change) is some(reason) {
      expect apply(edit record, change) fails RecordError { reason, .. }
    } else {
      apply(edit record, change)
      model.accepted.push(change)
    }

    model.expect_same(record)
  }

  expect json.decode_strict<Record>(json.encode(record)) == record
}

test "any edits leave a record as they leave the model" (changes: List<Edit>) { compare(changes) }

// Generated edits seldom stay with one translation for long, so this tries all the short runs.
test "any four edits of a warning and its French leave it as they leave the model" {
  changes: List<Edit> = [
    :source(:warning, :a, :first),
    :source(:warning, :b, :first),
    :source(:warning, :a, :second),
    :source(:warning, :b, :second),
    :translate(:warning, :fr, :a, :first),
    :translate(:warning, :fr, :b, :second),
    :blank(:warning, :fr, :first),
    :remove(:warning, :fr),
  ]

  (first, second) = (each(changes), each(changes))
  for third in changes {
    for fourth in changes {
      compare([:source(:warning, :a, :first), first, second, third, fourth])
    }
  }
}

test "any four edits among three revisions, with corrections, leave it as they leave the model" {
  changes: List<Edit> = [
    :source(:warning, :a, :first),
    :source(:warning, :b, :second),
    :source(:warning, :a, :third),
    :correct(:warning, :a, :first),
    :correct(:warning, :b, :second),
    :correct(:warning, :a, :third),
    :translate(:warning, :fr, :a, :first),
    :blank(:warning, :fr, :second),
    :translate(:warning, :fr, :b, :third),
  ]

  (first, second) = (each(changes), each(changes))
  for third in changes {
    for fourth in changes {
      compare([:source(:warning, :a, :first), first, second, third, fourth])
    }
  }
}
