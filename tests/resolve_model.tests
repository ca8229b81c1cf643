// Compares `resolve` with a plain model, which has its own types and calls nothing of the
// package's. Where the package searches, the model ranks every language and takes the best.

import multilingual { Fallbacks, Field, Language, Policy, Reader, Record, Schema, resolve }
import ./chain_model { model_chain }

table Tongue | tag: Str     | parent: Str? {
  en         | "en"         | none
  en_us      | "en-US"      | "en"
  fr         | "fr"         | none
  fr_ca      | "fr-CA"      | "fr"
  de         | "de"         | none
  de_ch      | "de-CH"      | "de"
  de_ch_1996 | "de-CH-1996" | "de-CH"
}

type State = missing | current | outdated | blank | outdated_blank

// A field has a state for each Tongue. The one for the source language is ignored. A field may
// be corrected after it's translated, which leaves its states as they were unless it's critical.
data Column { is_critical: Bool, is_absent: Bool, states: [State; 7], is_corrected: Bool = false }

data World {
  source: Tongue,
  groups: List<List<Column>>,
  preferences: List<Tongue>,
  fallbacks: Map<Tongue, List<Tongue>> = Map(),
  policy: Policy,
}

fn World.state(self, column: Column, tongue: Tongue) -> State {
  if column.is_absent or tongue == @source { return :current }
  stored = column.states[Int(tongue)]
  match stored {
    :current if column.is_critical and column.is_corrected => :outdated
    :blank if column.is_critical and column.is_corrected => :outdated_blank
    else => stored
  }
}

fn is_old(state: State) -> Bool { state is :outdated | :outdated_blank }

fn parents(tongue: Tongue) -> List<Tongue> {
  Tongue.all.filter(other => tongue.parent == other.tag)
}

fn World.chain(self) -> List<Tongue> { model_chain(@preferences, @fallbacks, parents) }

// Lower is better, and none means that the language can't be used.
fn World.rank(self, group: [Column], tongue: Tongue) -> Int? {
  place = try @chain().find(tongue)
  if group.any(column => @state(column, tongue) == :missing) { return none }
  old_columns = group.filter(column => is_old(@state(column, tongue)))
  if old_columns.is_empty() { return place }
  if old_columns.any(column => column.is_critical) { return none }
  match @policy {
    :skip_outdated => none
    :prefer_current => 100 + place
    :allow_outdated => place
  }
}

fn World.best(self, group: [Column]) -> Tongue {
  ranked = Tongue.all.filter_map(tongue => (try @rank(group, tongue), tongue))
  if ranked.min_by(pair => pair.0) is some(pair) { pair.1 } else { @source }
}

// The languages in which a missing translation is work.
fn World.wanted(self, group: [Column], tried: [Tongue]) -> List<Tongue> {
  tried.filter(tongue => {
    has_stand_in =
      tried.any(other => tongue.parent == other.tag) or @best(group).parent == tongue.tag
    not has_stand_in
      or @fallbacks.get(tongue) is some([])
      or group.any(column => not column.is_absent and @state(column, tongue) != :missing)
  })
}

fn World.record(self) -> Record {
  var record = Record(Language(@source.tag))
  for g, group in @groups {
    for c, column in group {
      if column.is_absent { continue }
      name = "{g}.{c}"
      translated = if column.is_corrected { "{name} typo" } else { "{name} new" }
      text = if column.is_corrected { "typo" } else { "{name} {@source}" }
      record.set_source(name, text, revision: translated)
      for tongue in Tongue.all.filter(tongue => tongue != @source) {
        state = column.states[Int(tongue)]
        language = Language(tongue.tag)
        made_from = if is_old(state) { "{name} old" } else { translated }
        match state {
          :missing => {}
          :current | :outdated =>
            record.set_translation(name, language, "{name} {tongue}", made_from)
          :blank | :outdated_blank => record.set_blank(name, language, made_from)
        }
      }

      if column.is_corrected {
        record.correct_source(name, "{name} {@source}", revision: "{name} new")
      }
    }
  }

  record
}

fn World.schema(self) -> Schema {
  Schema(List.filled_by(@groups.size, g => {
    List.filled_by(@groups[g].size, c => Field {
      name: "{g}.{c}",
      is_critical: @groups[g][c].is_critical,
    })
  }))
}

fn languages_of(tongues: [Tongue]) -> List<Language> { tongues.map(tongue => Language(tongue.tag)) }

fn World.reader(self) -> Reader {
  var fallbacks = Fallbacks()
  for tongue, listed in @fallbacks { fallbacks[Language(tongue.tag)] = languages_of(listed) }
  Reader(languages_of(@preferences), fallbacks)
}

fn World.compare(self) {
  var shown = List<(Text, Text, Text, Bool)>(), urgent = List<Text>(), other = List<Text>()
  for g, group in @groups {
    best = @best(group)
    for c, column in group {
      if column.is_absent { continue }
      state = @state(column, best)
      text = if state is :blank | :outdated_blank { "" } else { "{g}.{c} {best}" }
      shown.push(("{g}.{c}", text, best.tag, is_old(state)))
    }

    var tried = @chain()
    if tried.find(best) is some(place) { tried.truncate(place + 1) }
    for tongue in tried {
      for c, column in group {
        state = @state(column, tongue)
        is_lacking = state == :missing and @wanted(group, tried).has(tongue)
        if not is_lacking and not is_old(state) { continue }
        line = "{g}.{c} {tongue.tag} {if is_lacking { "missing" } else { "outdated" }} {g}.{c} new"
        if column.is_critical { urgent.push("{line} true") } else { other.push("{line} false") }
      }
    }
  }

  reader = @reader()
  expect reader.chain == languages_of(@chain())

  resolved = resolve(@record(), @schema(), reader, @policy)
  expect shown == resolved.values.map((name, text) => {
    (copy name, copy text, copy resolved.languages[name].tag, resolved.outdated.has(name))
  })

  expect urgent + other == resolved.work.map(item => {
    "{item.field} {item.language} {item.need} {item.revision} {item.is_critical}"
  })
}

test "any record resolves as it does in the model" (world: World) {
  world.compare()
  World { ..world, fallbacks: Map() }.compare()
}

// Generated groups are seldom complete in a language, so this tries all the small ones.
test "two linked fields resolve as in the model, whatever their states in two languages" {
  (is_critical, policy) = (each(false, true), each(Policy.all))
  preferences: List<Tongue> = each([:fr_ca], [:fr_ca, :en], [:fr, :en, :fr_ca])
  for a in State.all {
    for b in State.all {
      for c in State.all {
        for d in State.all {
          first = Column {
            is_critical,
            is_absent: false,
            states: [:missing, :missing, a, b, :missing, :missing, :missing],
          }

          second = Column {
            is_critical: false,
            is_absent: false,
            states: [:missing, :missing, c, d, :missing, :missing, :missing],
          }

          World { source: :en, groups: [[first, second]], preferences, policy }.compare()
        }
      }
    }
  }
}

test "a field resolves as in the model, whatever its states in three forms of one language" {
  (source, policy) = (each(Tongue.en, Tongue.de, Tongue.de_ch, Tongue.de_ch_1996), each(Policy.all))
  rules: List<(Tongue, List<Tongue>)> = each(
    [],
    [(:de_ch, [])],
    [(:de, [])],
    [(:de_ch_1996, [:de])],
    [(:de_ch_1996, [:fr, :de_ch])],
    [(:de, [:de_ch_1996, :fr])],
  )

  states = [State.missing, :current, :outdated]
  for first in [Tongue.de, :de_ch_1996] {
    for a in states {
      for b in states {
        for c in states {
          column = Column {
            is_critical: false,
            is_absent: false,
            states: [:missing, :missing, :current, :missing, a, b, c],
          }

          fallbacks = Map.of_pairs(rules)
          World { source, groups: [[column]], preferences: [first], fallbacks, policy }.compare()
        }
      }
    }
  }
}
