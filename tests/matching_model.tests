// Compares a matched reader's chain with a plain model, which takes the four steps one by one and
// calls nothing of the package's.

import multilingual { Fallbacks, Language, Reader }
import ./chain_model { model_chain }

// Two tags are kin if they have the same `kin`. `next` is where a tag leads if it has no entry.
table Tongue | tag: Str     | kin: Str    | next: Str? | region: Str? {
  es         | "es"         | "es"        | none       | none
  es_es      | "es-ES"      | "es"        | "es"       | "ES"
  es_mx      | "es-MX"      | "es"        | "es"       | "MX"
  es_mx_x_es | "es-MX-x-es" | "es"        | "es-MX"    | "MX"
  est        | "est"        | "est"       | none       | none
  zh         | "zh"         | "Hans"      | none       | none
  zh_cn      | "zh-CN"      | "Hans"      | "zh"       | "CN"
  zh_tw      | "zh-TW"      | "Hant"      | "zh-Hant"  | "TW"
  zh_hant    | "zh-Hant"    | "Hant"      | none       | none
  zh_hant_tw | "zh-Hant-TW" | "Hant"      | "zh-Hant"  | "TW"
  zh_hant_hk | "zh-Hant-HK" | "Hant"      | "zh-Hant"  | "HK"
  x_one      | "x-one"      | "x-one"     | none       | none
  x_one_two  | "x-one-two"  | "x-one-two" | "x-one"    | none
}

table Weight | spelling: Str | tenths: Int? {
  unstated   | ""            | 10
  full       | " ; Q=1.0"    | 10
  half       | ";q=0.5"      | 5
  zero       | ";q=0"        | 0
  bad        | ";q=2"        | none
}

// An item with no tongue is a "*".
data Item { tongue: Tongue?, weight: Weight }

data World { items: List<Item>, published: List<Tongue>, fallbacks: Map<Tongue, List<Tongue>> }

fn World.counted(self) -> List<Item> {
  var counted = List<Item>()
  for item in @items {
    if item.weight != :bad and counted.all(other => other.tongue != item.tongue) {
      counted.push(item)
    }
  }

  counted
}

fn World.preferences(self) -> List<Tongue> {
  [10, 5].flat_map(tenths => {
    @counted().filter(item => item.weight.tenths == tenths).filter_map(item => item.tongue)
  })
}

fn World.is_refused(self, tongue: Tongue) -> Bool {
  subtags = tongue.tag.split('-').list()
  for count in reverse 1..=subtags.size {
    start = subtags[..count].join("-")
    for item in @counted() {
      if item.tongue is some(named) and named.tag == start { return item.weight == :zero }
    }
  }

  false
}

// The language of the first chain that another goes after.
fn World.goes_after(self, tongue: Tongue, first: [Tongue]) -> Tongue? {
  anchors = first.filter(other => other.kin == tongue.kin and @fallbacks.get(other) is not some([]))
  bare = anchors.first_where(other => other.tag == tongue.tag.cut('-').0)
  from_anchor = first[try first.find(try (bare else anchors.first()))..]
  run = from_anchor.find_where(other => other.kin != tongue.kin) else from_anchor.size
  from_anchor[run - 1]
}

fn next_of(tongue: Tongue) -> List<Tongue> { Tongue.all.filter(other => tongue.next == other.tag) }

fn World.chain(self) -> List<Tongue> {
  first = model_chain(@preferences(), @fallbacks, next_of)
  var chain = List<Tongue>()
  for tongue in first {
    chain.push(tongue)
    joining =
      @published.filter(other => not first.has(other) and @goes_after(other, first) == tongue)
    for other in joining {
      first_kin = first.filter(each => each.kin == other.kin)[0]
      if other.region is not none and other.region == first_kin.region { chain.push_unique(other) }
    }

    for other in joining { chain.push_unique(other) }
  }

  if @counted().any(item => item.tongue is none and item.weight != :zero) {
    for other in @published { chain.push_unique(other) }
  }

  chain.filter(tongue => @published.has(tongue) and not @is_refused(tongue))
}

fn languages_of(tongues: [Tongue]) -> List<Language> { tongues.map(tongue => Language(tongue.tag)) }

fn World.compare(self) {
  var fallbacks = Fallbacks()
  for tongue, listed in @fallbacks { fallbacks[Language(tongue.tag)] = languages_of(listed) }
  published = languages_of(@published)

  header = @items.map(item => (item.tongue?.tag else "*") + item.weight.spelling).join(",")
  expect Reader.match_header(header, published, fallbacks).chain == languages_of(@chain())

  // A list is like a header that has only tags.
  listed = @items.filter_map(item => item.tongue)
  alike = World { ..self, items: listed.map(tongue => Item { tongue, weight: :unstated }) }
  reader = Reader.match_preferences(languages_of(listed), published, fallbacks)
  expect reader.chain == languages_of(alike.chain())
}

test "any header is matched as it is in the model" (world: World) {
  world.compare()
  World { ..world, fallbacks: Map() }.compare()
  World { ..world, published: world.published + Tongue.all }.compare()
}

test "any three tags are matched as in the model, whichever tag has no fallbacks" {
  (standalone, a) = (each(Tongue.all), each(Tongue.all))
  fallbacks = Map.of_pairs([(standalone, List<Tongue>())])
  for b in Tongue.all {
    for c in Tongue.all {
      items = [a, b, c].map(tongue => Item { tongue, weight: :unstated })
      World { items, published: Tongue.all.reversed(), fallbacks }.compare()
    }
  }
}

test "any text gives a reader, and doesn't spoil the item before it" (text: Text) {
  published = languages_of(Tongue.all)
  expect Reader.match_header("es-MX,{text}", published).chain[0] == Language("es-MX")
}
