// Reads the value of an Accept-Language header.

import ./language { Language }

// Weights are in thousandths.
const full_weight = 1000
type Weight = Int where 0 <= it <= full_weight

const spaces = ascii_set(" \t")

pub type Header {
  // In the header's order.
  pub readonly weights: Map<Language, Weight> = Map(),
  // The weight of "*", if the header has one.
  pub readonly wildcard: Weight? = none,
}

// Skips the items that don't fit. Of the rest, only the first for each tag or for "*" counts.
pub fn Header.new(value: Str) -> Header {
  var header = Header {}
  for item in value.split(',') {
    (tag, weight) = read_item(item) else continue
    if tag == "*" {
      if header.wildcard is none { header.wildcard = weight }
    } else if Language.read(tag) is some(language) and not header.weights.has(language) {
      header.weights[language] = weight
    }
  }

  header
}

// The tags with a weight above 0, heaviest first, with ties in the header's order.
pub fn Header.preferences(self) -> List<Language> {
  claim every language: Language {
    result.has(language) == (@weights.get(language) is some(weight) and weight > 0)
  }

  claim every j, later in result {
    every i in 0..j { @ranks_above(result[i], later) }
  }

  var wanted = @weights.entry_list().filter(entry => entry.value > 0)
  wanted.sort_by(entry => -entry.value)
  wanted.map(entry => entry.key)
}

pub spec fn Header.ranks_above(self, a: Language, b: Language) -> Bool {
  @weights.position(a) is some(i)
    and @weights.position(b) is some(j)
    and (@weights[a] > @weights[b] or (@weights[a] == @weights[b] and i < j))
}

pub fn Header.accepts_any(self) -> Bool { @wildcard is some(weight) and weight > 0 }

// Whether the longest tag that covers a language has weight 0.
pub fn Header.refuses(self, language: Language) -> Bool {
  claim result == any named, weight in @weights {
    weight == 0 and begins(named, language) and every other, _ in @weights {
      if begins(other, language) { other.tag.size <= named.tag.size }
    }
  }

  // Nothing that the reader asked for by name is refused.
  claim if @weights.get(language) is some(weight) { result == (weight == 0) }

  var longest = -1, is_refused = false
  for named, weight in @weights {
    invariant every done, _ in @weights {
      if not _rest.has(done) and begins(done, language) {
        done.tag.size < longest
          or (done.tag.size == longest and is_refused == (@weights[done] == 0))
      }
    }

    invariant (longest == -1 and not is_refused) or any done, its_weight in @weights {
      begins(done, language) and done.tag.size == longest and is_refused == (its_weight == 0)
    }

    if named.tag.size > longest and covers(named, language) {
      longest = named.tag.size
      is_refused = weight == 0
    }
  }

  is_refused
}

// Whether one tag equals another, or begins it in whole subtags. This isn't the same as being among
// its parents, since zh covers zh-Hant.
fn covers(general: Language, language: Language) -> Bool {
  claim result == begins(general, language)

  language.tag.strip_prefix(general.tag) is some(rest) and (rest.is_empty() or rest[0] == '-')
}

spec fn begins(general: Language, language: Language) -> Bool {
  general == language or (general.tag + "-").is_prefix_of(language.tag)
}

// Splits an item such as "fr;q=0.8" into its tag, which isn't checked, and its weight.
fn read_item(item: Str) -> (Str, Weight)? {
  (tag, rest) = item.cut(';')
  weight = if rest is some(parameter) {
    try read_weight(parameter.trim_chars(spaces))
  } else {
    full_weight
  }

  (tag.trim_chars(spaces), weight)
}

// Reads a parameter such as "q=0.8".
fn read_weight(parameter: Str) -> Weight? {
  number = try (parameter.strip_prefix("q=") else parameter.strip_prefix("Q="))
  (whole, rest) = number.cut('.')
  decimals = rest else ""
  if whole is not "0" | "1" or decimals.size > 3 { return none }
  Weight.of(try (whole + decimals.pad_end(3, '0')).parse_digits(10))
}
