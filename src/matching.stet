// Matches what a reader asked for to the languages that are published.

import ./chain { plain_chain }
import ./fallbacks { Fallbacks, standalone_in }
import ./language { Family, Language, traditional_regions }
import ./order { keeps_order }

// Returns a matched reader's chain, which has only languages that are `offered`. With
// `accepts_any`, those that the preferences don't lead to go last.
pub fn matched_chain(
  preferences: [Language],
  offered: Set<Language>,
  fallbacks: Fallbacks,
  accepts_any: Bool,
) -> List<Language> {
  claim result.all_distinct(language => language)
  claim every language in result { offered.has(language) }
  claim every language in offered {
    if accepts_any or preferences.has(language) { result.has(language) }
  }

  claim keeps_order(result, preferences)

  plain = plain_chain(preferences, with_traditional_chinese(fallbacks))
  kin_after = place_kin(plain, standalone_in(plain, fallbacks), offered)

  var chain = Set<Language>()
  for at, language in plain {
    invariant every each in chain { offered.has(each) }
    invariant every i, each in plain { chain.has(each) == (i < at and offered.has(each)) }
    invariant keeps_order(chain.keys(), preferences)

    if offered.has(language) { chain.add(language) }
    if kin_after.get(at) is some(kin) { chain.extend(kin) }
  }

  if accepts_any { chain.add_all(offered) }
  chain.into_list()
}

// Leads zh-TW and the other traditional forms to zh-Hant. Their parent is zh, whose kin are in the
// other script.
fn with_traditional_chinese(take fallbacks: Fallbacks) -> Fallbacks {
  for form in traditional_forms {
    if not fallbacks.has(form) { fallbacks[form] = [traditional_chinese] }
  }

  fallbacks
}

const traditional_chinese = Language("zh-Hant")
const traditional_forms = traditional_regions.map(region => Language("zh-{region}"))

// Lists the offered languages that a plain chain lacks, by the place in it that they go after. At
// each place, those with the same region as their first kin in that chain go first.
fn place_kin(
  plain: [Language],
  standalone: Set<Language>,
  offered: Set<Language>,
) -> Map<Int, List<Language>> {
  claim every _, kin in result {
    every language in kin { offered.has(language) and not plain.has(language) }
  }

  families = plain.map(language => language.family())
  var kin_after = Map<Int, List<Language>>()
  for language in offered {
    invariant every place, _ in kin_after { 0 <= place < families.size }

    if plain.has(language) { continue }
    place = place_of(language.family(), plain, families, standalone) else continue
    kin_after.get_or_insert(place, []).push(language)
  }

  for place, edit kin in kin_after {
    region = first_region(families[place], plain, families) else continue
    kin.sort_by(language => language.region() != region)
  }

  kin_after
}

// The region of a family's first language in a plain chain, whether or not that can be an anchor.
fn first_region(family: Family, plain: [Language], families: [Family]) -> Text? {
  require families.size == plain.size

  plain[try families.find(family)].region()
}

// Finds a family's anchor in a plain chain, and returns the last place in the run of kin that it
// begins. `families` has the family of each language in that chain, and none in `standalone` can be
// an anchor.
fn place_of(
  family: Family,
  plain: [Language],
  families: [Family],
  standalone: Set<Language>,
) -> Int? {
  require families.size == plain.size
  claim if result is some(found) { 0 <= found < families.size }

  var anchor: Int? = none
  for at, language in plain {
    if families[at] != family or standalone.has(language) { continue }
    if anchor is none or language.tag == family.bare { anchor = at }
  }

  var place = try anchor
  while place + 1 < families.size and families[place + 1] == family { place += 1 }
  place
}
