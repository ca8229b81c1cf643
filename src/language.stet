// Language tags, such as "fr" or "zh-Hant-TW" (RFC 5646).

// A chain holds all of a tag's parents, which take room by the square of its length, and a reader
// can send any tag. RFC 5646 (4.4.1) allows a limit, if it's at least 35.
const max_tag_size = 255

// The tag is kept in one standard spelling, so "pt_br" and "pt-BR" are the same language.
pub type Language { pub readonly tag: Text }
  claim @tag.size <= max_tag_size

pub Language is Equal

pub Language is Shown, FromText {
  misfit = "must be a language tag of at most 255 characters, such as fr or pt-BR"

  fn text(self) -> Text { @tag }
  fn read(text: Str) -> Language? { Language { tag: try standard_spelling(text) } }
}

pub data InvalidLanguage { tag: Text }

pub InvalidLanguage is Shown {
  fn text(self) -> Text {
    if @tag.char_count() > max_tag_size {
      return "a language tag can't be over {max_tag_size} characters"
    }

    "\"{@tag}\" isn't a language tag, such as fr or pt-BR"
  }
}

// Reads a tag in any case, with "-" or "_" between its subtags. Only its shape is checked, and not
// whether the language exists.
pub fn Language.new(tag: Str) -> Language fails InvalidLanguage {
  Language { tag: standard_spelling(tag) else fail InvalidLanguage { tag } }
}

// Returns the more general language that this one is a form of, such as "fr" for "fr-CA". A script
// is never dropped, since someone who reads zh-Hant or sr-Latn may not be able to read zh or sr.
pub fn Language.parent(self) -> Language? {
  claim never panics
  claim terminates
  claim if result is some(parent) { (parent.tag + "-").is_prefix_of(@tag) }

  var subtags = @tag.split('-').list()
  if is_script(try subtags.pop()) { return none }

  // A single letter, such as the x of "en-x-pirate", only introduces the subtags after it.
  last = try subtags.find_last_where(subtag => subtag.size > 1)
  proof parts_rejoin(@tag, @tag.parts('-'), "-")
  proof joins_to_prefix(@tag.parts('-'), last + 1)
  prove subtags[..=last] == @tag.parts('-')[..last + 1]
  Language { tag: subtags[..=last].join("-") }
}

proof fn joins_to_prefix(subtags: [[u8]], count: Int) {
  require 0 < count < subtags.size
  claim (subtags[..count].join("-") + "-").is_prefix_of(subtags.join("-"))

  if count < subtags.size - 1 { joins_to_prefix(subtags[..subtags.size - 1], count) }
}

// What kin have in common: two languages are kin if their families are equal.
internal data Family {
  // The bare language, such as "fr" for fr-FR. A private tag has no other kin, so it's kept whole.
  bare: Text,
  script: Text?,
}

// Chinese that names no script is Traditional (Hant) in these regions, and Simplified elsewhere.
// That decides its kin, and also where src/matching.stet has it fall back to.
internal const traditional_regions: List<Text> = ["TW", "HK", "MO"]

internal fn Language.family(self) -> Family {
  subtags = @tag.split('-').list()
  bare = subtags[0]
  if bare == "x" { return Family { bare: @tag, script: none } }
  if subtags.first_where(is_script) is some(script) { return Family { bare, script } }
  if bare != "zh" { return Family { bare, script: none } }

  // Chinese is the only language whose script is guessed.
  is_traditional = subtags.get(1) is some(second) and traditional_regions.has(second)
  Family { bare, script: if is_traditional { "Hant" } else { "Hans" } }
}

// The first subtag of two letters or three digits, after the language and before any extension.
internal fn Language.region(self) -> Text? {
  for at, subtag in @tag.split('-').list() {
    if subtag.size == 1 { break }
    if at > 0 and is_region(subtag) { return subtag }
  }

  none
}

fn is_region(subtag: Str) -> Bool {
  (subtag.size == 2 and subtag.bytes.all(byte => byte.is_letter()))
    or (subtag.size == 3 and subtag.bytes.all(byte => byte.is_digit()))
}

// In the standard spelling, only a script has four characters and begins with a capital.
fn is_script(subtag: Str) -> Bool { subtag.size == 4 and subtag[0] is 'A'..='Z' }

// Returns none if the text doesn't have the shape of a tag, or is too long.
fn standard_spelling(tag: Str) -> Text? {
  var spelling = "", is_extension = false
  for subtag in tag.replace("_", "-").split('-') {
    if not is_subtag(subtag) { return none }
    if spelling.is_empty() {
      if not is_primary(subtag) { return none }
      spelling.add(subtag.lower_ascii())
    } else {
      spelling.add("-{if is_extension { subtag.lower_ascii() } else { standard_case(subtag) }}")
    }

    if subtag.size == 1 { is_extension = true }
  }

  if 2 <= spelling.size <= max_tag_size { spelling } else { none }
}

fn is_subtag(subtag: Str) -> Bool {
  1 <= subtag.size <= 8 and subtag.bytes.all(byte => byte.is_letter() or byte.is_digit())
}

// A tag begins with a language, or with the x of a private tag such as "x-pseudo".
fn is_primary(subtag: Str) -> Bool {
  subtag is "x" | "X" or (subtag.size >= 2 and subtag.bytes.all(byte => byte.is_letter()))
}

// A region is written as "BR", a script as "Hant", and anything else in lower case.
fn standard_case(subtag: Str) -> Text {
  match subtag.size {
    2 => subtag.upper_ascii()
    4 => subtag.first_bytes(1).upper_ascii() + subtag.last_bytes(3).lower_ascii()
    else => subtag.lower_ascii()
  }
}
