test "a tag is put in its standard spelling" {
  expect Language("FR").tag == "fr"
  expect Language("pt_br") == Language("pt-BR")
  expect Language("ZH-hANT-tw").tag == "zh-Hant-TW"
  expect Language("es-419").tag == "es-419"
  expect Language("de-ch-1996").tag == "de-CH-1996"
  expect Language("EN-us-U-CA-Thai").tag == "en-US-u-ca-thai"
  expect Language("X-Pseudo").tag == "x-pseudo"
}

test "what isn't a tag is refused" {
  tag = each("", "e", "x", "*", "en-", "-en", "en--US", " en", "en,fr", "12", "é", "en_US.UTF-8")
  expect Language(tag) fails InvalidLanguage { .. }
}

expect Language("en-ninechars") fails InvalidLanguage { tag: "en-ninechars" }

test "a tag that's long enough to fill memory with its parents is refused" {
  expect Language("en" + "-ab".repeat(10_000)) fails InvalidLanguage { .. }
}

test "a tag may have 255 characters, and the error for more says so" {
  longest = "eng" + "-ab".repeat(84)
  expect Language(longest).tag.size == 255
  expect Language(longest + "c") fails InvalidLanguage { .. }
  expect Language.read(longest + "c") is none
  expect "{InvalidLanguage { tag: longest + "c" }}" == "a language tag can't be over 255 characters"
}

fn parent_of(tag: Str) -> Text? { Language(tag).parent()?.tag }

test "a parent is a tag without its last subtag" {
  expect parent_of("fr-CA") == "fr"
  expect parent_of("de-CH-1996") == "de-CH"
  expect parent_of("en-US-x-pirate") == "en-US"
  expect parent_of("en-u-ca-thai") == "en-u-ca"
  expect parent_of("fr") is none
  expect parent_of("x-pseudo") is none
}

test "a parent is never in another script" {
  expect parent_of("zh-Hant-TW") == "zh-Hant"
  expect parent_of("zh-Hant") is none
  expect parent_of("sr-latn") is none
}

fn are_kin(a: Str, b: Str) -> Bool { Language(a).family() == Language(b).family() }

test "kin have the same first subtag, and the same script or none" {
  expect are_kin("fr-FR", each("fr", "fr-FR", "fr-BE", "fr-1990", "fr-u-nu-latn", "fr-x-test"))
  expect not are_kin("fr-FR", each("de-FR", "frr", "fr-Latn"))
  expect are_kin("sr-Latn", "sr-latn-RS")
  expect not are_kin("sr-Latn", each("sr", "sr-RS", "sr-Cyrl", "hr-Latn"))
}

test "Chinese that names no script gets one from its second subtag" {
  for tag in ["zh-TW", "zh-HK", "zh-MO", "zh-TW-x-test", "zh-Hant-CN", "zh-yue-Hant"] {
    expect are_kin(tag, "zh-Hant") and not are_kin(tag, "zh-Hans")
  }

  for tag in ["zh", "zh-CN", "zh-SG", "zh-Hans-HK", "zh-TW-Hans", "zh-yue-HK", "zh-x-hant"] {
    expect are_kin(tag, "zh-Hans") and not are_kin(tag, "zh-Hant")
  }

  expect not are_kin("yue-HK", "yue-Hant")
}

test "a private tag is kin only to itself" {
  expect are_kin("x-pseudo", "X-Pseudo")
  expect not are_kin("x-pseudo", each("x-test", "x-pseudo-long"))
}

fn region_of(tag: Str) -> Text? { Language(tag).region() }

test "a region is two letters or three digits, after the language and before any extension" {
  expect region_of(each("zh-tw", "zh-Hant-TW", "zh-yue-TW", "zh-TW-HK", "zh-TW-x-hk")) == "TW"
  expect region_of(each("es-419", "es-a1-419-MX")) == "419"
  expect region_of(each("fr", "zh-Hant", "zh-yue", "de-1996", "de-12", "de-a12")) is none
  expect region_of(each("en-u-ca", "en-x-419", "x-us")) is none
}

table Piece | spelling: Str {
  private   | "X"
  extension | "u"
  short     | "Zh"
  script    | "hANT"
  region    | "419"
  variant   | "1996"
  empty     | ""
}

test "a language and its parents read back as themselves" (pieces: List<Piece>) {
  var language = Language(pieces.map(piece => piece.spelling).join("_")) catch _ { return }
  loop {
    expect Language(language.tag) == language
    parent = language.parent() else break
    expect language.tag.starts_with("{parent}-")
    language = parent
  }
}

test "any text is read or refused" (text: Text) {
  language = Language(text) catch e {
    expect e.tag == text
    return
  }

  expect language.tag.lower_ascii() == text.lower_ascii().replace("_", "-")
}

fn error_for(tag: Str) -> Text? {
  _ = Language(tag) catch e { return "{e}" }
  none
}

test "a bad tag that isn't too long is quoted, with what a tag looks like" {
  expect error_for("fr, de") == `"fr, de" isn't a language tag, such as fr or pt-BR`
  tag = "*".repeat(each(0, 1, 254, 255))
  expect error_for(tag) == "\"{tag}\" isn't a language tag, such as fr or pt-BR"
}

test "a bad tag isn't called too long for the bytes that its characters take" {
  tag = "é".repeat(128)
  expect error_for(tag) == "\"{tag}\" isn't a language tag, such as fr or pt-BR"
}
