// A header of 64 KB has to be matched to 200 published languages in under a second.

import multilingual { Fallbacks, Language, Reader }

const header_size = 64 * 1024

// Three letters, which differ for each number below 26 cubed.
fn letters(n: Int) -> Text {
  [n / 676, n / 26, n].map(digit => "{Char(u8(97 + digit % 26))}").join("")
}

fn header_of(item: fn(Int) -> Text) -> Text {
  var header = "", count = 0
  while header.size < header_size {
    header.add("{item(count)},")
    count += 1
  }

  header.first_bytes(header_size)
}

fn main() -> u8 {
  headers = [
    ("short tags", header_of(letters)),
    ("mixed weights", header_of(n => "{letters(n)};q=0.{n * 7919 % 1000}")),
    ("one run of kin", header_of(n => "en-{letters(n)}")),
    ("refusals", header_of(n => "en-{letters(n)};q=0")),
    ("the most parents", header_of(n => "en-{letters(n)}{"-ab".repeat(83)}")),
    ("long, similar tags", header_of(n => "en{"-ab".repeat(83)}-{letters(n)}")),
    ("one tag", header_of(_ => "en" + "-ab".repeat(header_size))),
    ("empty items", header_of(_ => "")),
  ]

  // These are all kin to the headers' English, and as long as a tag can be.
  published = List.filled_by(200, n => Language("en{"-ab".repeat(83)}-{100 + n}"))

  // English and 199 other languages each fall back to all the rest.
  web = [Language("en")] + List.filled_by(199, n => Language(letters(n)))
  dense: Fallbacks = Map.of(web, language => (language, web))

  var is_too_slow = false
  for fallbacks in [Fallbacks(), dense] {
    for (name, header) in headers {
      start = Clock.monotonic()
      reader = Reader.match_header(header, published, fallbacks)
      taken = Clock.monotonic() - start
      Console.print("{name}, {fallbacks.size} lists: a chain of {reader.chain.size} in {taken}")
      if taken >= 1s { is_too_slow = true }
    }
  }

  if is_too_slow { 1 } else { 0 }
}
