// A field may be corrected any number of times, and no correction should cost more for those
// before it.

import json
import multilingual { Field, Language, Reader, Record, Schema, resolve }

const corrections = 100_000

fn main() -> u8 {
  start = Clock.monotonic()
  french = Language("fr")
  var record = Record(Language("en"))
  record.set_source("title", "Kettle 0", revision: "0")
  for n in 1..=corrections {
    record.correct_source("title", "Kettle {n}", revision: "{n}")
    record.set_translation("title", french, "Bouilloire", made_from: "{n / 2}")
  }

  // Each of these goes back to the least recent revision.
  for n in 0..=corrections {
    record.correct_source("title", "Kettle {n}", revision: "{n}")
  }

  loaded = json.decode_strict<Record>(json.encode(record))
  page = resolve(loaded, Schema([[Field { name: "title" }]]), Reader([french]))
  taken = Clock.monotonic() - start
  Console.print("{page.values["title"]}, after {corrections} corrections, twice over, in {taken}")
  if page.values["title"] == "Bouilloire" and page.work.is_empty() and taken < 10s { 0 } else { 1 }
}
