// Shows one product listing to a reader who prefers Canadian French, and then German.

import multilingual { Field, Language, Reader, Record, Schema, resolve }

fn main() {
  // Each inner list is a group of linked fields.
  schema = Schema([
    [Field { name: "title" }, Field { name: "subtitle" }],
    [Field { name: "offer" }],
    [Field { name: "warning", is_critical: true }],
  ])

  var kettle = Record(Language("en"))
  kettle.set_source("title", "Kettle", revision: "1")
  kettle.set_source("subtitle", "Boils in a minute", revision: "1")
  kettle.set_source("offer", "Free delivery in the UK", revision: "1")
  kettle.set_source("warning", "Gets hot. Do not immerse.", revision: "2")

  french = Language("fr")
  kettle.set_translation("title", french, "Bouilloire", made_from: "1")
  kettle.set_blank("offer", french, made_from: "1")
  kettle.set_translation("warning", french, "Devient chaud.", made_from: "1")

  german = Language("de")
  kettle.set_translation("title", german, "Wasserkocher", made_from: "1")
  kettle.set_translation("subtitle", german, "Kocht in einer Minute", made_from: "1")

  page = resolve(kettle, schema, Reader([Language("fr-CA"), german]))
  for name, text in page.values { Console.print("{name} ({page.languages[name]}): \"{text}\"") }
  for item in page.work {
    Console.print("to do: {item.field} is {item.need} in {item.language}")
  }
}
