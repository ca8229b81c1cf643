// Fixes a typo in a title, which keeps its translation, and then rewords it, which doesn't.

import multilingual { Field, Language, Reader, Record, Schema, resolve }

fn main() {
  schema = Schema([[Field { name: "title" }]])
  french = Language("fr")

  var kettle = Record(Language("en"))
  kettle.set_source("title", "Ketle", revision: "1")
  kettle.set_translation("title", french, "Bouilloire", made_from: "1")

  kettle.correct_source("title", "Kettle", revision: "2")
  Console.print(resolve(kettle, schema, Reader([french])).values["title"])

  kettle.set_source("title", "Steel kettle", revision: "3")
  Console.print(resolve(kettle, schema, Reader([french])).values["title"])
}
