// Shows one product listing to a browser that asks for Belgian French, and then Taiwan's Chinese.

import multilingual { Field, Language, Reader, Record, Schema, resolve }

fn main() {
  schema = Schema([[Field { name: "title" }], [Field { name: "offer" }]])

  var kettle = Record(Language("en-US"))
  kettle.set_source("title", "Kettle", revision: "1")
  kettle.set_source("offer", "Free delivery", revision: "1")
  kettle.set_translation("title", Language("fr-FR"), "Bouilloire", made_from: "1")
  kettle.set_translation("offer", Language("fr-BE"), "Livraison gratuite", made_from: "1")
  kettle.set_translation("offer", Language("zh-Hant"), "免運費", made_from: "1")

  // fr-BE is still being prepared.
  published = [Language("en-US"), Language("fr-FR"), Language("zh-Hans"), Language("zh-Hant")]
  reader = Reader.match_header("fr-BE,zh-TW;q=0.8,en;q=0.5", published)
  Console.print("chain: {reader.chain}")

  page = resolve(kettle, schema, reader)
  for name, text in page.values { Console.print("{name} ({page.languages[name]}): \"{text}\"") }
  for item in page.work {
    Console.print("to do: {item.field} is {item.need} in {item.language}")
  }
}
