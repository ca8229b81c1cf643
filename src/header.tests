fn weight_of(item: Str) -> Weight? { Header(item).weights.get(Language("fr")) }

test weight_of {
  "fr"                   => 1000
  "fr;q=0"               => 0
  "fr;q=0."              => 0
  "fr;q=0.000"           => 0
  "fr;q=0.001"           => 1
  "fr;q=0.05"            => 50
  "fr;Q=0.5"             => 500
  "fr;q=0.999"           => 999
  "fr;q=1"               => 1000
  "fr;q=1."              => 1000
  "fr;q=1.000"           => 1000
  " \tFR\t ; \tq=0.5\t " => 500
}

test "an item whose weight is too large or too long is skipped" {
  weight = each("2", "1.001", "0.1234", "0.0001", "1.0000", "00", "01")
  expect weight_of("fr;q={weight}") is none
}

test "an item whose weight is misspelled is skipped" {
  weight = each("", ".", ".5", "+1", "-0", "0.-1", "0.5.", "0. 5", "1e0", "0.é", " 1")
  expect weight_of("fr;q={weight}") is none
}

test "an item with anything but one weight after its tag is skipped" {
  rest =
    each(";", ";;q=1", ";q=1;", ";q=1;q=1", ";q =1", ";q", ";x=1", " q=1", "\n", ";q=1\r", "-*")
  expect Header(each("fr", "*") + rest) == Header {}
}

fn preferences_of(value: Str) -> Text {
  Header(value).preferences().map(each => each.tag).join(" ")
}

test "preferences go heaviest first, with ties in the header's order" {
  expect preferences_of("it;q=0.5,es;q=0,de;q=0.500,fr,*,en;q=0.501") == "fr en it de"

  tags = List.filled_by(100, n => "en-{999 - n}")
  expect preferences_of("de;q=0.1," + tags.join(",")) == tags.join(" ") + " de"
}

test "only the first item that fits counts, for each tag and for *" {
  expect preferences_of("pt-BR;q=2,pt_br;q=0.1,de;q=0.5,PT-br") == "de pt-BR"
  expect preferences_of("fr;q=0,fr,de,de;q=0") == "de"
  expect Header("*;q=,*;q=0.001,*;q=0").accepts_any()
  expect not Header(each("*;q=0,*", "fr")).accepts_any()
}

fn refuses(value: Str, tag: Str) -> Bool { Header(value).refuses(Language(tag)) }

test refuses {
  "fr;q=0", "fr"               => true
  "fr;q=0", "fr-FR"            => true
  "fr;q=0", "frr"              => false
  "fr-FR;q=0", "fr"            => false
  "de;q=0,de-CH", "de-CH-1996" => false
  "de-CH,de;q=0", "de-CH-1996" => false
  "de-CH;q=0,de", "de-CH-1996" => true
  "zh;q=0", "zh-Hant"          => true
  "zh-TW;q=0", "zh-Hant"       => false
  "en-x;q=0", "en-x-pirate"    => true
  "*;q=0", "fr"                => false
}
