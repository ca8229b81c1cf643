# multilingual

This Stet package shows a record with translated fields in the best language that one reader can get. A product listing may have its title in five languages and its warning in only two. The package chooses a language for each field, passes over translations of text that has since changed, and lists what still needs translating. It uses no files, clock or network.

The example and [Everyday use](#everyday-use) are enough to start with. After them come [the fine rules](#the-fine-rules), [what's proved](#whats-proved) and [what's only tested](#whats-only-tested).

## A first example
Add the package to your program with `stet add PATH/TO/THIS/FOLDER local/multilingual`, and make this your src/main.stet. Or run the same program from this folder, with `stet run demo/main.stet`.

```stet
import local/multilingual { Field, Language, Reader, Record, Schema, resolve }

fn main() {
  // Each inner list is a group of linked fields.
  schema = Schema([
    [Field { name: "title" }, Field { name: "subtitle" }],
    [Field { name: "offer" }],
    [Field { name: "warning", is_critical: true }],
  ])

  var kettle = Record(Language("en"))
  kettle.set_source("title", "Kettle", revision: "1")
  kettle.set_source("subtitle", "Boils in a minute", revision: "1")
  kettle.set_source("offer", "Free delivery in the UK", revision: "1")
  kettle.set_source("warning", "Gets hot. Do not immerse.", revision: "2")

  french = Language("fr")
  kettle.set_translation("title", french, "Bouilloire", made_from: "1")
  kettle.set_blank("offer", french, made_from: "1")
  kettle.set_translation("warning", french, "Devient chaud.", made_from: "1")

  german = Language("de")
  kettle.set_translation("title", german, "Wasserkocher", made_from: "1")
  kettle.set_translation("subtitle", german, "Kocht in einer Minute", made_from: "1")

  page = resolve(kettle, schema, Reader([Language("fr-CA"), german]))
  for name, text in page.values { Console.print("{name} ({page.languages[name]}): \"{text}\"") }
  for item in page.work {
    Console.print("to do: {item.field} is {item.need} in {item.language}")
  }
}
```
```text
title (de): "Wasserkocher"
subtitle (de): "Kocht in einer Minute"
offer (fr): ""
warning (en): "Gets hot. Do not immerse."
to do: warning is outdated in fr
to do: warning is missing in de
to do: subtitle is missing in fr
```
The reader asked for Canadian French and then German, so the package tried fr-CA, fr and de. The title is German because French lacks the subtitle that it's linked to. The offer is blank in French on purpose. The warning is English because its French was made from older text.

## Everyday use
### The main ideas
- A **record** has fields. Each has a **source text** in the record's own language, and any number of translations.
- A **revision** names one version of a source text. It's any text that isn't empty, such as a counter or a hash.
- A translation says which revision it was `made_from`. It's **up to date** if that's the field's present revision, or if a [correction](#fixing-a-typo) has kept it so. Otherwise it's **outdated**.
- A **blank** is a translation that's empty on purpose. The reader gets the blank, whereas a **missing** translation sends them on to their next language. Blanks go out of date like any other translation.
- A **schema** lists the fields in groups. The fields of a group are **linked**, so they always come from one language. A **critical** field never shows an outdated translation.
- A **reader** has a **chain** of languages to try. Each group gets the first one that will do, or else the source text.

### Calls
| Call | What it does |
|-|-|
| `Language(tag)` | Reads a tag such as `pt-BR` or `pt_br`, of up to 255 characters, or fails with `InvalidLanguage`. |
| `Schema(groups)` | Lists every field that a record may have, or fails with `RepeatedField`. |
| `Record(language)` | Starts a record whose source text is in that language. |
| `record.set_source`, `correct_source`, `set_translation`, `set_blank` | Add or replace a text, or fail with `RecordError` if the edit is [refused](#edits-that-are-refused). |
| `record.translation`, `remove_translation` | Get or remove a field's translation in one language. |
| `Reader(preferences, fallbacks)` | Makes a reader from the languages that they asked for, best first. |
| `Reader.match_header(accept_language, published, fallbacks)` | Makes a reader who only gets published languages, from any Accept-Language value. |
| `Reader.match_preferences(preferences, published, fallbacks)` | Does the same from a list of languages. |
| `resolve(record, schema, reader, policy)` | Returns `values`, their `languages`, the set of fields shown `outdated`, and `work`. It fails with `UnknownField` if the record has a field that the schema doesn't list. |

You can leave out `fallbacks` and `policy`.

### When a source text changes
Call `set_source` with the new text and a new revision. The field's translations are then outdated until you store new ones, and the policy that you give `resolve` says whether readers still see them.

| Policy | A field that isn't critical uses an outdated translation |
|-|-|
| `:skip_outdated`, the default | never |
| `:prefer_current` | only if no language in the reader's chain is up to date for its group |
| `:allow_outdated` | whenever it's the first that's found |

**For a critical field, use a hash of the source text as its revision.** With a counter, a draft and the final text can have the same number, and the draft's translation then passes as up to date.

**The two lenient policies can show a draft's translation.** One that's made from a revision that the field hasn't had yet is only outdated, so readers may see it before you set its source.

### Fixing a typo
A *correction* is a source edit that you say doesn't change the meaning. Make one with `correct_source`, which takes the same arguments as `set_source`. It keeps the translations that were up to date, so use `set_source` if the meaning may have changed. This program is demo/typo.stet.
```stet
import local/multilingual { Field, Language, Reader, Record, Schema, resolve }

fn main() {
  schema = Schema([[Field { name: "title" }]])
  french = Language("fr")

  var kettle = Record(Language("en"))
  kettle.set_source("title", "Ketle", revision: "1")
  kettle.set_translation("title", french, "Bouilloire", made_from: "1")

  kettle.correct_source("title", "Kettle", revision: "2")
  Console.print(resolve(kettle, schema, Reader([french])).values["title"])

  kettle.set_source("title", "Steel kettle", revision: "3")
  Console.print(resolve(kettle, schema, Reader([french])).values["title"])
}
```
```text
Bouilloire
Steel kettle
```
**A critical field only uses translations of its present revision, whatever was corrected.**

### Falling back to other languages
With `Reader(preferences)`, each language that the reader asks for is followed by its *parents*, which are its more general forms. So `[fr-CA, de]` tries fr-CA, fr and de. A script that a tag names is never dropped, so zh-Hant doesn't lead to zh, though zh-TW does.

Nothing else is guessed: en doesn't lead to en-US, pt to pt-BR, nor zh-TW to zh-Hant. **If your source or translations have regional tags, use a matched reader (below), or give fallbacks that lead to them.** A language's list of fallbacks takes the place of its parent.
```stet
var fallbacks = Fallbacks()
fallbacks[Language("pt")] = [Language("pt-BR")]
fallbacks[Language("zh-TW")] = [Language("zh-Hant")]
reader = Reader([Language("pt-PT"), Language("zh-TW")], fallbacks)  // pt-PT, pt, pt-BR, zh-TW, zh-Hant
```

### Matching a browser's languages
A *matched* reader is made from an Accept-Language header's value, or a list of preferences, and the languages that you publish. List those best first, and include your source languages. Repeats are ignored. The reader's chain has only published languages, and it takes in *kin*, which are other forms of the same language, such as fr-FR for fr-BE. This program is demo/browser.stet.
```stet
import local/multilingual { Field, Language, Reader, Record, Schema, resolve }

fn main() {
  schema = Schema([[Field { name: "title" }], [Field { name: "offer" }]])

  var kettle = Record(Language("en-US"))
  kettle.set_source("title", "Kettle", revision: "1")
  kettle.set_source("offer", "Free delivery", revision: "1")
  kettle.set_translation("title", Language("fr-FR"), "Bouilloire", made_from: "1")
  kettle.set_translation("offer", Language("fr-BE"), "Livraison gratuite", made_from: "1")
  kettle.set_translation("offer", Language("zh-Hant"), "免運費", made_from: "1")

  // fr-BE is still being prepared.
  published = [Language("en-US"), Language("fr-FR"), Language("zh-Hans"), Language("zh-Hant")]
  reader = Reader.match_header("fr-BE,zh-TW;q=0.8,en;q=0.5", published)
  Console.print("chain: {reader.chain}")

  page = resolve(kettle, schema, reader)
  for name, text in page.values { Console.print("{name} ({page.languages[name]}): \"{text}\"") }
  for item in page.work {
    Console.print("to do: {item.field} is {item.need} in {item.language}")
  }
}
```
```text
chain: [fr-FR, zh-Hant, en-US]
title (fr-FR): "Bouilloire"
offer (zh-Hant): "免運費"
to do: offer is missing in fr-FR
```
The Belgian offer stays unseen until fr-BE is published. The chain may be empty, and the source text is still the last resort, even if its language is unpublished or the header refuses it.

A matched reader resolves like any other, under every policy. So linked fields need the very same tag, and a blank stops the fallback to kin too. **A critical field's blank reaches kin as well.** If you blank a warning in es-ES, a reader of es-AR whose chain begins there gets no warning, even if es-MX has one.

**If you publish Serbian by script, give sr a fallback to one that you publish,** such as `[sr-Cyrl]`. Otherwise a reader of `sr-RS,sr;q=0.9` gets no Serbian.

### Finding what to translate
`work` has each translation that's `:missing` or `:outdated` in the language that was chosen for a field, or in one that the reader would have preferred. An item has its `field`, `language`, `need`, `is_critical` and the `revision` to translate, and critical ones come first.

A reader who isn't matched can ask for any language. So keep only the items for the languages that you publish in, and for their parents, since a field that has neither pt-BR nor pt is listed under pt.

For a record's whole *backlog*, resolve it with `Reader([language], fallbacks)` for each language that you publish in. Give that language an empty list of fallbacks, so that the work is listed under its own tag.

### Saving a record
After `import json`, `json.encode` writes a `Record` or a result, and `json.decode_strict<Record>(text)` reads a record:
```json
{"language": "en", "fields": {"offer": {"text": "Free delivery", "revision": "1", "translations": {
  "de": {"text": "Kostenlose Lieferung", "made_from": "1"},
  "fr": {"is_blank": true, "made_from": "1"}
}}}}
```
**If you reword a field by editing its JSON, remove any `corrected` that it has,** or its old translations pass as up to date.

## The fine rules
NOTES.md has the rules that must always hold, and a few smaller ones that aren't here.

### Edits that are refused
| Reason | When it's given |
|-|-|
| `:empty_revision` | The revision or `made_from` is empty. |
| `:empty_text` | The text for `set_translation` is empty or only white space, in Unicode's sense. |
| `:source_language` | A translation or a blank is in the source's own language. |
| `:no_source` | A translation, a blank or a correction is for a field that has no source text yet. |
| `:reused_revision` | The field has had this revision for a different source text. |
| `:translated_revision` | The new revision is neither the field's present one nor an earlier one, but one of its stored translations or blanks was made from it. |
| `:outdated_translation` | A translation or a blank would replace one that's up to date, and is neither of the same revision nor of an up-to-date one that the field had more recently. |

The last two are only given if no other reason applies. Any other text is kept as you gave it, and the last translation that's stored wins.

A record keeps the source text of each revision that a field has had. Going back to an earlier text with its own revision is fine, and brings its translations up to date again.

`:translated_revision` means that the record can't know what text was translated. Use another revision, or remove those translations first. If you know that one is right, store it again after its source.

### Corrections
- A translation that a correction keeps, blank or not, is shown to readers, and is neither reported as outdated nor listed as work. It keeps its `made_from`.
- Corrections add up. If you correct revision 2 to 3, and then to 4, a translation made from any of the three is up to date, even one that you store afterwards.
- `set_source` with another revision ends all this, even with one of those three. Only translations of that very revision are then up to date.
- A translation that was outdated stays so, unless the correction goes back to the text and revision that it was made from.
- Giving the present text and revision again, by either call, changes nothing.
- For a critical field, "up to date" has two meanings. *For readers*, a translation or a blank of any revision but the present one is outdated, and that goes for linked groups, work and backlogs too. *For edits*, corrections count as they do for any field, so being critical doesn't affect which edits are accepted.

### The order of fallbacks
A preference's *own chain* is the one that it would have alone. In it, each language is followed by its fallbacks and theirs, and keeps the place where it was first named. Several preferences stay in the reader's order, and their own chains are merged:
- Each fallback waits for every preference that's ahead of it in the own chain. It goes after whichever of those the reader put last, and before their next. So with `[fr, en]` for fr-CA, `[fr-CA, de, fr]` tries fr-CA, de, fr and en.
- Several at one place keep the order of their own chains, the earlier preference's first.
- A fallback with several places keeps the earliest.

**Where your own lists overlap, you may have to name the whole order in the first.** With `[pt, es]` for gl and `[es, en]` for pt, gl's chain is gl, pt, en, es. To have es ahead of en, give gl `[pt, es, en]`.

Making a reader takes time for each language of each own chain. That only shows if thousands of preferences each lead to thousands of fallbacks.

### How a header is read
Commas separate its items. Each is a tag or `*`, optionally followed by `;q=WEIGHT` or `;Q=WEIGHT`, and spaces and tabs around items and semicolons are ignored. A weight is 0 or 1, optionally with a point and up to three digits, and is at most 1, which is the default. An item that doesn't fit is skipped. Of the rest, only the first for each tag, or for `*`, counts.
- The *preferences* are the tags with a weight above 0, heaviest first, with ties in the header's order.
- A language is *refused* if the header's longest tag that equals it, or begins it in whole subtags, has weight 0. So `es;q=0,es-MX` refuses es-ES and not es-MX. `*;q=0` refuses nothing.

### A matched reader's chain
Two tags are *kin* if they have the same first subtag, and the same script or none. Chinese (zh) that names no script counts as Hant if its second subtag is TW, HK or MO, and otherwise as Hans. No other script is guessed, so sr isn't kin to sr-Latn. A private tag, such as x-pseudo, is kin only to itself.

A tag's *region* is its first subtag of two letters or three digits, after the language and before any extension. Tags without one get no priority by region.

1. The chain starts as that of `Reader(preferences, fallbacks)`, except that zh-TW, zh-HK and zh-MO each lead to zh-Hant in place of zh, unless you gave that tag a list of fallbacks.
2. Each published language that isn't in that chain looks there for an *anchor*: its bare language (fr for fr-FR) if that's there and is kin, and otherwise its first kin. A language that you gave an empty list of fallbacks is no anchor. If it finds one, it goes after the anchor and any kin that directly follow it. Of several at one place, those with the same region as their first kin in the starting chain go first, so `zh-Hant-TW` gets zh-TW before zh-HK. Otherwise your order holds.
3. If `*` has a weight above 0, the remaining published languages go last, in your order.
4. Every language that's unpublished or refused is dropped. What they led to stays.

### Work that's left out
A missing fr-CA is left out if fr was tried too, and a missing en if the reader was shown en-US. But it's listed if part of the group is already in that language, or if you gave the language an empty list of fallbacks.

A matched reader's work follows these rules on their final chain. So it names only published languages, and a parent that was dropped doesn't count as tried.

### JSON
A record is checked as it's read. It's refused if it has a field without its `text` or `revision`, an empty revision, a translation into its source language, one that isn't clearly a text or a blank, or two texts for one revision. A translation whose text is only white space is left out, so it's missing.

A field may also have `"earlier": {"REVISION": "TEXT"}`, with the source texts that it had before. Leave that out to forget them. A forgotten revision that a stored translation names is then refused, even for the text that it had, and it's up to you not to reuse the others.

From a correction until `set_source` gives it another revision, a field also has `"corrected": ["REVISION"]`, with the other revisions whose translations are up to date. They're listed from least to most recent, and older JSON is read in the order that it has. They stay up to date even if you leave out `earlier`. Any other field is written without it, unless it was read with one.

### What's taken on trust
- `made_from` is taken on trust. Nothing can tell that a translator worked from some other text.
- So is a correction, and so is `corrected` in JSON. If the meaning changed after all, call `set_source` with another revision, since the same one changes nothing.
- A record only knows the revisions that it has source text for, and those that its stored translations name. So it can't stop you from reusing a draft's revision for a different text, or an old revision once you've built the record afresh or read it from JSON without `earlier`. If a translation of the draft or the old text is stored after that, it passes as up to date.

## What's proved
`stet prove` proves these for every input, assuming that memory doesn't run out. The claims are in proved.stet, and beside the code that they're about.

### Results
These hold for every record, schema, chain and policy.
- Linked fields come from one language.
- A critical field shows its source text or a translation of its present revision. Under `:skip_outdated`, any other field shows one of those, or a translation that corrections have kept.
- Each group gets the first language in the chain that the policy allows, or else the source. A blank counts as a translation, and a missing one doesn't.
- The result has exactly the record's fields, each with the record's text for the language reported, and `outdated` names exactly the outdated ones.
- Each item of work really is missing or outdated, and is critical exactly if its field is.
- Every outdated translation that was shown or passed over is listed as work. So is every missing one that was passed over, unless its language's parent was tried too (fr for fr-CA), or its language is the parent of the one shown (en for en-US).
- A language's backlog has every field that's missing or outdated in it.
- `resolve` always ends, never panics, and fails only for a field that the schema doesn't list.
- `Schema` keeps the groups that it's given, and refuses them only if they repeat a name.

### Edits
Here "up to date" has its meaning for edits, which is the same for every field.
- An edit is refused exactly when one of the [reasons above](#edits-that-are-refused) applies.
- What's accepted is stored as given, and what's refused changes nothing. `remove_translation` removes and returns the one that it's asked for.
- No edit changes any other translation. Only `set_source` and `correct_source` change a source text, a revision or which revisions are up to date, and only their own field's. Given the present revision, they change nothing.
- An outdated translation only becomes up to date if its field goes back to the revision that it was made from, with the very text that the record had for that revision.
- No edit replaces an up-to-date translation, blank or not, with one that isn't. After any edits, it's only replaced by one of the same revision, or of one that the field has been given since it had that one.
- After a correction, a field's up-to-date revisions are exactly those from before and the one that it gave, which is now the most recent. The others keep their order. Until its first correction, and after `set_source` with another revision, only its present revision is up to date.
- A correction under a new revision changes neither the language that any reader gets for any field, nor which fields are reported as outdated. If the corrected field is critical, that holds outside its group.
- If you change a critical field's text, in any number of edits or corrections, no translation of the revision that you started from is shown, even one that arrives late.
- Under `:skip_outdated`, once `set_source` gives a field another revision, later corrections don't bring its old translations back, even if it isn't critical. It only shows translations of that revision, or of one that you've given the field since.
- No record has a translation that's only white space, however it was edited or read.
- A field's corrected revisions are handed to the JSON writer from least to most recent, and keep the order that the JSON reader gives them.

### Chains
These hold for `Reader(preferences, fallbacks)`, with any preferences and fallbacks.
- Building the chain ends and never panics, even if fallbacks form a cycle.
- No tag is over 255 characters, or leads to more than that many parents.
- The chain has every preference in the reader's order, and no language twice.
- The rest of the chain is exactly the parents and fallbacks that the preferences lead to. Each comes after a language that leads to it.
- Each fallback comes after all that's ahead of it in some preference's own chain. It comes before a preference if any own chain has it waiting only for earlier ones.
- A fallback only goes ahead of a language that the reader asked for if an earlier preference's own chain has it ahead of that language, or without that language.
- A group that's up to date in a language that the reader asked for is never shown in one that they put later.

These hold for a matched reader, with any header or list, published languages and fallbacks.
- Making one always ends, never panics and can't fail.
- Their chain has only published languages that they didn't refuse. So they're never shown a translation in any other, and no work is listed in one. They may still get the source text, whatever its language.
- Every published language among their preferences is in their chain, in their order, and no language is there twice.
- Given the weights that were read from a header, its preferences, their order and its refusals are exactly as described above.

## What's only tested
`stet test --scripts` tests all of these, but none is proved.

| Subject | What's only tested | Where |
|-|-|-|
| Tags | How they're read, what their errors say, and which are kin. A parent is proved to be its tag cut short at a hyphen, but which tags have one, which hyphen, and that a script is never dropped, are only tested. The proofs about chains and work rely on those. | src/language.tests |
| Headers | How tags and weights are read from the text. | src/header.tests |
| Chains | The order within an own chain, and among the fallbacks at one place. | tests/chains.tests |
| Matched chains | Which languages join besides the preferences, and where: fallbacks, kin, their order by region, and those that `*` lets in. | tests/matching.tests |
| Results | The order of fields, and which policy is the default. | tests/resolve.tests, tests/policy.tests |
| Work | Its order, that nothing is listed twice, and whether a missing translation is listed when another form of its language could stand in. | tests/work.tests |
| Edits and schemas | That they never panic or hang, since their rules are only proved for calls that return or are refused. Which reason a refusal gives, and what its error says. | tests/edits.tests, tests/corrections.tests, tests/messages.tests, src/schema.tests |
| White space | Which characters count as white space. | tests/white_space.tests |
| JSON | Reading and writing its text. | tests/json.tests, tests/corrections.tests |

Three plain models check generated cases. tests/resolve_model.tests has chains and `resolve`, with fallbacks and tags of up to three subtags. tests/matching_model.tests has headers and matched chains, and tests/edits_model.tests has sequences of edits and corrections.

Two scripts check speed. test/large_headers.stet matches each of eight kinds of 64 KB header to 200 published languages in under a second, with no fallbacks and with 200 lists of 200. test/many_corrections.stet corrects a field 100,000 times, takes it back through all those revisions, and then writes, reads and resolves it, in under ten seconds.
