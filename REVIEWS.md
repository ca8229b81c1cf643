# Reviews

## 2027-01-08, at 1104839
**I found no bug.**

### What I tried
I built a separate program that adds this package and calls it, and didn't commit it.
- **A model of my own, in Python,** agreed on 180,000 chains, 320,000 edits and corrections, and 80,000 results under the three policies. The cases had tied weights, damaged headers, refusals, cycles of fallbacks, scripts, private tags and empty groups. Names, texts and revisions had quotes, NULs and emoji, or were empty. 32,000 of those records read back from JSON unchanged.
- **JSON** that was cut short at each character, given twice, or had a repeated member was refused.
- **Size.** 200,000 fields (linked or not), revisions, languages or fallbacks each took under a second, as did a text of 30 MB. The slowest header of 64 KB took 0.06 s, and of 1 MB, 1 s.

### For the owner to decide
Each of these does what a ticket, README.md or NOTES.md says, but could hurt a user. The source is en, the reader is [fr], and the warning is critical. In the first four, French readers are shown "Immersible." for the source "Do not immerse.", with nothing outdated and no work.

1. **A mistaken correction keeps an old warning, even when it's done again as an ordinary edit.** The warning is "Safe to immerse." at 1, with "Immersible." from 1. Correct it to "Do not immerse." at 2. Then see the mistake, and call `set_source` with that text at 2. It succeeds and changes nothing. It takes another revision, so someone whose revisions are hashes has to set the old text and then the new one. Should corrections keep a critical field's translations (the open question in NOTES.md), and should there be a way to withdraw one?
2. **A rewording that's made in JSON passes as a correction.** Read a warning of "Do not immerse." at 3, with "Immersible." from 1, and a `"corrected": ["1"]` that's left over from a typo. Before corrections, a program that changed `text` and `revision` in the JSON put every translation out of date. Now it has to remove `corrected` too. Should such JSON be noticed?
3. **A draft's translation passes for the final text's.** The warning is at 1, with current French. "Immersible.", from a draft numbered 2, is refused. The final text, "Do not immerse.", is set at 2. The refused translation is sent again, and is accepted. Should README.md advise hashes for critical fields?
4. **A forgotten revision can be reused, even while `corrected` names it.** Read a warning at 2 with `"corrected": ["1"]`, and no `earlier` or translations. "Do not immerse." at 1 is accepted, and so is a late "Immersible." from the old 1. Should a revision in `corrected` be refused, as one that a translation names is?
5. **A correction lets a late translation overwrite a newer blank.** Correct an offer from 1 to 2, and blank it in French from 2. "Gratuit" from 1 is refused. Correct the offer again, to 3, and the same "Gratuit" replaces the blank and is shown. Should the newer one stay?
6. **Undoing an edit brings back a blanked offer.** Blank an offer in French from 1, and correct it to "Free delivery" at 2. Set "Oops" at 3, and then "Free delivery" at 2 again. French readers now get the English offer, and the blank is listed as outdated. Should going back restore what counted then?
7. **A warning that's translated as one space is shown as that,** with no work, though "" is refused. Should text that's only spaces be refused too?
8. **A record without its critical field resolves with no sign of it.** One that has only a title gives no warning, no error and no work for the warning. Should that be reported?
9. **A reader can get a script that they refused.** With zh-CN and zh-TW published, `zh-TW,zh;q=0.9,zh-Hans;q=0` gives the chain zh-TW, zh-CN, since refusals go by spelling. Should they go by kinship?

### What's called proved
README.md said that it's proved exactly when each edit succeeds, and when a schema is refused. Those claims say nothing of a call that panics. In a scratch copy, I made `set_source`, `correct_source` and `Schema` panic on some valid input, and dropped the test for an empty `made_from`. Their claims, and those of `set_translation` and `set_blank`, were all still proved. I saw no panic in the program as it's committed. I found no other sentence there that says more than its claims do.

## 2027-01-08, a second review, at f0a0ca5
**I found one bug.**

### The bug: asking for French gets a reader English
- **Input.** The source is en. The warning is "Do not immerse." at 1, with the fr "Ne pas immerger." from 1. I publish en and fr, and give fr-CA the fallbacks `[fr, en]`. The reader's header is an ordinary one, `fr-CA,fr;q=0.9`.
- **The right answer** is "Ne pas immerger.", in fr, which the header `fr-CA` does get. My fallbacks put French ahead of English, and the reader asked for French and not for English. Nobody put English first.
- **The program** makes the chain en, fr, and shows "Do not immerse." under every policy, with no work. `Reader.match_preferences` does the same for `[fr-CA, fr]`. `Reader([fr-CA, fr], fallbacks)` shows English too, by the chain fr-CA, en, fr.

The written rules lead to this answer, so the fault is in them as well as in the code. NOTES.md says that a language keeps the place where it was first named, and README.md calls it proved that each fallback comes before the reader's next preference. I count it as a bug because no owner would want the result.

A case that's like it needs only fallbacks. With `[pt]` for gl and `[es, en]` for pt, a reader of `[gl]` gets a record's Spanish. Make gl's list `[pt, es]`, and the chain is gl, pt, en, es, so they get its English source.

### What I tried
The first review compared the program with a model of its rules. I looked for answers that are wrong whatever the rules say, through a caller that I didn't commit.
- **Changing one argument,** in 20,000 cases. No answer changed with the spelling of tags, the order of JSON's members, repeated languages, a header in place of a list, or unpublished translations. A matched reader's work was always in a published language's backlog.
- **Doing the listed work** in those cases. All 73,000 items were accepted, and nobody's language got worse. In 255 cases more work then appeared, each time for a language that another form of it had stood in for, as README.md allows.
- **Saved records.** JSON that was written by five earlier commits, back to the first that had JSON, still reads. I read 30 odd documents (nulls, escaped or respelled repeats, half a surrogate pair) in six ways, some inside other JSON, and none got past a record's checks.
- **Two sizes at once.** 100,000 edits of a field with 2,000 languages took 0.1 s. Writing and reading 50,000 records took 0.2 s, and resolving them with a schema of 1,000 fields, 2.4 s. 2,000 tasks that shared a record and a reader agreed. A reader who isn't matched costs the most: 13,000 preferences against 200 fields list 2.6 million items of work, in 0.4 s.

### For the owner to decide
These go on from the first review's nine. Each does what a ticket, README.md or NOTES.md says. The source is en unless it's given.

10. **One region's blank hides a critical warning from another.** Publish es-ES and then es-MX, blank the warning in es-ES, and translate it in es-MX. `es-AR` gets "", with no work. So does `es-MX` while its own is missing, though that's listed. Should a critical field's blank reach kin?
11. **A draft's translation is shown before its source is.** An offer is "Free delivery" at 1, with "Moitié prix" stored from a draft numbered 2. Under `:prefer_current` and `:allow_outdated`, [fr] is offered half price, marked as outdated. Should a revision that the field has never had be passed over under every policy?
12. **Kin come ahead of my own fallbacks.** Publish en, pt-PT and pt-BR, and give pt-PT the fallbacks `[en]`. A matched reader of `pt-PT` tries pt-PT, pt-BR, en, and gets Brazilian text, where a plain one gets English. Should an entry keep kin out, or behind it?
13. **A Chinese reader gets another region, though theirs is published.** With zh-HK and then zh-TW, `zh-Hant-TW` gets Hong Kong's text. With zh-Hant-TW and then zh-Hant-HK, `zh-HK` gets Taiwan's. Should kin of the same region go first?
14. **A reader gets the other Chinese script, and no work is listed.** With zh and zh-TW published and only zh translated, `zh-TW,zh;q=0.9` gets zh. With a zh-TW source and nothing in zh, `zh-CN,zh;q=0.9` gets zh-TW. Only the backlog shows the gap. Should a language that isn't kin stand in?
15. **A Serbian reader gets no Serbian.** With sr-Cyrl and sr-Latn published and translated, `sr-RS,sr;q=0.9` gets English and no work. Should README.md advise a fallback from sr?
