# Notes

## Open questions
None.

## Rules that must always hold
1. Fields that I linked always come from one language.
2. A critical field never shows a translation that was made from any revision but its present one, not even a blank one, whatever the policy and whatever was corrected. So a record never accepts two source texts for one revision of a field.
3. A translation that I left blank on purpose is shown as blank wherever a text in its place would be shown, even for a critical field. One that's missing sends the reader on to their next language.
4. A reader gets the first language in their chain that the rules allow, and the source text if there's none.
5. Every field of my record comes back, with the very text that I gave for the language that it's said to be in.
6. If a reader is shown an outdated translation, or misses a language because of one, it's on the list of work. Nothing that's up to date is on that list, and a language's backlog has all that it lacks.
7. An edit changes only what I named, and one that's refused changes nothing.
8. No change of source text, whether it's a correction or not, brings an outdated translation up to date, unless the record knows that it was made from that very text.
9. A translation that's up to date, blank or not, is never replaced by one that isn't, nor by one of older text, even after the record is saved and read back.
10. A translation that's up to date, blank or not, stays so through any number of corrections, unless its field is critical. After an ordinary edit to another revision, only those of that very revision are.
11. A record never has a translation that's only white space, even if it's read from JSON.
12. Whatever the fallbacks, a reader's chain has the languages that they asked for, once each and in their order. For a matched reader, that goes for the published ones. A fallback only goes ahead of one of them if an earlier preference's own chain has it ahead of that language, or without that language.
13. A matched reader is never shown a translation in a language that I don't publish, or that they refused.
14. Any header at all gives a reader.

## Other rules
The owner has decided these:
- A blank that's outdated, or whose group is incomplete, is passed over like any translation. So an offer that was blanked for French readers comes back in English once its source is edited, unless the edit is a correction.
- A record and its JSON grow by one text for each revision, and withdrawn wording stays in them, though never in a result.
- Undoing an ordinary edit doesn't restore the corrections that it ended.
- `corrected` in JSON doesn't stop a forgotten revision from being reused.
- Kin may come ahead of my own fallbacks: with `[en]` for pt-PT, a matched reader tries pt-BR before en.
- A parent stands in for a form of it on the list of work, and the other way round, even if they aren't kin, as zh and zh-TW aren't.

Its programmers have decided these:
- Zero-width characters, such as U+200B, aren't white space, so a translation of only those is kept.
- JSON that's refused for another reason is still refused if the translation at fault is only white space, such as one into the source language.
- Source text may be empty, and its translations can still be missing. To need none, leave the field out of the record.
- Two records are only equal if their corrected revisions are in the same order.
- A schema's field that a record doesn't have doesn't hold back its group, and nothing reports it, even if it's critical.
- A critical field doesn't make the rest of its group critical.
- The source language is used at its own place in the chain, ahead of languages that the reader likes less.
- A preference keeps the place where the reader first put it: `[de-CH, fr, de]` and `[fr, de, fr]` both try fr before de.
- Only a tag's shape is checked. Old and new codes for one language, such as iw and he, are different unless a fallback joins them.
- For kinship, a tag's script is its first subtag of four characters that begins with a letter, after the language and before any extension. So zh-yue-Hant names one, and de-1996 and en-u-ca-thai don't.
- Kinship plays no part in a header's refusals: `zh-TW;q=0` doesn't refuse zh-Hant, and `zh-TW,zh;q=0` does.
- A language with an empty list of fallbacks still counts among the kin that directly follow an anchor, can be the first kin whose region goes first, and can itself join a chain as kin or by `*`.
