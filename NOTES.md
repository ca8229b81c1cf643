# Notes

## Open questions
None.

## Rules that must always hold
1. Fields that I linked always come from one language.
2. A critical field never shows a translation that was made from any revision but its present one, not even a blank one, whatever the policy and whatever was corrected. So a record never accepts two source texts for one revision of a field.
3. A translation that I left blank on purpose is shown as blank wherever a text in its place would be shown. One that's missing sends the reader on to their next language.
4. A reader gets the first language in their chain that the rules allow, and the source text if there's none.
5. Every field of my record comes back, with the very text that I gave for the language that it's said to be in.
6. If a reader is shown an outdated translation, or misses a language because of one, it's on the list of work. Nothing that's up to date is on that list, and a language's backlog has all that it lacks.
7. An edit changes only what I named, and one that's refused changes nothing.
8. A reader's chain keeps their languages in the order that they gave, whatever the fallbacks.
9. Changing a source text never makes a stored translation current, unless the record knows that it was made from that very text.
10. A translation that's up to date, blank or not, is never replaced by one that isn't, nor by one of older text, even after the record is saved and read back.
11. A matched reader is never shown a translation in a language that I don't publish, or that they refused.
12. Every published language among a matched reader's preferences is in their chain, once, in their order, whatever the fallbacks.
13. Any header at all gives a reader.
14. A translation that's up to date, blank or not, stays so through any number of corrections, unless its field is critical. After an ordinary edit to another revision, only those of that very revision are.
15. A correction never revives an outdated translation, unless that was made from the very text that the correction gives.
16. A record that I've never corrected behaves, and is written as JSON, as if there were no corrections.
17. A fallback only goes ahead of a language that the reader asked for if an earlier preference's own chain has it ahead of that language, or without that language.
18. A record never has a translation that's only white space, even if it's read from JSON.

## Decided by the owner
- A blank that's outdated, or whose group is incomplete, is passed over like any translation. So an offer that was blanked for French readers comes back in English once its source is edited, unless the edit is a correction.
- Unless a reader is matched, a tag implies no region or script. Without fallbacks, a reader of `[en, fr]` gets French when the source is en-US, zh-TW leads to zh and not to zh-Hant, and zh-Hans doesn't lead to zh.
- A record keeps its earlier source texts. So it and its JSON grow by one text for each revision, and withdrawn wording stays in them, though never in a result.
- A critical field may be blank while that blank is current.
- The work that `resolve` lists is what this reader lacked, and not the backlog of every language.
- A correction can't be withdrawn, except by an ordinary edit to another revision. Undoing an ordinary edit doesn't restore the corrections that it ended.
- `corrected` in JSON is taken on trust, and doesn't stop a forgotten revision from being reused.
- Kin may come ahead of my own fallbacks: with `[en]` for pt-PT, a matched reader tries pt-BR before en.
- A parent stands in for a form of it on the list of work, and the other way round, even if they aren't kin, as zh and zh-TW aren't.

## Other rules
- A translation of "" is refused, since it could mean either missing or blank. Zero-width characters, such as U+200B, aren't white space, so a translation of only those is kept.
- JSON that's refused for another reason is still refused if the translation at fault is only white space, such as one into the source language.
- A translation into the source language is refused, and so is one of a field that has no source text yet.
- Source text may be empty, and its translations can still be missing. To need none, leave the field out of the record.
- A correction that goes back to an earlier revision adds only that one to those that count. Any that were once corrected into it stay outdated.
- A correction that gives an earlier text under a new revision doesn't revive that text's translations.
- Two records are only equal if their corrected revisions are in the same order.
- A schema's field that a record doesn't have is left out of the result, even if it's critical, and doesn't hold back its group.
- The source language is used at its own place in the chain, ahead of languages that the reader likes less.
- A preference keeps the place where the reader first put it: `[de-CH, fr, de]` and `[fr, de, fr]` both try fr before de.
- Linked fields need the very same tag, so a group isn't split between fr-CA and fr.
- Edits treat a critical field like any other. So its translation of a corrected revision is outdated for readers, but is still protected as one that's up to date.
- A critical field doesn't make the rest of its group critical.
- Only a tag's shape is checked. Old and new codes for one language, such as iw and he, are different unless a fallback joins them.
- For kinship, a tag's script is its first subtag of four characters that begins with a letter, after the language and before any extension. So zh-yue-Hant names one, and de-1996 and en-u-ca-thai don't.
- A refusal goes by spelling, and not by kinship: `zh-TW;q=0` doesn't refuse zh-Hant, and `zh-TW,zh;q=0` does.
- A language with an empty list of fallbacks is no anchor, but it still counts among the kin that directly follow one, can be the first kin whose region goes first, and can itself join a chain as kin or by `*`.
