# Reviews

## 2027-01-08, at 1104839
**I found no bug.**

### What I tried
I built a separate program that adds this package and calls it, and didn't commit it.
- **A model of my own, in Python,** agreed on 180,000 chains, 320,000 edits and corrections, and 80,000 results under the three policies. The cases had tied weights, damaged headers, refusals, cycles of fallbacks, scripts, private tags and empty groups. Names, texts and revisions had quotes, NULs and emoji, or were empty. 32,000 of those records read back from JSON unchanged.
- **JSON** that was cut short at each character, given twice, or had a repeated member was refused.
- **Size.** 200,000 fields (linked or not), revisions, languages or fallbacks each took under a second, as did a text of 30 MB. The slowest header of 64 KB took 0.06 s, and of 1 MB, 1 s.

### For the owner to decide
Each of these does what a ticket, README.md or NOTES.md says, but could hurt a user. The source is en, the reader is [fr], and the warning is critical. In the first four, French readers are shown "Immersible." for the source "Do not immerse.", with nothing outdated and no work.

1. **A mistaken correction keeps an old warning, even when it's done again as an ordinary edit.** The warning is "Safe to immerse." at 1, with "Immersible." from 1. Correct it to "Do not immerse." at 2. Then see the mistake, and call `set_source` with that text at 2. It succeeds and changes nothing. It takes another revision, so someone whose revisions are hashes has to set the old text and then the new one. Should corrections keep a critical field's translations (the open question in NOTES.md), and should there be a way to withdraw one?
2. **A rewording that's made in JSON passes as a correction.** Read a warning of "Do not immerse." at 3, with "Immersible." from 1, and a `"corrected": ["1"]` that's left over from a typo. Before corrections, a program that changed `text` and `revision` in the JSON put every translation out of date. Now it has to remove `corrected` too. Should such JSON be noticed?
3. **A draft's translation passes for the final text's.** The warning is at 1, with current French. "Immersible.", from a draft numbered 2, is refused. The final text, "Do not immerse.", is set at 2. The refused translation is sent again, and is accepted. Should README.md advise hashes for critical fields?
4. **A forgotten revision can be reused, even while `corrected` names it.** Read a warning at 2 with `"corrected": ["1"]`, and no `earlier` or translations. "Do not immerse." at 1 is accepted, and so is a late "Immersible." from the old 1. Should a revision in `corrected` be refused, as one that a translation names is?
5. **A correction lets a late translation overwrite a newer blank.** Correct an offer from 1 to 2, and blank it in French from 2. "Gratuit" from 1 is refused. Correct the offer again, to 3, and the same "Gratuit" replaces the blank and is shown. Should the newer one stay?
6. **Undoing an edit brings back a blanked offer.** Blank an offer in French from 1, and correct it to "Free delivery" at 2. Set "Oops" at 3, and then "Free delivery" at 2 again. French readers now get the English offer, and the blank is listed as outdated. Should going back restore what counted then?
7. **A warning that's translated as one space is shown as that,** with no work, though "" is refused. Should text that's only spaces be refused too?
8. **A record without its critical field resolves with no sign of it.** One that has only a title gives no warning, no error and no work for the warning. Should that be reported?
9. **A reader can get a script that they refused.** With zh-CN and zh-TW published, `zh-TW,zh;q=0.9,zh-Hans;q=0` gives the chain zh-TW, zh-CN, since refusals go by spelling. Should they go by kinship?

### What's called proved
README.md said that it's proved exactly when each edit succeeds, and when a schema is refused. Those claims say nothing of a call that panics. In a scratch copy, I made `set_source`, `correct_source` and `Schema` panic on some valid input, and dropped the test for an empty `made_from`. Their claims, and those of `set_translation` and `set_blank`, were all still proved. I saw no panic in the program as it's committed. I found no other sentence there that says more than its claims do.
