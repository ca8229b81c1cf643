# Notes

## Open questions
- **May a critical field be deliberately blank?** The spec says that a blank stops the fallback, and makes no exception. So a blank warning is shown as blank, but only while it was made from the current text.
- **Whose work is the "list of translation work"?** It's taken to be what this reader lacked, and not the backlog of every language.

## Rules that must always hold
1. Fields that I linked always come from one language.
2. A critical field never shows a translation of outdated text, not even a blank one, whatever the policy.
3. A translation that I left blank on purpose is shown as blank. One that's missing sends the reader on to their next language.
4. A reader gets the first language in their chain that the rules allow, and the source text if there's none.
5. Every field of my record comes back, with the very text that I gave for the language that it's said to be in.
6. If a reader is shown an outdated translation, or misses a language because of one, it's on the list of work. Nothing that's up to date is on that list.
