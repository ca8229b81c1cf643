// Names one version of a field's source text. It may be a counter, a date or a hash, since
// revisions are only compared for equality. It can't be empty, or two revisions that were both
// left unset would make an outdated translation look up to date.
pub type Revision = Text where not it.is_empty(), "can't be empty"
