// Which fields a kind of record may have, and which of them are linked or critical.

// A critical field never uses a translation of outdated text.
pub data Field { name: Text, is_critical: Bool = false }

// The fields of a group are linked, so they always come from one language.
pub type Schema { pub readonly groups: List<List<Field>>, pub readonly group_of: Map<Text, Size> }

pub data RepeatedField { name: Text }

pub RepeatedField is Shown {
  fn text(self) -> Text { "the field \"{@name}\" is in the schema twice" }
}

// A field that isn't linked to any other is a group of one.
pub fn Schema.new(take groups: List<List<Field>>) -> Schema fails RepeatedField {
  var group_of = Map<Text, Size>()
  for at, group in groups {
    for field in group {
      if group_of.has(field.name) { fail RepeatedField { name: field.name } }
      group_of[field.name] = at
    }
  }

  Schema { groups, group_of }
}
