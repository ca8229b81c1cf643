// Which fields a kind of record may have, and which of them are linked or critical.

// A critical field never uses a translation of outdated text.
pub data Field { name: Text, is_critical: Bool = false }

// The fields of a group are linked, so they always come from one language.
pub type Schema { pub readonly groups: List<List<Field>>, pub readonly group_of: Map<Text, Size> }
  claim every at, group in @groups {
    every field in group { @group_of.get(field.name) == at }
  }

  claim every name, at in @group_of {
    at < @groups.size and any field in @groups[at] { field.name == name }
  }

pub data RepeatedField { name: Text }

pub RepeatedField is Shown {
  fn text(self) -> Text { "the field \"{@name}\" is in the schema twice" }
}

// A field that isn't linked to any other is a group of one.
pub fn Schema.new(take groups: List<List<Field>>) -> Schema fails RepeatedField {
  claim if succeeds { result.groups == old groups }
  claim succeeds == has_distinct_names(old groups)

  var group_of = Map<Text, Size>()
  for at, group in groups {
    for next, field in group {
      invariant group[..next].all_distinct(each => each.name)
      invariant every done in group[..next] { not is_listed(groups[..at], done.name) }
      invariant every name: Text {
        group_of.has(name)
          == (is_listed(groups[..at], name) or any done in group[..next] { done.name == name })
      }

      if group_of.has(field.name) { fail RepeatedField { name: field.name } }
      group_of[field.name] = at
    }
  }

  Schema { groups, group_of }
}

spec fn has_distinct_names(groups: [List<Field>]) -> Bool {
  every at, group in groups {
    group.all_distinct(field => field.name)
      and every field in group { not is_listed(groups[..at], field.name) }
  }
}

spec fn is_listed(groups: [List<Field>], name: Text) -> Bool {
  any group in groups {
    any field in group { field.name == name }
  }
}
