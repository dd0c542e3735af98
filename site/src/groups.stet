// Grouping by a label that people type, such as a place or a supplier.
import unicode

pub data Group<T> { key id: Text, title: Text, items: List<T> = [] }

// Capitals and stray spaces don't make another group. Groups come in alphabetical order, with the
// one that has no label last, and each keeps its items in their order.
pub fn by_label<T: Copy + Owned>(items: [T], label_of: fn(T) -> Text) -> List<Group<T>> {
  var groups = Map<Text, Group<T>>()
  for item in items {
    label = label_of(item)
    id = unicode.name_key(label)
    groups.get_or_insert(id, Group<T> { id, title: unicode.trim(label) }).items.push(item)
  }

  groups.values().sorted_by(group => (group.id.is_empty(), group.id))
}

test "labels are grouped however they're typed" {
  found = by_label<Text>(["", "Kitchen ", "desk", "kitchen"], it => it)
  expect found.map(group => "{group.title}:{group.items.size}") == ["desk:1", "Kitchen:2", ":1"]
}
