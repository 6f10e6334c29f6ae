type Name = id | ideas | kids
type Names = List<Name> where 1 <= it.size <= 3

fn folder(names: Names) -> Text {
  names.map(name => if name is :ideas { "idéas/" } else { "{name.name}/" }).join("")
}

test "a skipped folder takes in just what's below it" (given: List<Names>, names: Names) {
  skipped = Skipped { folders: Set.of(given.map(one => folder(one))) }
  is_below = given.any(one => names.first_items(one.size) == one)
  expect skipped.has(folder(names) + each("", "id", "will.pdf")) == is_below
}
