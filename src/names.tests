import json

test "names are found just as in the plain list" (list: List<Text>, others: List<Text>) {
  names = Names(list)
  for name in list + others { expect names.has(name) == list.has(name) }
  expect names.has_any(Names(others)) == others.any(name => list.has(name))
}

test "a name in common is found in lists of any two lengths" {
  (size, other_size) = (each(0, 1, 8, 9, 30), each(0, 1, 8, 9, 30))
  list = List.filled_by(size, i => "a{i}")
  others = List.filled_by(other_size, i => "A{i}")
  expect not Names(list).has_any(Names(others))
  expect Names(list + ["gold"]).has_any(Names(others + ["gold"]))
}

data Area is json.Json { regions: Names }

test "names are read and written as the list that they came from" (list: List<Text>) {
  text = "\{\"regions\":{json.encode(list)}\}"
  area = json.decode_strict<Area>(text)
  expect area.regions == Names(list) and json.encode(area) == text
}
