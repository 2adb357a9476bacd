import json

test "names are found just as in the plain list" (list: List<Text>, others: List<Text>) {
  for padding in [0, longest_unindexed] {
    padded = list + List.filled_by(padding, i => "{i}")
    names = Names(padded)
    for name in padded + others { expect names.has(name) == padded.has(name) }
    expect names.has_any(Names(others)) == others.any(name => padded.has(name))
  }
}

test "a name in common is found in lists of any two lengths" {
  sizes = [0, 1, longest_unindexed, longest_unindexed + 1, 100]
  (size, other_size) = (each(sizes), each(sizes))
  list = List.filled_by(size, i => "a{i}")
  others = List.filled_by(other_size, i => "A{i}")
  expect not Names(list).has_any(Names(others))
  expect Names(list + ["gold"]).has_any(Names(others + ["gold"]))
}

test "indexed names that differ only in their length or their last byte stay apart" {
  last = each("x", "\0")
  names = Names(List.filled_by(2 * longest_unindexed, i => "x".repeat(2 * i) + last))
  for size in 0..24 {
    expect names.has("x".repeat(size) + last) == (size % 2 == 0)
    expect not names.has("x".repeat(size) + "y")
    expect not names.has("x".repeat(size) + last + "\0")
  }
}

data Area is json.Json { regions: Names }

test "names are read and written as the list that they came from" (list: List<Text>) {
  text = "\{\"regions\":{json.encode(list)}\}"
  area = json.decode_strict<Area>(text)
  expect area.regions == Names(list) and json.encode(area) == text
}
