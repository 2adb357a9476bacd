// A list of names, such as regions or sellers, that's as quick to search however long it is.

// Reading a list this short is quicker than building an index for it.
const longest_unindexed = 8

// The list is as it was given, in any order and with any repeats. Copies share the index.
pub type Names { pub readonly list: List<Text>, index: Frozen<Set<Text>>? }
  claim if @index is some(index) {
    every name: Text { index.has(name) == @list.has(name) }
  }

pub Names is Equal

pub Names is StandIn {
  fn stand_in(self) -> List<Text> { @list }
  fn from_stand_in(take list: List<Text>) -> Names? { Names.new(list) }
}

pub fn Names.new(take list: List<Text> = []) -> Names {
  claim never panics
  claim result.list == list

  index = if list.size > longest_unindexed { Frozen.of(Set.of(list)) } else { none }
  Names { list, index }
}

pub fn Names.has(self, name: Str) -> Bool {
  claim result == @list.has(name)

  if @index is some(index) { index.has(name) } else { @list.has(name) }
}

// Whether the two have a name in common. It reads only the shorter list.
pub fn Names.has_any(self, other: Names) -> Bool {
  claim result == any name in other.list { @list.has(name) }

  if @list.size <= other.list.size {
    @list.any(name => other.has(name))
  } else {
    other.list.any(name => @has(name))
  }
}
