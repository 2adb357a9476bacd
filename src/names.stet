// A list of names, such as regions or sellers, that's as quick to search however long it is.
import fnv

// Reading a list this short is quicker than building an index for it.
const longest_unindexed = 32

// The list is as it was given, in any order and with any repeats. Copies share the index.
pub type Names { pub readonly list: List<Text>, index: Frozen<Index>? }
  claim if @index is some(index) {
    every name: Text { index.has(name) == @list.has(name) }
  }

pub Names is Equal

pub Names is StandIn {
  fn stand_in(self) -> List<Text> { @list }
  fn from_stand_in(take list: List<Text>) -> Names? { Names.new(list) }
}

pub fn Names.new(take list: List<Text> = []) -> Names {
  claim never panics
  claim result.list == list

  index = if list.size > longest_unindexed { Frozen.of(Index.new(list)) } else { none }
  Names { list, index }
}

pub fn Names.has(self, name: Str) -> Bool {
  claim result == @list.has(name)

  if @index is some(index) { index.has(name) } else { @list.has(name) }
}

// Whether the two have a name in common. It reads only the shorter list.
pub fn Names.has_any(self, other: Names) -> Bool {
  claim result == any name in other.list { @list.has(name) }

  if @list.size <= other.list.size {
    @list.any(name => other.has(name))
  } else {
    other.list.any(name => @has(name))
  }
}

// A lookup in a Set<Text> reads three places in turn: its hash table, the entry, and the name's own
// bytes. In a large set each read is likely to miss the processor's cache. So a short name, such as
// a postal code, is held in the slot that it hashes to, where one read finds it. `others` has long
// names, and those that collide.
data Index { slots: List<ShortName?>, others: Set<Text> } where slots.size > 0

// With its size, this is 16 bytes, which keeps the slots small and quick to compare, and still fits
// a postal code or a short id. Any other length would give the same answers.
data ShortName { size: u8, bytes: [u8; 15] }

fn Index.new(names: [Text]) -> Index {
  claim every name: Text { result.has(name) == names.has(name) }

  // With this many slots, about one name in nine finds its own taken.
  var index = Index { slots: List.filled(4 * names.size + 1, none), others: Set() }
  for name in names {
    slot = slot_for(name, index.slots.size)
    if index.slots[slot] is none and ShortName.of(name) is some(short) {
      index.slots[slot] = short
    } else {
      index.others.add(name)
    }
  }

  index
}

fn Index.has(self, name: Str) -> Bool {
  ShortName.of(name) is some(short) and @slots[slot_for(name, @slots.size)] == short
    or @others.has(name)
}

fn slot_for(name: Str, slots: Size) -> Size {
  require slots > 0

  Int(fnv.hash_64(name) % u64(slots))
}

fn ShortName.of(name: Str) -> ShortName? {
  claim if result is some(short) {
    short.size == name.size and short.bytes[..name.size] == name.bytes
  }

  var bytes = [u8(0); 15]
  if name.size > bytes.size { return none }
  bytes[..name.size].copy_from(name.bytes)
  ShortName { size: u8(name.size), bytes }
}
