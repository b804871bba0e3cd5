// Finds events by their names. It's a hash table that holds no names itself, which makes it
// smaller and faster than a Map.
import ./timetable { Event }

// `event` is one more than the event's position, or 0 in an empty slot.
data Slot { event: u32 = 0, hash: u32 = 0 }

pub type Names { text: [u8], events: [Event], slots: List<Slot> }

// Returns a table with room for all of `events`, whose names are in `text`, but with none added
// yet.
pub fn Names.new(text: [u8], events: [Event]) -> Names {
  Names { text, events, slots: List.filled(2 << events.size.bit_width(), Slot {}) }
}

// Returns false if an event with the same name has been added.
pub fn Names.add(edit self, event: Size) -> Bool {
  hash = hash_of(@name(event))
  at = @slot_for(@name(event), hash)
  if @slots[at].event != 0 { return false }
  @slots[at] = Slot { event: u32(event + 1), hash }
  true
}

pub fn Names.find(self, name: [u8]) -> u32? {
  @slots[@slot_for(name, hash_of(name))].event.checked_sub(1)
}

inline fn Names.name(self, event: Size) -> [u8] {
  @text[@events[event].name.start..@events[event].name.end]
}

// The slot that has this name, or else the empty one where it belongs.
inline fn Names.slot_for(self, name: [u8], hash: u32) -> Size {
  var at = Int(hash) & (@slots.size - 1)
  loop {
    slot = @slots[at]
    if slot.event == 0 or (slot.hash == hash and @name(slot.event - 1) == name) { return at }
    at = (at + 1) & (@slots.size - 1)
  }
}

inline fn hash_of(name: [u8]) -> u32 {
  var hash = u64(name.size)
  for at in 0..name.size - 8 by 8 { hash = mixed(hash ^ name.load_le64(at)) }
  u32.wrap(mixed(mixed(hash ^ name.last_items(8).load_le64_padded())))
}

inline fn mixed(word: u64) -> u64 {
  golden_ratio: u64 = 0x9e37_79b9_7f4a_7c15
  (word *% golden_ratio) ^ word.mul_high(golden_ratio)
}
