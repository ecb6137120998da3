// Gives each allocated name a slot, and so turns tokens into events.
import ./placing { Slot, TooLarge, slot_bits }
import ./segments { Segment, Step }
import ./tokens { Name, Token, Tokens, hash, long_name, stand_in }
import ./traces { Problem }

// The token at this position names a block that it mustn't.
pub data BadName { at: Size, problem: Problem }

// `next` is the next slot in its bucket, or for a spare slot, the next of those. 0 ends a list.
type Entry { name: Name, hash: u32, next: Slot }

pub type Names {
  buckets: List<Slot>,    // Their number is a power of two, and most are empty.
  entries: List<Entry>,   // By slot.
  spare: Slot = 0,        // The latest to be freed comes first, since it's likely to be in a cache.
  long: Map<Text, Slot>,  // The names that are too long for an entry.
}

const no_entry = Entry { name: Name { low: 0, high: 0 }, hash: 0, next: 0 }

pub fn Names.new() -> Names {
  Names { buckets: List.filled(64, 0), entries: [no_entry], long: Map() }
}

// Every slot so far is below this.
pub fn Names.slot_count(self) -> Size { @entries.size }

pub simd fn Names.resolve(edit self, tokens: Tokens) -> Segment {
  list = tokens.list
  slot_limit = @entries.size + list.size
  if slot_limit >= 1 << slot_bits { fail TooLarge {} }
  while @buckets.size < 2 * slot_limit { @double_buckets() }

  var segment = Segment(list.size, slot_limit)
  for at, token in list {
    list.prefetch(at + 128)  // Another core wrote it.
    if at + 24 < list.size {
      @buckets.prefetch(@bucket(list[at + 24].hash))
      @entries.prefetch(@buckets[@bucket(list[at + 8].hash)])
    }

    slot = @resolve_any(tokens, token) else @hand_over(tokens, at)
    segment.push(Step { slot, need: token.need })
  }

  segment
}

// Deals with a token whose name was refused. That's an error unless it's a realloc that keeps its
// name, whose old block then becomes the stand-in, for the next token to free.
fn Names.hand_over(edit self, tokens: Tokens, at: Size) -> Slot {
  request = tokens.list[at]
  if request.need == 0 { fail BadName { at, problem: :not_allocated } }
  if tokens.list.get(at + 1)?.name != stand_in { fail BadName { at, problem: :still_allocated } }

  // The slot that was released last is taken first, so the old block keeps its own.
  _ = @resolve_any(tokens, Token { ..request, need: 0 })
  _ = @resolve_short(Token { ..request, name: stand_in, hash: hash(stand_in) })
  @resolve_any(tokens, request) else panic("the name has just been given up")
}

// Returns none for a free of a name that isn't allocated, or an alloc of one that is.
inline fn Names.resolve_any(edit self, tokens: Tokens, token: Token) -> Slot? {
  if token.name.high == long_name {
    @resolve_long(tokens.long_names[Int(token.name.low)], is_free: token.need == 0)
  } else {
    @resolve_short(token)
  }
}

inline fn Names.resolve_short(edit self, token: Token) -> Slot? {
  bucket = @bucket(token.hash)
  first = @buckets[bucket]
  var slot = first, earlier: Slot = 0
  if token.need > 0 {
    while slot != 0 {
      if @entries[slot].name == token.name { return none }
      slot = @entries[slot].next
    }

    slot = @take_slot()
    @entries[slot] = Entry { name: token.name, hash: token.hash, next: first }
    @buckets[bucket] = slot
    return slot
  }

  while @entries[slot].name != token.name {
    if slot == 0 { return none }
    (earlier, slot) = (slot, @entries[slot].next)
  }

  next = @entries[slot].next
  if earlier == 0 { @buckets[bucket] = next } else { @entries[earlier].next = next }
  @release(slot)
  slot
}

fn Names.resolve_long(edit self, name: Str, is_free: Bool) -> Slot? {
  if is_free {
    slot = try @long.swap_remove(name)
    @release(slot)
    return slot
  }

  if @long.has(name) { return none }
  slot = @take_slot()
  @long[name] = slot
  slot
}

inline fn Names.bucket(self, hash: u32) -> Int { hash & (@buckets.size - 1) }

inline fn Names.take_slot(edit self) -> Slot {
  slot = @spare
  if slot == 0 {
    @entries.push(no_entry)
    return Slot(@entries.size - 1)
  }

  @spare = @entries[slot].next
  slot
}

inline fn Names.release(edit self, slot: Slot) {
  @entries[slot] = Entry { ..no_entry, next: @spare }
  @spare = slot
}

fn Names.double_buckets(edit self) {
  @buckets = List.filled(2 * @buckets.size, 0)
  for slot in 1..@entries.size {
    if @entries[slot].name == no_entry.name { continue }
    @entries[slot].next = replace(edit @buckets[@bucket(@entries[slot].hash)], Slot(slot))
  }
}
