// The table's two ways to undo insertions: following their trails backwards, and being copied
// beforehand. filter.stet chooses between them.

part of fingerprints

type Offset = Int where 0 <= it < slots_per_bucket

// What `Table.insert` returns. It's enough to follow that insertion backwards, however many
// fingerprints it evicted.
pub type Trail {
  // The slot that was vacant, where the last fingerprint to move came to rest.
  room: Size,
  evictions: EvictionCount = 0,
  // The last eviction was at `last_offset` in its bucket. The others were drawn from `choices`.
  choices: u64 = 0,
  last_offset: Offset = 0,
}

// Trails are kept as bytes, so that `copy_into` can reuse their memory. These say where each field
// begins. The first two are 64-bit numbers, and the others are a byte each.
const room_at = 0
const choices_at = room_at + 8
const evictions_at = choices_at + 8
const last_offset_at = evictions_at + 1
pub const trail_bytes = last_offset_at + 1

pub fn Trail.append_to(self, edit trails: List<u8>) {
  claim trails.size == old trails.size + trail_bytes and trails[..old trails.size] == old trails
  claim last_trail(trails) == self

  trails.put_le64(u64(@room))
  trails.put_le64(@choices)
  trails.push(u8(@evictions))
  trails.push(u8(@last_offset))
}

// Returns none if the bytes don't end with a trail.
fn last_trail(trails: [u8]) -> Trail? {
  start = try Size.of(trails.size - trail_bytes)
  Trail {
    room: try Size.of(trails.load_le64(start + room_at)),
    choices: trails.load_le64(start + choices_at),
    evictions: try EvictionCount.of(trails[start + evictions_at]),
    last_offset: try Offset.of(trails[start + last_offset_at]),
  }
}

// Undoes the latest insertions, given their trails. Unlike removals, that also moves back every
// fingerprint that they evicted.
//
// Careful: this has to accept any bytes as trails. Generic code calls it, so each user's release
// would have to prove a `require` or a `proved require` again, and some can't.
pub fn Table.take_back(edit self, trails: [u8]) {
  claim every before: Table {
    if (old self).leads_back_to(before, trails) { identical(self, before) }
  } by {
    if (old self).leads_back_to(before, trails) {
      same_slots_is_same_buckets(@buckets, before.buckets)
    }
  }

  claim terminates

  var left = trails
  while last_trail(left) is some(trail) and trail.room < @buckets.slot_count() {
    decreases left.size
    invariant @has_settings_of(old self) and @size == occupied_slots(@buckets)
    invariant @slots_without(left) == (old self).slots_without(trails)

    if pull_out(edit @buckets, trail).fingerprint != vacant { @size -= 1 }
    left = left[..left.size - trail_bytes]
  }
}

// Undoes a trail's evictions, from the last to the first, and returns the entry that began them.
// Each evicted fingerprint came from its other bucket, where it takes its old slot back.
fn pull_out(edit buckets: Buckets, trail: Trail) -> Entry {
  require buckets.count % 2 == 0, trail.room < buckets.slot_count()
  decreases trail.evictions
  claim buckets.count == old buckets.count and buckets.width == old buckets.width
  claim 0 <= result.bucket < buckets.count and result.fingerprint <= buckets.max_value
  claim rewound(buckets.count, (old buckets).slots(), trail)
    == Rewound { slots: buckets.slots(), entry: result }
  claim occupied_slots(buckets) == occupied_slots(old buckets) - Int(result.fingerprint != vacant)

  if trail.evictions == 0 { return exchange(edit buckets, trail.room, vacant) }

  var choices = trail.choices
  drawn = Int(splitmix.next(edit choices) % slots_per_bucket)
  offset = if trail.evictions == 1 { trail.last_offset } else { drawn }
  evicted = pull_out(edit buckets, Trail { ..trail, evictions: trail.evictions - 1, choices })
  bucket = other_bucket(buckets.count, evicted.bucket, evicted.fingerprint)
  exchange(edit buckets, bucket * slots_per_bucket + offset, evicted.fingerprint)
}

// Puts a value in a slot, and returns the entry that was there.
fn exchange(edit buckets: Buckets, slot: Int, value: u64) -> Entry {
  require buckets.count % 2 == 0, 0 <= slot < buckets.slot_count(), value <= buckets.max_value

  fingerprint = buckets.get(slot)
  put(edit buckets, slot, value)
  Entry { bucket: slot / slots_per_bucket, fingerprint }
}

// Makes a copy of the table. It allocates nothing if `memory` has room for `size_in_bytes()`.
pub fn Table.copy_into(self, take memory: List<u8>) -> Table {
  claim identical(result, self)

  buckets = Buckets.unpack(@buckets.count, @buckets.width, @packed(), memory)
  proof same_packed_is_same_buckets(buckets, @buckets)
  Table { buckets, seed: @seed, size: @size }
}

// The claims above are written in terms of these definitions.

// Whether following the trail backwards leads from this table to `before`.
pub spec fn Table.came_from(self, before: Table, trail: Trail) -> Bool {
  @has_settings_of(before)
    and @size == before.size + 1
    and trail.room < @buckets.slot_count()
    and rewound(@buckets.count, @buckets.slots(), trail).slots == before.buckets.slots()
}

// Whether following each of the trails backwards, latest first, leads from this table to `before`.
pub spec fn Table.leads_back_to(self, before: Table, trails: [u8]) -> Bool {
  @has_settings_of(before) and @slots_without(trails) == before.buckets.slots()
}

spec fn Table.slots_without(self, trails: [u8]) -> [u64] {
  all_rewound(@buckets.count, @buckets.slots(), trails)
}

// The slots from before an insertion, and the entry that it put in.
spec data Rewound { slots: List<u64>, entry: Entry }

// What `pull_out` does to the slots. It links an insertion to the later call that takes it back.
spec fn rewound(count: BucketCount, slots: [u64], trail: Trail) -> Rewound {
  require count % 2 == 0, slots.size == count * slots_per_bucket, trail.room < slots.size
  decreases trail.evictions
  claim result.slots.size == slots.size and 0 <= result.entry.bucket < count

  if trail.evictions == 0 {
    entry = Entry { bucket: trail.room / slots_per_bucket, fingerprint: slots[trail.room] }
    return Rewound { slots: slots.with_item_at(trail.room, vacant), entry }
  }

  var choices = trail.choices
  random = splitmix.next(edit choices)
  drawn = Int(random % slots_per_bucket)
  later = rewound(count, slots, Trail { ..trail, evictions: trail.evictions - 1, choices })
  bucket = other_bucket(count, later.entry.bucket, later.entry.fingerprint)
  slot = bucket * slots_per_bucket + if trail.evictions == 1 { trail.last_offset } else { drawn }
  Rewound {
    slots: later.slots.with_item_at(slot, later.entry.fingerprint),
    entry: Entry { bucket, fingerprint: later.slots[slot] },
  }
}

// What `take_back` does to the slots.
spec fn all_rewound(count: BucketCount, slots: [u64], trails: [u8]) -> [u64] {
  require count % 2 == 0, slots.size == count * slots_per_bucket
  decreases trails.size

  // A proof's lists have no limit, but `last_trail` is ordinary code, which only takes one that a
  // program could hold. The package's own proofs pass without this case, but a user's release with
  // a claim about a list doesn't.
  if trails.size > Size.max_items() { return slots }
  if last_trail(trails) is some(trail) and trail.room < slots.size {
    all_rewound(count, rewound(count, slots, trail).slots, trails[..trails.size - trail_bytes])
  } else {
    slots
  }
}
