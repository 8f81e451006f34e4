// How a list is inserted, so that a refusal can undo it. Start reading here, and go on in
// table.stet, which has the table's side.
//
// Each insertion leaves a short trail, from which it can be taken back. If a list's trails would
// take more memory than the table does, a backup of the table is kept in their place.

part of cuckoo

// Copying this much of the table takes about as long as inserting an item.
const bytes_copied_per_item = 512

// Does the work of `insert_all`, whose claims cover it.
inline fn Filter.insert_or_undo(edit self, items: [T]) fails InsertAllError {
  var trails = List<u8>()
  trails.reserve_exact(min(items.size * trail_bytes, @size_in_bytes()))
  if items.size * trail_bytes <= @size_in_bytes() { return @insert_with_trails(items, edit trails) }

  // This list needs a backup, but making one now would make an early refusal slow. So enough items
  // to pay for it are tried first. They're taken back, since the backup overwrites their trails.
  @insert_with_trails(items[..@size_in_bytes() / bytes_copied_per_item], edit trails)
  @stored.take_back(trails)
  @insert_with_backup(items, scratch: trails)
}

// Undoes a refused list by taking back each insertion. One that goes in leaves its `trails`.
fn Filter.insert_with_trails(edit self, items: [T], edit trails: List<u8>) fails InsertAllError {
  claim if fails { identical(self, old self) } else { @has_gained(items, old self) }
  claim if succeeds { identical(self, (old self).one_at_a_time(items)) }
  claim if fails refusal { (old self).refuses(items, refusal) }
  claim if succeeds { @stored.leads_back_to(old @stored, trails) }

  trails.clear()
  for position, item in items {
    // The items before this one have gone in, just as single insertions would put them.
    invariant @has_gained(items[..position], old self)
    invariant identical(self, (old self).one_at_a_time(items[..position]))
    invariant @stored.leads_back_to(old @stored, trails)

    spec earlier = self
    @insert_returning_trail(item).append_to(edit trails) catch reason {
      @stored.take_back(trails)
      fail InsertAllError { position, reason }
    }

    proof @gains_add_up(earlier, old self, items, position)
  }
}

// Undoes a refused list by putting back a copy of the whole table, which it makes in `scratch`.
fn Filter.insert_with_backup(edit self, items: [T], take scratch: List<u8>) fails InsertAllError {
  claim if fails { identical(self, old self) } else { @has_gained(items, old self) }
  claim if succeeds { identical(self, (old self).one_at_a_time(items)) }
  claim if fails refusal { (old self).refuses(items, refusal) }

  backup = @stored.copy_into(scratch)
  for position, item in items {
    // The items before this one have gone in, just as single insertions would put them.
    invariant @has_gained(items[..position], old self)
    invariant identical(self, (old self).one_at_a_time(items[..position]))

    spec earlier = self
    _ = @insert_returning_trail(item) catch reason {
      @stored = backup
      fail InsertAllError { position, reason }
    }

    proof @gains_add_up(earlier, old self, items, position)
  }
}

// Does what `insert` does, and returns the trail. It has the claims that a list's proof needs,
// which would burden every user's proof if `insert` had them.
fn Filter.insert_returning_trail(edit self, item: T) -> Trail fails InsertError {
  claim if fails { identical(self, old self) } else { @has_gained([item], old self) }
  claim if succeeds { identical(self, (old self).with_item(item)) }
  claim if fails reason { (old self).with_item(item) fails reason }
  claim if succeeds { @stored.came_from(old @stored, result) }

  @stored.insert(@hash(item))
}
