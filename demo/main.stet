// A network monitor tracks connections as they open and close, and flags packets that belong to
// none of them.

import cuckoo { Filter }
import xxh

data Connection { address: u32, client_port: u16 }

fn hash_connection(connection: Connection) -> u64 {
  xxh.xxh64(concat([connection.address.le_bytes(), connection.client_port.le_bytes()]))
}

// The demo's traffic comes from 10.0.x.x, with 100 connections from each address.
fn connection_number(n: Int) -> Connection {
  Connection { address: u32(0x0a00_0000 + n / 100), client_port: u16(50_000 + n % 100) }
}

fn report(open: Filter<Connection>, label: Str, from: Int, to: Int) {
  var flagged = 0
  for n in from..to {
    if not open.may_contain(connection_number(n)) { flagged += 1 }
  }

  Console.print("Packets on {label} connections: {flagged} of {to - from} flagged")
}

fn main() {
  var open =
    Filter<Connection>.new(hash_connection, capacity: 10_000, false_positive_rate: 0.01, seed: 7)

  // A failed insertion ends the demo. A program that carries on has to remember that connection
  // some other way, since the filter may deny it, and it mustn't be removed.
  for n in 0..10_000 { open.insert(connection_number(n)) }
  Console.print("{open.size()} connections opened, and are tracked in {open.size_in_bytes()} bytes")
  report(open, "open", 0, 10_000)
  report(open, "unknown", 10_000, 20_000)

  // Each of these was inserted. Removing one that wasn't, as on a stray reset packet, could take
  // another connection's fingerprint.
  for n in 0..4000 { _ = open.remove(connection_number(n)) }
  Console.print("Some have closed, and {open.size()} are left")
  report(open, "open", 4000, 10_000)
  report(open, "closed", 0, 4000)
}
