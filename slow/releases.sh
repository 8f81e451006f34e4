#!/bin/sh
# Releases separate programs that add the package and insert a list, and checks their answers. A
# user's release proves parts of the package again, with that user's hash, so the package's own
# proofs can't show that it will pass. Run this from the package's folder.
set -eu

package=$PWD
project=$(mktemp -d)
trap 'rm -rf "$project"' EXIT
cd "$project"
mkdir src
cp "$package/package.stet" .
echo 'fn main() {}' > src/main.stet
stet add "$package" local/cuckoo > log 2>&1 || { cat log; exit 1; }

# Sets the type of the items, two of them, their hash, and what that needs to be declared first.
choose_items() {
  type=Int first=1 second=2 needs=
  case $1 in
    converted) hash='u64(item)' ;;
    wrapped) hash='u64.wrap(item)' ;;
    keys)
      type=Key first='Key { shard: 1, row: 1 }' second='Key { shard: 1, row: 2 }'
      hash='item.shard * 1_000_003 + item.row' needs='data Key { shard: u64, row: u64 }' ;;
    names) type=Str first='"heron"' second='"otter"' hash='xxh.xxh64(item)' needs='import xxh' ;;
  esac
}

write_program() {
  cat > src/main.stet <<END
$declaration

import local/cuckoo { Filter }
$needs

fn hash_item(item: $type) -> u64 { $hash }

fn main() {
  first = $first
  second = $second
  var filter = Filter<$type>.new(hash_item, capacity: 1000, false_positive_rate: 0.01, seed: 7)
  filter.insert_all([first, second])
  Console.print("{filter.size()} {filter.may_contain(first)}")

  var loaded = Filter<$type>.load(filter.save(first), hash_item, first)
  was_removed = loaded.remove(first)
  Console.print("{was_removed} {loaded.size()} {loaded.may_contain(second)}")
}
END
}

status=0

# Takes the kind of item, and the program's first line.
check() {
  choose_items "$1"
  declaration=$2
  write_program
  if stet release > log 2>&1 && out/main > log 2>&1 && printf '2 true\ntrue 1 true\n' | cmp -s - log
  then
    echo "released: $*"
  else
    echo "FAILED: $*"
    cat log
    status=1
  fi
}

check converted ''
check keys ''
check wrapped 'must not panic'
check names 'must not panic'
exit $status
