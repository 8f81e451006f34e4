#!/bin/sh
# A program that can be released with single insertions can be released with a list in their place.
# A user's release proves parts of the package again, with that user's hash, so the package's own
# proofs can't show that. This releases separate programs both ways, for each kind of hash and each
# thing that a user may ask to have proved, and checks their answers.
#
# Run it from the package's folder.
set -eu

package=$PWD
project=$(mktemp -d)
trap 'rm -rf "$project"' EXIT
cd "$project"
mkdir src
cp "$package/package.stet" .
echo 'fn main() {}' > src/main.stet
stet add "$package" local/cuckoo > log 2>&1 || { cat log; exit 1; }

# Sets the type of the items, two of them, their hash, and what that needs to be declared first.
choose_items() {
  type=Int first=1 second=2 needs=
  case $1 in
    converted) hash='u64(item)' ;;
    wrapped) hash='u64.wrap(item)' ;;
    keys)
      type=Key first='Key { shard: 1, row: 1 }' second='Key { shard: 1, row: 2 }'
      hash='item.shard * 1_000_003 + item.row' needs='data Key { shard: u64, row: u64 }' ;;
    names) type=Str first='"heron"' second='"otter"' hash='xxh.xxh64(item)' needs='import xxh' ;;
  esac
}

# Sets the program's first line, or a claim on its function that inserts.
choose_promise() {
  declaration= claim=
  case $1 in
    nothing) ;;
    no_panic) declaration='must not panic' ;;
    ends) declaration='must terminate' ;;
    call_returns) claim='claim never panics except ["deep recursion"]' ;;
    stores)
      claim='claim if succeeds { filter.may_contain(a) and filter.size() == old filter.size() + 2 }'
      ;;
  esac
}

write_program() {
  cat > src/main.stet <<END
$declaration

import local/cuckoo { Filter }
$needs

fn hash_item(item: $type) -> u64 { $hash }

fn add(edit filter: Filter<$type>, a: $type, b: $type) {
  $claim
  $insertion
}

fn main() {
  first = $first
  second = $second
  var filter = Filter<$type>.new(hash_item, capacity: 1000, false_positive_rate: 0.01, seed: 7)
  add(edit filter, first, second)
  Console.print("{filter.size()} {filter.may_contain(first)}")

  var loaded = Filter<$type>.load(filter.save(first), hash_item, first)
  was_removed = loaded.remove(first)
  Console.print("{was_removed} {loaded.size()} {loaded.may_contain(second)}")
}
END
}

gives_right_answers() {
  out/main > log 2>&1 && printf '2 true\ntrue 1 true\n' | cmp -s - log
}

status=0

# Takes a kind of item and a promise.
check() {
  choose_items "$1"
  choose_promise "$2"
  for insertion in 'filter.insert(a); filter.insert(b)' 'filter.insert_all([a, b])'; do
    write_program
    if stet release > log 2>&1 && gives_right_answers; then
      echo "released: $1, $2, $insertion"
    else
      echo "FAILED: $1, $2, $insertion"
      cat log
      status=1
    fi
  done
}

for items in converted keys wrapped names; do
  for promise in nothing ends stores; do check $items $promise; done
done

# The other two hashes can overflow, so their programs can't promise not to panic.
for items in wrapped names; do
  for promise in no_panic call_returns; do check $items $promise; done
done

exit $status
