// What README.md gives people to copy or to rely on.

import cuckoo { Filter }
import unicode
import xxh
import ./helpers { hash_name, hash_number }

const readme: [u8] = embed "../README.md"

// The text that README.md's example declares as its `sample`.
fn example_sample() -> Text {
  declared = readme.utf8_lossy().lines().filter_map(line => {
    rest = try line.strip_prefix(`const sample = "`)
    Text(try rest.strip_suffix(`"`))
  })

  [sample] = declared else panic("README.md has to declare exactly one sample")
  sample
}

fn herons() -> List<Text> { List.filled_by(1000, n => "Heron{n}") }

fn saved_herons() -> List<u8> {
  var seen = Filter<Str>.new(hash_name, capacity: 1000, false_positive_rate: 0.01, seed: 7)
  seen.insert_all(herons())
  seen.save(example_sample())
}

fn hash_lowered(name: Str) -> u64 { hash_name(name.lower_ascii()) }
fn hash_trimmed(name: Str) -> u64 { hash_name(name.trim()) }

test "the example's sample shows a hash that has come to lower the case or trim spaces" {
  bytes = saved_herons()
  sample = example_sample()
  expect Filter<Str>.load(bytes, hash_lowered, sample) fails :different_hash
  expect Filter<Str>.load(bytes, hash_trimmed, sample) fails :different_hash

  loaded = Filter<Str>.load(bytes, hash_name, sample)
  expect herons().all(name => loaded.may_contain(name))
}

fn tidied_forms(name: Str) -> List<Text> {
  [
    name.lower_ascii(),
    name.upper_ascii(),
    unicode.lower(name),
    unicode.upper(name),
    name.trim(),
    name.trim_start(),
    name.trim_end(),
    name.replace(" ", ""),
    unicode.nfd(name),
    unicode.name_key(name),
  ]
}

test "the example's sample tells apart all the usual ways to tidy a name before it's hashed" {
  sample = example_sample()
  hashes = tidied_forms(sample).map(form => hash_name(form)) + [hash_name(sample)]
  expect Set.of(hashes).size == hashes.size
}

fn hash_well(number: Int) -> u64 { xxh.xxh64(u64.wrap(number).le_bytes()) }

// Stores 500,000 multiples of 2^30 + 1, and counts how many of the next 500,000 are reported.
fn false_positives_of_multiples(take hash: fn(Int) -> u64) -> Int {
  stride = (1 << 30) + 1
  var filter = Filter<Int>.new(hash, capacity: 500_000, false_positive_rate: 0.0075, seed: 7)
  for n in 0..500_000 { filter.insert(n * stride) }
  var count = 0
  for n in 500_000..1_000_000 { count += Int(filter.may_contain(n * stride)) }
  count
}

test "integers that are their own hashes can get four times the rate, where a good hash doesn't" {
  set_time_limit(120s)
  expect false_positives_of_multiples(hash_number) == 14_873
  expect false_positives_of_multiples(hash_well) == 3698
}
