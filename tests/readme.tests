// What README.md gives people to copy or to rely on.

import cuckoo { Filter }
import unicode
import ./samples { hash_name }

const readme: [u8] = embed "../README.md"

// The first text in quotes on a line that names the sample.
fn example_sample() -> Text {
  for line in readme.utf8_lossy().lines() {
    if line.contains("sample") and line.split('"').get(1) is some(sample) { return sample }
  }

  panic("README.md has no sample")
}

fn herons() -> List<Text> { List.filled_by(1000, n => "Heron{n}") }

fn saved_herons() -> List<u8> {
  var seen = Filter<Str>.new(hash_name, capacity: 1000, false_positive_rate: 0.01, seed: 7)
  seen.insert_all(herons())
  seen.save(example_sample())
}

fn hash_lowered(name: Str) -> u64 { hash_name(name.lower_ascii()) }
fn hash_trimmed(name: Str) -> u64 { hash_name(name.trim()) }

test "the example's sample shows a hash that has come to lower the case or trim spaces" {
  bytes = saved_herons()
  sample = example_sample()
  expect Filter<Str>.load(bytes, hash_lowered, sample) fails :different_hash
  expect Filter<Str>.load(bytes, hash_trimmed, sample) fails :different_hash

  loaded = Filter<Str>.load(bytes, hash_name, sample)
  expect herons().all(name => loaded.may_contain(name))
}

fn tidied_forms(name: Str) -> List<Text> {
  [
    name.lower_ascii(),
    name.upper_ascii(),
    unicode.lower(name),
    unicode.upper(name),
    name.trim(),
    name.trim_start(),
    name.trim_end(),
    name.replace(" ", ""),
    unicode.nfd(name),
    unicode.name_key(name),
  ]
}

test "the example's sample tells apart all the usual ways to tidy a name before it's hashed" {
  sample = example_sample()
  hashes = tidied_forms(sample).map(form => hash_name(form)) + [hash_name(sample)]
  expect Set.of(hashes).size == hashes.size
}
