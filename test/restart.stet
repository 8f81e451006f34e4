// A storage engine saves a filter of ten million keys to a file, and loads it at its next start.
// This program plays the first run, and then starts itself again, with a folder, for the second.

import cuckoo { Filter }
import exec
import io
import unix { Process }
import ../tests/helpers { empty_filter, load, sample }

const capacity = 10_000_000
const strangers = 1_000_000

type Broken = too_large(Int) | denied(Int) | different_answers

// One byte for each of a million items that were never stored.
fn answers_of(filter: Filter<Int>) -> List<u8> {
  List.filled_by(strangers, n => if filter.may_contain(capacity + n) { 1 } else { 0 })
}

fn first_run(folder: Path) {
  var filter = empty_filter(capacity)
  for n in 0..capacity { filter.insert(n) }
  bytes = filter.save(sample)
  if bytes.size > 13_158_116 { fail Broken.too_large(bytes.size) }
  io.save("{folder}/filter", bytes, durable: false)
  io.save("{folder}/answers", answers_of(filter), durable: false)
}

fn second_run(folder: Path) {
  filter = load(io.read("{folder}/filter"))
  for n in 0..capacity {
    if not filter.may_contain(n) { fail Broken.denied(n) }
  }

  if answers_of(filter) != io.read("{folder}/answers") { fail Broken.different_answers }
  Console.print("the second run found all {filter.size()} items, and gave the same answers")
}

fn main() {
  if Env.args() is [folder] { return second_run("{folder}") }

  :ok(program) = Process.program_path() else panic("can't find this program")
  io.with_temp_folder(folder => {
    first_run(folder)
    Console.print(exec.output(exec.any_command([program, "{folder}"])).trim())
  })
}
