// Deals out numbered files to the cores, and has their outcomes printed in order.
//
// A core that finishes early leaves its outcome here and takes another file. Whoever prints the
// outcome before it prints that one too. cores.fold works that way, but lets only a few items wait,
// so every core stops whenever one is held up for a millisecond.
import io
import tasks
import ./buffers
import ./report { Summary }

// What's left to print once a file has been read.
pub data Outcome {
  number: Size,
  output: List<u8>,  // The rows that haven't been printed yet.
  summary: Summary,
  failure: io.Error?,
}

// Even a short outcome ties up a buffer.
fn Outcome.weight(self) -> Size { max(@output.size, buffers.max_reused_bytes) }

pub port type Order {
  file_count: Size,
  max_waiting_bytes: Size,  // Beyond this, no more files are begun.
  dealt: Size = 0,
  turn: Size = 0,             // Every file before this one has been printed.
  is_printing: Bool = false,  // That file's outcome has been released, and its turn hasn't ended.
  waiting: Map<Size, Outcome> = Map(),
  waiting_bytes: Size = 0,
  spare_buffers: List<List<u8>> = [],  // If these were freed, each core's heap would keep its own.
  highest_exit_code: u8 = 0,
  all_are_fruitless: Bool = true,
  released: ProofOnly<List<Size>> = proof_only([]),  // The outcomes that were given out to print.
}
  // Outcomes are released in the order of their files, with none left out or repeated, and each
  // only after the turn before it has ended.
  claim @released.size == @turn + Int(@is_printing)
  claim every at, number in @released { number == at }

  // No outcome waits once its turn has come.
  claim every number, outcome in @waiting { outcome.number == number and number > @turn }

pub locked port Turns = Order

const turn_ended = tasks.Notify.new()

pub fn Order.new(file_count: Size, max_waiting_bytes: Size) -> Order {
  Order { file_count, max_waiting_bytes }
}

pub fn Order.exit_code(self) -> u8 { @highest_exit_code }

// Whether every file so far was searched, and had no result.
pub fn Order.is_fruitless(self) -> Bool { @all_are_fruitless }

internal fn Order.has_room(self) -> Bool { @waiting_bytes <= @max_waiting_bytes }

internal fn Order.is_turn_of(self, number: Size) -> Bool { @turn == number }

internal fn Order.deal(edit self) -> (Size, List<u8>)? {
  claim (result is none) == (old @dealt == @file_count)
  claim if result is some((number, _)) {
    number == old @dealt and @dealt == number + 1
  } else {
    @dealt == old @dealt
  }

  if @dealt == @file_count { return none }
  @dealt += 1
  (@dealt - 1, @spare_buffers.pop() else [])
}

fn Order.was_handed_in(self, number: Size) -> Bool {
  number < @turn or (number == @turn and @is_printing) or @waiting.has(number)
}

spec fn Order.has_released(self, before: Order, outcome: Outcome?) -> Bool {
  @released == before.released + if outcome is some(ready) { [ready.number] } else { [] }
}

// Returns the outcome if it's to be printed now, and otherwise keeps it.
internal fn Order.hand_in(edit self, take outcome: Outcome) -> Outcome? {
  require not @was_handed_in(outcome.number)
  claim @has_released(old self, result)
  claim identical(
    if outcome.number == @turn { result } else { @waiting.get(outcome.number) },
    some(outcome),
  )
  claim every other: Size {
    other == outcome.number or identical(@waiting.get(other), (old @waiting).get(other))
  }

  claim @all_are_fruitless == (old @all_are_fruitless and outcome.summary is :searched(false, _))

  if not outcome.summary.is_fruitless() { @all_are_fruitless = false }
  number = outcome.number
  if number == @turn {
    (@is_printing, @released) = (true, proof_only(@released + [number]))
    return outcome
  }

  @waiting_bytes += outcome.weight()
  @waiting[number] = outcome
  none
}

// Returns the next outcome, if it's waiting.
internal fn Order.end_turn(edit self, exit_code: u8, take buffer: List<u8>) -> Outcome? {
  require @is_printing
  claim @has_released(old self, result) and identical(result, (old @waiting).get(@turn))
  claim every other: Size {
    other == @turn or identical(@waiting.get(other), (old @waiting).get(other))
  }

  claim @highest_exit_code == max(old @highest_exit_code, exit_code)

  buffers.empty(edit buffer)
  @spare_buffers.push(buffer)
  @highest_exit_code = max(@highest_exit_code, exit_code)
  (@turn, @is_printing) = (@turn + 1, false)
  turn_ended.wake_all()

  outcome = try @waiting.swap_remove(@turn)
  (@is_printing, @released) = (true, proof_only(@released + [outcome.number]))
  @waiting_bytes -= outcome.weight()
  outcome
}

// A core is only canceled when another has failed.
pub data Canceled {}

fn wait_until(is_ready: nonblocking fn() -> Bool) {
  if tasks.is_canceled() or not turn_ended.wait_until(is_ready) { fail Canceled {} }
}

// Returns a file's number, and an empty buffer for its output.
pub fn next_file() -> (Size, List<u8>)? {
  wait_until(() => Turns.has_room())
  Turns.deal()
}

// After this, nobody else prints until the file is finished.
pub fn wait_for_turn(number: Size) {
  claim if succeeds { Turns.is_turn_of(number) returned true }

  wait_until(() => Turns.is_turn_of(number))
}

// `print` is called for each outcome whose turn has now come, and returns its exit code.
pub fn finish_file<E>(take outcome: Outcome, print: fn(Outcome) -> u8 fails E) {
  var next = Turns.hand_in(outcome)
  while next.take() is some(ready) {
    exit_code = print(ready)
    next = Turns.end_turn(exit_code, take ready.output)
  }
}
