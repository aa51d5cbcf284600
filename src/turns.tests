import cores
import random
import sim

port type Page { bytes: List<u8> = [] }

locked port Printed = Page

pub fn Page.add(edit self, bytes: [u8]) { @bytes.extend(bytes) }

pub fn Page.text(self) -> Text { @bytes.utf8_lossy() }

fn outcome_of(number: Size, take output: List<u8>) -> Outcome {
  Outcome { number, output, summary: :transcribed(0), failure: none }
}

// Every third file prints a part early, as a long one does.
fn work(delays: [u8]) {
  while next_file() is some((number, buffer)) {
    _ = tasks.sleep(1ms * delays[number])
    if number % 3 == 2 {
      wait_for_turn(number)
      Printed.add("+")
    }

    finish_file(outcome_of(number, concat([buffer, "{number} "])), outcome => {
      _ = tasks.sleep(1ms)
      Printed.add(outcome.output)
      u8(Int(outcome.number == 3))
    })
  }
}

test "files are printed in order, however long each takes" (delays: [u8; 8], has_room: Bool) {
  simulate(() => {
    with Turns = Order(delays.size, if has_room { 1 << 20 } else { 0 }), Printed = Page {} {
      cores.each(3, _ => work(delays))
      expect Printed.text() == "0 1 +2 3 4 +5 6 7 "
      expect Turns.exit_code() == 1
    }
  })
}

type Finished = List<u8> where it.size <= 12

test "outcomes are released in order, in whatever order they're handed in" (keys: Finished) {
  var order = Order(keys.size, 0), printed = List<Int>()
  for number in List.filled_by(keys.size, number => number).sorted_by(number => keys[number]) {
    var next = order.hand_in(outcome_of(number, []))
    while next.take() is some(ready) {
      printed.push(ready.number)
      next = order.end_turn(0, [])
    }
  }

  expect printed == List.filled_by(keys.size, number => number)
  expect order.has_room()
}

// Deals a file, and gives it a transcript of this size.
fn Order.transcribe_next(edit self, size: Size) -> Outcome {
  var dealt = @deal() else panic("there are files left")
  dealt.1.grow_to(size, 0)
  outcome_of(dealt.0, take dealt.1)
}

fn Order.finish(edit self, take outcome: Outcome) {
  var next = @hand_in(outcome)
  while next.take() is some(ready) { next = @end_turn(0, take ready.output) }
}

// A list doesn't tell its capacity, so this fills each one until it has to grow.
fn Order.spare_bytes(edit self) -> Int {
  var total = 0
  for edit buffer in @spare_buffers {
    while sim.bytes_allocated(() => buffer.grow_by(4096, 0)) == 0 { total += 4096 }
  }

  total
}

test "long transcripts among short ones don't leave their memory behind" {
  var order = Order(1000, 1 << 20)
  for short_count in 0..16 {
    long = order.transcribe_next(500_000)
    for _ in 0..short_count { order.finish(order.transcribe_next(100)) }
    order.finish(long)
  }

  expect order.spare_bytes() <= 2 << 20
}

// Four cores take files of any size, and finish them in any order.
test "the memory that's kept for reuse stays near the limit on waiting text" (seed: u64) {
  var rng = random.new(seed), order = Order(1000, 1 << 20), busy = List<Outcome>()
  for _ in 0..300 {
    if busy.size < 4 and order.has_room() {
      var outcome = order.transcribe_next(rng.below(1 << rng.between(1, 19)))

      // A long file's text may have been printed as it was read.
      if order.is_turn_of(outcome.number) and rng.below(2) == 0 {
        buffers.empty(edit outcome.output)
      }

      busy.push(outcome)
    } else {
      is_held_up = busy.size > 1 and rng.below(20) > 0
      order.finish(busy.remove(rng.between(Int(is_held_up), busy.size - 1)))
    }
  }

  for outcome in take busy { order.finish(outcome) }
  expect order.spare_bytes() <= 2 << 20
}
