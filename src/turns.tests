import cores

port type Page { bytes: List<u8> = [] }

locked port Printed = Page

pub fn Page.add(edit self, bytes: [u8]) { @bytes.extend(bytes) }

pub fn Page.text(self) -> Text { @bytes.utf8_lossy() }

// Every third file prints a part early, as a long one does.
fn work(delays: [u8]) {
  while next_file() is some((number, buffer)) {
    _ = tasks.sleep(1ms * delays[number])
    if number % 3 == 2 {
      wait_for_turn(number)
      Printed.add("+")
    }

    paragraphs = concat([buffer, "{number} "])
    finish_file(Outcome { number, paragraphs, marks: 0, failure: none }, outcome => {
      _ = tasks.sleep(1ms)
      Printed.add(outcome.paragraphs)
      u8(Int(outcome.number == 3))
    })
  }
}

test "files are printed in order, however long each takes" (delays: [u8; 8], has_room: Bool) {
  simulate(() => {
    with Turns = Order(delays.size, if has_room { 1 << 20 } else { 0 }), Printed = Page {} {
      cores.each(3, _ => work(delays))
      expect Printed.text() == "0 1 +2 3 4 +5 6 7 "
      expect Turns.exit_code() == 1
    }
  })
}

type Finished = List<u8> where it.size <= 12

test "outcomes are released in order, in whatever order they're handed in" (keys: Finished) {
  var order = Order(keys.size, 0), printed = List<Int>()
  for number in List.filled_by(keys.size, number => number).sorted_by(number => keys[number]) {
    var next = order.hand_in(Outcome { number, paragraphs: [], marks: 0, failure: none })
    while next.take() is some(ready) {
      printed.push(ready.number)
      next = order.end_turn(0, [])
    }
  }

  expect printed == List.filled_by(keys.size, number => number)
  expect order.has_room()
}
