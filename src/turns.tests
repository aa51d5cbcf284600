import cores

port type Page { bytes: List<u8> = [] }

locked port Printed = Page

pub fn Page.add(edit self, bytes: [u8]) { @bytes.extend(bytes) }

pub fn Page.text(self) -> Text { @bytes.utf8_lossy() }

// Every third file prints a part early, as a long one does.
fn work(delays: [u8]) {
  while next_file() is some((number, buffer)) {
    _ = tasks.sleep(1ms * delays[number])
    if number % 3 == 2 {
      wait_for_turn(number)
      Printed.add("+")
    }

    paragraphs = concat([buffer, "{number} "])
    finish_file(Outcome { number, paragraphs, marks: 0, failure: none }, outcome => {
      _ = tasks.sleep(1ms)
      Printed.add(outcome.paragraphs)
      u8(Int(outcome.number == 3))
    })
  }
}

test "files are printed in order, however long each takes" (delays: [u8; 8], has_room: Bool) {
  simulate(() => {
    with Turns = Order(delays.size, if has_room { 1 << 20 } else { 0 }), Printed = Page {} {
      cores.each(3, _ => work(delays))
      expect Printed.text() == "0 1 +2 3 4 +5 6 7 "
      expect Turns.exit_code() == 1
    }
  })
}
