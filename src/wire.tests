const idle = Frame { first: 0x80, second: 0x80 }
const erase_three = Frame { first: 0x07, second: 0x83 }
const erase_three_again = Frame { first: 0x97, second: 0x83 }

fn checked(first: Code, second: Code) -> Frame {
  Frame { first: with_check_bit(first), second: with_check_bit(second) }
}

fn role_alone(first: Code, second: Code) -> Role { role(idle, checked(first, second), idle) }

test role_alone {
  0x01, 2   => :command(:roll(2))
  0x02, 1   => :command(:load)
  0x03, 1   => :command(:show)
  0x04, 1   => :command(:clear)
  0x05, 1   => :command(:new_line)
  0x06, 31  => :command(:speaker(31))
  0x07, 9   => :command(:erase(9))
  0x18, 4   => :command(:revisit(4))
  0x01, 5   => :characters
  0x05, 2   => :characters
  0x07, 0   => :characters
  0x07, 'a' => :characters
  0x09, 1   => :characters
  0x10, 1   => :characters
}

test "a repeat is skipped, and the same command can follow it at once" {
  expect role(idle, erase_three, erase_three_again) == :command(:erase(3))
  expect role(erase_three, erase_three_again, erase_three) == :spare_copy
  expect role(erase_three_again, erase_three, erase_three_again) == :command(:erase(3))
}

test "a copy with one bad byte is skipped only beside its own twin" {
  half = Frame { first: 0x06, second: 0x83 }
  expect role(idle, half, erase_three_again) == :spare_copy
  expect role(erase_three, half, idle) == :spare_copy
  expect role(erase_three_again, half, erase_three) == :characters
  expect role(checked(0x07, 4), half, idle) == :characters
}

test "a copy with two bad bytes might have been text" {
  expect role(erase_three, Frame { first: 0x96, second: 0x82 }, idle) == :characters
}
