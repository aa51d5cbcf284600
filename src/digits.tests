fn written(number: Size, min_digits: Int = 1) -> Text {
  var text = [u8(0); 32]
  end = write(number, edit text, 0, min_digits)
  text[..end].utf8_lossy()
}

test "every group of four digits, in either half" {
  for group in 0..10_000 {
    for number in [group, group * 10_001] { expect written(number) == "{number}" }
  }
}

test "numbers of every length" {
  number = 10.pow(each(0..17)) - each(0, 1)
  expect written(number) == "{number}" and written(number, 2) == number.zero_pad(2)
}
