fn line_of(text: Str) -> Line {
  var line = Line(:live, none, 0)
  line.extend(text.bytes.replace("#", [damage_mark]))
  line
}

fn Line.text(self) -> Text { @codes().replace([damage_mark], "#").utf8_lossy() }

fn erased(text: Str, count: u8) -> Text {
  var line = line_of(text)
  line.erase(count)
  line.text()
}

test erased {
  "whether", 6 => "w"
  "no", 31     => ""
  "", 1        => ""
  "whe#her", 6 => "whe#"
  "a#", 1      => "a#"
}

fn wrapped(text: Str) -> Text {
  var line = line_of(text), below = line_of("")
  line.move_last_word(edit below)
  "{line.text()}|{below.text()}"
}

test wrapped {
  "rain in the nor" => "rain in the |nor"
  "rain "           => "rain |"
  "rain"            => "rain|"
}
