import ./notation { line_of }

fn Line.text(self) -> Text { @codes().replace([damage_mark], "#").utf8_lossy() }

fn erased(text: Str, count: u8) -> Text {
  var line = line_of(text)
  line.erase(count)
  line.text()
}

test erased {
  "whether", 6 => "w"
  "no", 31     => ""
  "", 1        => ""
  "whe#her", 6 => "whe#"
  "a#", 1      => "a#"
}

fn wrapped(text: Str) -> Text {
  var line = line_of(text), below = line_of("")
  line.move_last_word(edit below)
  "{line.text()}|{below.text()}"
}

test wrapped {
  "rain in the nor" => "rain in the |nor"
  "rain "           => "rain |"
  "rain"            => "rain|"
}

test "a mark or a double space is found in any column" {
  start = "a".repeat(each(0..columns - 1))
  (bit, leading_space) = (u64(1) << start.size, u64(Int(start.is_empty())))
  expect line_of("{start}a#").is_damaged() and line_of("{start}#").untidy_columns() == bit
  expect line_of("{start} a").untidy_columns() == leading_space
  expect line_of("{start}  ").untidy_columns() == 2 * bit + leading_space
}

test "a mark that has moved to the next line no longer counts" {
  var line = line_of("a #"), below = line_of("")
  line.move_last_word(edit below)
  expect line.untidy_columns() == 0 and not line.is_damaged() and below.is_damaged()
}

fn without_descriptions(text: Str) -> Text { line_of(text).without_descriptions().text() }

test without_descriptions {
  "a[bang]bus"             => "a      bus"
  "[] a [b]"               => "   a    "
  "[a [b] d]"              => "       d]"
  "a] b [c"                => "a] b [c"
  "][a]["                  => "]   ["
  "a[b#n##]c"              => "a  # ## c"
  "#a] [b#"                => "#a] [b#"
  ""                       => ""

  // A mark and then another [ leave the first with no partner.
  "[hums# I resign [bang]" => "[hums# I resign       "
  "[a [b# c [d]"           => "[a [b# c    "
  "[a# [b [c] d]"          => "[a#        d]"
  "[a# [b#] c"             => "[a#   #  c"
  "[a [b#d] up"            => "     #   up"
  "[a#] [b]"               => "  #     "
  "# [a [b]"               => "#       "
  "[a# b #c]"              => "  #   #  "
  "[a# b [c"               => "[a# b [c"
}

test "a description is found in any columns" {
  (open, size) = (each(0..columns - 1), each(2, 3, columns))
  inside = min(size, columns - open) - 2
  (start, end) = ("a".repeat(open), "c".repeat(columns - open - inside - 2))
  expect without_descriptions("{start}[{"b".repeat(inside)}]{end}")
    == "{start}{" ".repeat(inside + 2)}{end}"
}

test "a bracket that was erased ends no description" {
  var line = line_of("a [hums]")
  line.erase(1)
  expect line.without_descriptions().text() == "a [hums"
}
