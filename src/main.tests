// These tests run the real main on a simulated machine.
import random
import system { FakeDisk, FakeEnv }
import server/scenarios { CommandResult, run_command, start_command }
import ./plain
import ./plain_search
import ./tape { Tape }
import ./wire

fn greeting() -> Tape {
  var tape = Tape {}
  tape.wait(58)
  tape.send(:speaker(1))
  tape.say("Good evening")
  tape
}

const clean = "00:00:02\t60-65\t>> S1\tok\tGood evening\n"
const worn = "00:00:02\t60-65\t>> S1\tdamaged\tG�od evening\n"

fn with_archive(scene: fn()) {
  var worn_tape = greeting()
  worn_tape.flip(121, 3)
  scenarios.run(main, autostart: false, () => {
    scenarios.write_file("clean", greeting().bytes)
    scenarios.write_file("worn", worn_tape.bytes)
    scene()
  })
}

test "it reads a file or standard input" with scenarios {
  with_archive(() => {
    expect run_command("clean") == CommandResult { stdout: clean }
    expect run_command("", input: greeting().bytes) == CommandResult { stdout: clean }
    expect run_command("-H -", input: greeting().bytes) == CommandResult { stdout: "-\t{clean}" }
    expect run_command("") == CommandResult {}
    expect run_command("--help").stdout.contains("usage")
  })
}

test "damage is reported, and each file has its own frames and speakers" with scenarios {
  with_archive(() => {
    expect run_command("worn clean") == CommandResult {
      exit_code: 1,
      stdout: "worn\t{worn}clean\t{clean}",
      stderr: "captions: worn: damaged bytes marked: 1\n",
    }
  })
}

test "a missing file doesn't stop the others" with scenarios {
  with_archive(() => {
    expect run_command("lost clean") == CommandResult {
      exit_code: 2,
      stdout: "clean\t{clean}",
      stderr: "captions: \"lost\": no such file or folder\n",
    }
  })
}

test "many files and standard input are printed in the order given" with scenarios {
  with_archive(() => {
    round = "worn clean lost clean "
    (stdout, stderr) = (
      "worn\t{worn}clean\t{clean}clean\t{clean}",
      "captions: worn: damaged bytes marked: 1\ncaptions: \"lost\": no such file or folder\n",
    )

    expect run_command("{round.repeat(3)}- {round}-", input: greeting().bytes) == CommandResult {
      exit_code: 2,
      stdout: "{stdout.repeat(3)}-\t{clean}{stdout}",
      stderr: stderr.repeat(4),
    }
  })
}

test "a short file that has shrunk is left to be read in pieces"
    with Fs, Disk, FileInfo, FileControl = FakeDisk.new() {
  Fs.files["clean"] = greeting().bytes
  file = io.open("clean")
  var contents = List.filled(each(0, 1000), u8(1))
  expect read_short_file(file, file.size(), edit contents) and contents == greeting().bytes
  expect not read_short_file(file, file.size() + 2, edit contents)
}

// Transcribes the second of two files, ahead of its turn, so that nothing is printed.
fn outcome_for(name: Str) -> Outcome {
  with Env = FakeEnv { arguments: ["first", name], trusts_arguments: true }, Turns = Order(2, 0) {
    var scratch = List<u8>()
    transcribe(cli.read<Options>("captions"), [], 1, [], edit scratch)
  }
}

// Each word takes 4,096 bytes with its pause, so one is on screen wherever reading stops.
fn numbered_words(count: Int) -> Tape {
  var tape = Tape {}
  for number in 0..count {
    tape.say("word {number.zero_pad(3)}")
    tape.wait(2044)
  }

  tape
}

test "a read that fails partway leaves the transcript of just the part that was read"
    with Fs, Disk, FileInfo, FileControl = FakeDisk.new() {
  stream = numbered_words(70).bytes
  Fs.files["long"] = stream
  var partial_reads = 0
  for good_calls in 0..8 {
    earlier = Disk.read_at_yielding.calls.size
    Fs.failing_calls = [good_calls]
    outcome = outcome_for("long")
    size = Disk.read_at_yielding.calls[earlier..].sum(call => if call.result is some(:ok(n)) {
      n
    } else {
      0
    })

    expected = plain.decode(stream[..size]).lines().map(row => "long\t{row}\n").join("")
    expect outcome.paragraphs == expected.bytes
    expect (outcome.failure is not none) == Fs.failing_calls.is_empty()
    expect outcome.failure is not none or size == stream.size
    partial_reads += Int(0 < size < stream.size)
  }

  expect partial_reads > 0
}

test "a short file is read again after a failure, and nothing in it is repeated"
    with Fs, Disk, FileInfo, FileControl = FakeDisk.new() {
  Fs.files["clean"] = greeting().bytes
  Disk.read_at_yielding.answer_next(:failed(:busy))
  outcome = outcome_for("clean")
  expect outcome.paragraphs == "clean\t{clean}".bytes and outcome.failure is none
  expect Disk.read_at_yielding.calls.size > 1
}

test "a file's name can't add a column or a line" with scenarios {
  with_archive(() => {
    scenarios.write_file("a\tb\nc", greeting().bytes)
    expect run_command("-H 'a\tb\nc'") == CommandResult { stdout: "a�b�c\t{clean}" }
  })
}

test "a reader that goes away ends the tool with 141" with scenarios {
  with_archive(() => {
    process = start_command("clean")
    process.close_output()
    expect process.wait_for_exit(1m) == 141
  })
}

// These captions have one copy of each command. A / ends a line, and a ? fails its check.
fn shown(captions: [Str]) -> Text {
  captions.map(lines => "\u{2}\u{1}{lines.replace("/", "\u{15}\u{1}")}\u{13}\u{1}").join("")
}

fn expect_marked(stream: Str, frames: Str, words: Str) {
  expect run_command("", input: stream) == CommandResult {
    exit_code: 1,
    stdout: "00:00:00\t{frames}\t-\tdamaged\t{words}\n",
    stderr: "captions: -: damaged bytes marked: {words.count("�")}\n",
  }
}

test "a rolling line with a bad byte appears once, and its damage is marked" with scenarios {
  scenarios.run(main, autostart: false, () => {
    expect_marked(
      shown([
        "dusk/hazy sky/sunny days",
        "hazy sky/sun?y days/muddy vans",
        "sunny days/muddy vans/a busy pub",
      ]),
      "14-51",
      "dusk hazy sky sunny days � muddy vans a busy pub",
    )
    expect_marked(
      shown(["hazy sky/sunny days", "sun?y days/muddy vans", "muddy vans/a busy pub"]),
      "11-37",
      "hazy sky sunny days � muddy vans a busy pub",
    )
    expect_marked(
      shown(["hazy sky/s?nny days", "sunny d?ys/muddy vans"]),
      "11-24",
      "hazy sky sunny days � � muddy vans",
    )
    expect_marked(shown(["bus 21", "bus 2?", "bus 24"]), "4-14", "bus 21 � bus 24")
    expect_marked(shown(["hazy sky", "h?zy s?y", "h??y s?y"]), "5-17", "hazy sky �� h��y s�y")
  })
}

test "copies may differ in their outer spaces, but not in those inside" with scenarios {
  scenarios.run(main, autostart: false, () => {
    (start, stays) = ("sunny days and a hazy sky and", "muddy vans and a damp hubbub")
    expect run_command("", input: shown(["{start} {stays}", "{stays} spans a pub"]))
      == found(["00:00:01|30-52|-|ok|{start} {stays} spans a pub"])
    expect_marked(
      shown(["{start} up muddy van", "mud?y van /dusk"]),
      "22-32",
      "{start} up muddy van � dusk",
    )
    expect search("", "sunny days  /a  bus\u{2}\u{1}sunny days/a bus \u{13}\u{1}")
      == found(["00:00:00|0-20|-|ok|sunny days a bus a bus"])
  })
}

test "a caption that's still being loaded is shown at the last frame" with scenarios {
  scenarios.run(main, autostart: false, () => {
    (load, show) = ("\u{2}\u{1}", "\u{13}\u{1}")
    expect search("", "{load}muddy vans{shown(["sunny days"])}{load}sunny days/hazy sky")
      == found(["00:00:00|12-23|-|ok|sunny days hazy sky"])

    scenarios.write_file("a.cap", "{load}hazy sky")
    scenarios.write_file("b.cap", "{show}dusk")
    scenarios.write_file("c.cap", "hazy sky ???")
    expect search("--find 'hazy sky' a.cap b.cap c.cap", "")
      == found(["a.cap|00:00:00|4-4|-|exact|hazy sky", "c.cap|00:00:00|0-5|-|exact|hazy sky ���"])
  })
}

test "a damaged copy that isn't matched is written in full" with scenarios {
  scenarios.run(main, autostart: false, () => {
    expect_marked(shown(["sun?y days", "sun?y days"]), "6-13", "sun�y days sun�y days")
    expect_marked(shown(["bus 2?/bus 24", "bus 24/bus 27"]), "8-17", "bus 2� bus 24 bus 27")

    clear = "\u{4}\u{1}"
    expect_marked(
      shown(["sunny days"]) + clear + shown(["sun?y days", "sunny days??"]),
      "6-22",
      "sunny days sun�y days sunny days��",
    )
  })
}

test "a row of nothing but marks takes no room in a caption" with scenarios {
  scenarios.run(main, autostart: false, () => {
    (full, words) = ("dusk/hazy sky/sunny days/muddy vans", "dusk hazy sky sunny days muddy vans")
    expect_marked(
      shown(["{full}/??", "hazy sky/sunny days/muddy vans/a busy pub"]),
      "22-46",
      "{words} �� a busy pub",
    )
    expect_marked(
      shown(["hazy sky/dusk", "??/hazy sky/muddy vans"]),
      "8-22",
      "hazy sky dusk �� muddy vans",
    )
    expect_marked(
      shown([full]) + "??" + shown(["dusk/sunny days/muddy vans/a busy pub"]),
      "20-43",
      "{words} �� a busy pub",
    )

    // A good character overflows the caption, and so does a ninth row.
    expect_marked(shown(["{full}/??sand"]), "22-24", "{words} ��sand")
    expect_marked(
      shown(["{full}/??/??/??/??/??", "muddy vans"]),
      "29-37",
      "{words} �� �� �� �� �� muddy vans",
    )
  })
}

test "a row of nothing but marks takes no room among live lines" with scenarios {
  scenarios.run(main, autostart: false, () => {
    (new_line, revisit_2, erase_4) = ("\u{15}\u{1}", "\u{8}\u{2}", "\u{7}\u{4}")
    (speaker_1, speaker_2, roll_2) = ("\u{16}\u{1}", "\u{16}\u{2}", "\u{1}\u{2}")
    correction = "{revisit_2}{erase_4}van "
    stream = "{speaker_1}a bad bus {new_line}sunny days{speaker_2}??{correction}"
    expect run_command("", input: stream) == CommandResult {
      exit_code: 1,
      stdout: "00:00:00\t1-17\t>> S1\tok\ta bad van sunny days\n"
        + "00:00:00\t13-13\t>> S2\tdamaged\t��\n",
      stderr: "captions: -: damaged bytes marked: 2\n",
    }

    expect_marked(
      "{roll_2}a bad bus {new_line}??{new_line}sunny days{new_line}??{correction}",
      "1-19",
      "a bad van �� sunny days ��",
    )

    // A row keeps its room when its good characters are erased.
    expect_marked(
      "sunny days{new_line}??sand{erase_4}{new_line}dusk{revisit_2}pubs",
      "0-15",
      "sunny days ��pubs dusk",
    )
  })
}

// As in `shown`, a / ends a line, and a ? fails its check.
fn search(arguments: Str, stream: Str) -> CommandResult {
  run_command(arguments, input: stream.replace("/", "\u{15}\u{1}"))
}

fn found(rows: [Str]) -> CommandResult {
  CommandResult { stdout: rows.map(row => "{row.replace("|", "\t")}\n").join("") }
}

fn unreliable(name: Str, rows: [Str]) -> CommandResult {
  stderr = "captions: {name}: too damaged to search reliably\n"
  CommandResult { ..found(rows), exit_code: 2, stderr }
}

test "a search finds whole words, across lines and paragraphs" with scenarios {
  scenarios.run(main, autostart: false, () => {
    stream =
      "dusk{"/".repeat(59)}and a sunny,{"/".repeat(100)}days/unsunny days/sunny dayspa/sunnydays "
    expect search("--find 'Sunny days!'", stream)
      == found(["00:00:02|61-168|-|exact|and a sunny, days"])

    stream_2 = "\u{16}\u{1}a hazy/sky, b?s 24, bus/27\u{7}\u{1}4 pubs/bus 2?"
    expect search("--find 'bus 24' --find 'HAZY sky'", stream_2) == found([
      "00:00:00|1-12|S1|exact|a hazy sky, b�s 24, bus",
      "00:00:00|5-18|S1|exact|sky, b�s 24, bus 24 pubs",
      "00:00:00|20-22|S1|possible|bus 2�",
    ])
  })
}

test "a search reads through damage, and doesn't count it" with scenarios {
  scenarios.run(main, autostart: false, () => {
    stream = "sun?y d?ys/su?nny?days /s???y days/sun?y dusk/sunny days?s/? sunny days ?"
    expect search("--find 'sunny days'", stream) == found([
      "00:00:00|0-4|-|possible|sun�y d�ys",
      "00:00:00|6-11|-|possible|su�nny�days",
      "00:00:00|25-30|-|possible|sunny days�s",
      "00:00:01|32-38|-|exact|� sunny days �",
    ])

    noise = "{"?".repeat(30)}/".repeat(3)
    longest = "hazy/{noise}{"?".repeat(26)}  /sky "
    text = "hazy {noise}{"?".repeat(26)} sky".replace("/", " ").replace("?", "�")
    expect search("--find 'hazy sky'", "{longest}/hazy/{noise}{"?".repeat(27)} /sky ")
      == unreliable("-", ["00:00:00|0-67|-|possible|{text}"])
  })
}

test "a line that stays is searched once, and a later copy doesn't lengthen it" with scenarios {
  scenarios.run(main, autostart: false, () => {
    captions = shown(["hazy sky/sunny days", "sun?y days/muddy vans", "muddy vans/a busy pub"])
    expect search("--find 'days muddy' --find 'hazy sky'", "\u{16}\u{2}{captions}///") == found([
      "00:00:00|12-25|S2|exact|hazy sky",
      "00:00:00|12-38|S2|possible|sunny days � muddy vans",
    ])
  })
}

test "damage in another speaker's staying line hides no phrase" with scenarios {
  scenarios.run(main, autostart: false, () => {
    (s1, s2) = ("\u{16}\u{1}", "\u{16}\u{2}")
    for title in ["sandy bays", "san?y bays"] {
      stream = shown(["{s1}sandy bays{s2}sunny ", "{s1}{title}{s2}days"])
      expect search("--find 'sunny days'", stream) == found(["00:00:00|11-22|S2|exact|sunny days"])
      expect search("", stream).stdout.count("�") == title.count("?")
    }

    // The speaker's own later copy is still searched, and so is another's line of marks.
    own = shown(["{s1}sandy bays{s2}sunny ", "{s1}san?y bays{s2}sun?y /days"])
    expect search("--find 'sunny days'", own) == found(["00:00:00|11-26|S2|possible|sunny � days"])
    expect search("--find 'sunny days'", shown(["{s2}sunny ", "{s1}??{s2}days"]))
      == CommandResult { exit_code: 1 }
  })
}

test "a search with no result exits with 1" with scenarios {
  scenarios.run(main, autostart: false, () => {
    phrases = "--find 'sunny days' --find 'plan b' --find bus --find 'muddy vans'"
    stream = "\u{16}\u{1}sunny \u{16}\u{2}days/pLan ?/ub?s/a b?s /muddy vans\u{7}\u{4}pubs\u{2}\u{1}sunny days"
    expect search(phrases, each("{stream}\u{2}\u{1}", "")) == CommandResult { exit_code: 1 }

    // Without that load, the last caption isn't abandoned.
    expect search(phrases, stream) == found(["00:00:01|32-32|S2|exact|sunny days"])
  })
}

test "each file is searched by itself, and one result among them is enough" with scenarios {
  scenarios.run(main, autostart: false, () => {
    scenarios.write_file("a.cap", "vans, muddy ")
    scenarios.write_file("b.cap", "\u{16}\u{4}muddy vans\u{15}\u{1}muddy ")
    rows = ["b.cap|00:00:00|1-5|S4|exact|muddy vans", "-|00:00:00|3-7|-|possible|mud�y vans"]
    missing = CommandResult {
      exit_code: 2,
      stderr: "captions: \"gone.cap\": no such file or folder\n",
    }

    expect search("--find 'muddy vans' b.cap gone.cap a.cap -", "vans/mud?y vans")
      == CommandResult { ..missing, stdout: found(rows).stdout }
    expect search("--find 'muddy vans' a.cap gone.cap", "") == missing
    expect search("--find 'muddy vans' a.cap b.cap a.cap", "") == found(rows[..1])
    expect search("--find 'muddy vans' a.cap -", "vans/mud?y vans") == found(rows[1..])
  })
}

test "a search says which file is too damaged, and still prints every result" with scenarios {
  scenarios.run(main, autostart: false, () => {
    scenarios.write_file("a.cap", "hazy sky a????")
    scenarios.write_file("b.cap", "a hazy sky")
    expect search("--find 'hazy sky' a.cap b.cap", "") == unreliable("a.cap", [
      "a.cap|00:00:00|0-6|-|exact|hazy sky a����",
      "b.cap|00:00:00|0-4|-|exact|a hazy sky",
    ])
    expect run_command("--find dusk", input: List.filled(1000, u8(0))) == unreliable("-", [])
  })
}

// Among these are marks that are mended, abandoned, described, and in another speaker's later copy.
fn worn_pieces() -> List<Text> {
  [
    "sunny days",
    "????",
    "[h?ms]",
    shown(["s?nny days", "sunny d?ys"]),
    shown(["\u{16}\u{1}dusk\u{16}\u{2}up", "\u{16}\u{1}du?k\u{16}\u{2}days"]),
    "\u{2}\u{1}b?s ",
    "\u{15}\u{1}",
    "\u{7}\u{4}",
  ]
}

test "a search is unreliable just when its transcript's marks are over a quarter of the bytes" (
  seed: u64,
  is_speech_only: Bool,
) with scenarios {
  var rng = random.new(seed), stream = List<u8>()
  pieces = worn_pieces()
  for _ in 0..rng.below(8) { stream.extend(pieces[rng.below(pieces.size)]) }
  stream.grow_by(2 * (stream.size / 4) + rng.below(4), 0)  // An odd size has one more mark.
  marks = plain.decode(stream, is_speech_only).count("�")

  // Silence brings it to the limit, or to either side.
  silence = 2 * max((4 * marks - stream.size) / 2 + rng.between(-1, 1), 0)
  padded = List.filled(silence, wire.padding) + stream
  rows = plain_search.results(["days"], padded, is_speech_only)
  expected = if 4 * marks > padded.size {
    CommandResult { ..unreliable("-", []), stdout: rows }
  } else {
    CommandResult { exit_code: u8(Int(rows.is_empty())), stdout: rows }
  }

  option = if is_speech_only { "--speech-only" } else { "" }
  scenarios.run(main, autostart: false, () => {
    expect run_command("--find days {option}", input: padded) == expected
    transcribed = run_command(option, input: padded)
    expect transcribed.exit_code == Int(marks > 0) and not transcribed.stderr.contains("reliably")
  })
}

test "a bad phrase is refused before anything is read" with scenarios {
  scenarios.run(main, autostart: false, () => {
    for bad in ["?!", "", "--", "caf\u{e9}", "a\tb", "a".repeat(65)] {
      refused = search("--find dusk --find '{bad}' gone.cap -", "dusk")
      expect refused.exit_code == 2 and refused.stdout == ""
      expect refused.stderr.contains("phrase") and not refused.stderr.contains("gone.cap")
    }

    expect search("--find --dusk", "dusk") == found(["00:00:00|0-1|-|exact|dusk"])
  })
}

// As in `shown`, a / ends a line, and a ? fails its check.
fn speech_only(stream: Str) -> CommandResult { search("--speech-only", stream) }

test "descriptions are left out, and a bracket with no partner in its line stays" with scenarios {
  scenarios.run(main, autostart: false, () => {
    stream = "sunny [gasps] days/a[bang]bus/[hums] up [] and[buzz]"
    expect speech_only(stream) == found(["00:00:00|0-26|-|ok|sunny days a bus up and"])
    expect search("", stream) == found(["00:00:00|0-26|-|ok|{stream.replace("/", " ")}"])

    // The last description is split by wrapping.
    expect speech_only("[a [b] d] /up [band/hums] dusk/sunny days and muddy vans [a busy pub]")
      == found(["00:00:00|0-35|-|ok|d] up [band hums] dusk sunny days and muddy vans [a busy pub]"])
  })
}

test "a line of nothing but descriptions is passed over" with scenarios {
  scenarios.run(main, autostart: false, () => {
    expect speech_only("\u{16}\u{4}[hums]\u{16}\u{1}sunny,\u{16}\u{2}[bang]\u{16}\u{1}days/[buzz]")
      == found(["00:00:00|5-14|>> S1|ok|sunny, days"])
    expect speech_only("dusk{"/".repeat(60)}[hums]{"/".repeat(60)}days")
      == found(["00:00:00|0-1|-|ok|dusk", "00:00:04|125-126|-|ok|days"])
    expect speech_only("\u{16}\u{1}[hums]/[bang] [buzz] ") == CommandResult {}
  })
}

test "lines stay and are corrected with their descriptions in them" with scenarios {
  scenarios.run(main, autostart: false, () => {
    captions = shown(["[hums] sky/[bang]up", "[bang]up/[hums] bus", "[buzz] bus"])
    expect speech_only("{captions}/\u{4}\u{1}") == found(["00:00:00|11-32|-|ok|sky up bus bus"])
    expect speech_only("sky [hums]\u{7}\u{1}/dusk [bang/days\u{8}\u{2}] and ")
      == found(["00:00:00|0-18|-|ok|sky [hums dusk and days"])
  })
}

test "a search of speech runs across descriptions, and finds nothing in them" with scenarios {
  scenarios.run(main, autostart: false, () => {
    stream = "\u{16}\u{1}sunny [hums]\u{16}\u{2}[bang]\u{16}\u{1}days/[bang]/a [] bang "
    expect search("--speech-only --find 'sunny days' --find bang", stream)
      == found(["00:00:00|1-13|S1|exact|sunny days", "00:00:00|19-23|S1|exact|a bang"])
    expect search("--speech-only --find hums", stream) == CommandResult { exit_code: 1 }
  })
}

test "damage in a description is still marked" with scenarios {
  scenarios.run(main, autostart: false, () => {
    for (stream, frames, words) in [
      ("a[b?ng]bus", "0-4", "a � bus"),
      ("[h??s]", "0-2", "��"),
      ("[hums? up [bang]", "0-7", "[hums� up"),
      ("?hums] up ", "0-4", "�hums] up"),
      (shown(["?hums] sky", "[hums] sky"])[..], "6-13", "sky �"),
      (shown(["[hums]", "[h?ms]"])[..], "9-9", "�"),
    ] {
      expect speech_only(stream) == CommandResult {
        exit_code: 1,
        stdout: "00:00:00\t{frames}\t-\tdamaged\t{words}\n",
        stderr: "captions: -: damaged bytes marked: {words.count("�")}\n",
      }
    }

    expect search("--speech-only --find 'sunny days'", "sunny [h?ms]days")
      == found(["00:00:00|0-7|-|possible|sunny � days"])
  })
}

test "speech after a lost ] is kept" with scenarios {
  scenarios.run(main, autostart: false, () => {
    stream = "[hums? a bus [bang] /[a [b?d] up /a[b?ng]bus"
    expect speech_only(stream) == CommandResult {
      exit_code: 1,
      stdout: "00:00:00\t0-22\t-\tdamaged\t[hums� a bus � up a � bus\n",
      stderr: "captions: -: damaged bytes marked: 3\n",
    }

    expect search("--speech-only --find 'a bus'", "[hums? a bus [bang] ")
      == found(["00:00:00|0-9|-|exact|[hums� a bus"])
  })
}
