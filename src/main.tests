// These tests run the real main on a simulated machine.
import random
import system { FakeDisk, FakeEnv }
import server/scenarios { CommandResult, run_command, start_command }
import ./notation {
  clear, erase_1, erase_4, load, other_erase_1, other_speaker_1, revisit_2, roll_2, show, shown,
  speaker_1, speaker_2, speaker_4, stream_of,
}
import ./plain
import ./plain_search
import ./tape { Tape }
import ./wire

fn greeting() -> Tape {
  var tape = Tape {}
  tape.wait(58)
  tape.send(:speaker(1))
  tape.say("Good evening")
  tape
}

const clean = "00:00:02\t60-65\t>> S1\tok\tGood evening\n"
const worn = "00:00:02\t60-65\t>> S1\tdamaged\tG�od evening\n"

fn with_archive(scene: fn()) {
  var worn_tape = greeting()
  worn_tape.flip(121, 3)
  scenarios.run(main, autostart: false, () => {
    scenarios.write_file("clean", greeting().bytes)
    scenarios.write_file("worn", worn_tape.bytes)
    scene()
  })
}

test "it reads a file or standard input" with scenarios {
  with_archive(() => {
    expect run_command("clean") == CommandResult { stdout: clean }
    expect run_command("", input: greeting().bytes) == CommandResult { stdout: clean }
    expect run_command("-H -", input: greeting().bytes) == CommandResult { stdout: "-\t{clean}" }
    expect run_command("") == CommandResult {}
    expect run_command("--help").stdout.contains("usage")
  })
}

test "damage is reported, and each file has its own frames and speakers" with scenarios {
  with_archive(() => {
    expect run_command("worn clean") == CommandResult {
      exit_code: 1,
      stdout: "worn\t{worn}clean\t{clean}",
      stderr: "captions: worn: damaged bytes marked: 1\n",
    }
  })
}

test "a missing file doesn't stop the others" with scenarios {
  with_archive(() => {
    expect run_command("lost clean") == CommandResult {
      exit_code: 2,
      stdout: "clean\t{clean}",
      stderr: "captions: \"lost\": no such file or folder\n",
    }
  })
}

test "many files and standard input are printed in the order given" with scenarios {
  with_archive(() => {
    round = "worn clean lost clean "
    (stdout, stderr) = (
      "worn\t{worn}clean\t{clean}clean\t{clean}",
      "captions: worn: damaged bytes marked: 1\ncaptions: \"lost\": no such file or folder\n",
    )

    expect run_command("{round.repeat(3)}- {round}-", input: greeting().bytes) == CommandResult {
      exit_code: 2,
      stdout: "{stdout.repeat(3)}-\t{clean}{stdout}",
      stderr: stderr.repeat(4),
    }
  })
}

test "a short file that has shrunk is left to be read in pieces"
    with Fs, Disk, FileInfo, FileControl = FakeDisk.new() {
  Fs.files["clean"] = greeting().bytes
  file = io.open("clean")
  var contents = List.filled(each(0, 1000), u8(1))
  expect read_short_file(file, file.size(), edit contents) and contents == greeting().bytes
  expect not read_short_file(file, file.size() + 2, edit contents)
}

// Transcribes the second of two files, ahead of its turn, so that nothing is printed.
fn outcome_for(name: Str) -> Outcome {
  with Env = FakeEnv { arguments: ["first", name], trusts_arguments: true }, Turns = Order(2, 0) {
    var scratch = List<u8>()
    transcribe(cli.read<Options>("captions"), [], 1, [], edit scratch)
  }
}

// Each word takes 4,096 bytes with its pause, so one is on screen wherever reading stops.
fn numbered_words(count: Int) -> Tape {
  var tape = Tape {}
  for number in 0..count {
    tape.say("word {number.zero_pad(3)}")
    tape.wait(2044)
  }

  tape
}

test "a read that fails partway leaves the transcript of just the part that was read"
    with Fs, Disk, FileInfo, FileControl = FakeDisk.new() {
  stream = numbered_words(70).bytes
  Fs.files["long"] = stream
  var partial_reads = 0
  for good_calls in 0..8 {
    earlier = Disk.read_at_yielding.calls.size
    Fs.failing_calls = [good_calls]
    outcome = outcome_for("long")
    size = Disk.read_at_yielding.calls[earlier..].sum(call => if call.result is some(:ok(n)) {
      n
    } else {
      0
    })

    expected = plain.decode(stream[..size]).lines().map(row => "long\t{row}\n").join("")
    expect outcome.output == expected.bytes
    expect (outcome.failure is not none) == Fs.failing_calls.is_empty()
    expect outcome.failure is not none or size == stream.size
    partial_reads += Int(0 < size < stream.size)
  }

  expect partial_reads > 0
}

test "a short file is read again after a failure, and nothing in it is repeated"
    with Fs, Disk, FileInfo, FileControl = FakeDisk.new() {
  Fs.files["clean"] = greeting().bytes
  Disk.read_at_yielding.answer_next(:failed(:busy))
  outcome = outcome_for("clean")
  expect outcome.output == "clean\t{clean}".bytes and outcome.failure is none
  expect Disk.read_at_yielding.calls.size > 1
}

test "a file's name can't add a column or a line" with scenarios {
  with_archive(() => {
    scenarios.write_file("a\tb\nc", greeting().bytes)
    expect run_command("-H 'a\tb\nc'") == CommandResult { stdout: "a�b�c\t{clean}" }
  })
}

test "a reader that goes away ends the tool with 141" with scenarios {
  with_archive(() => {
    process = start_command("clean")
    process.close_output()
    expect process.wait_for_exit(1m) == 141
  })
}

// The script is the command's standard input.
fn run_script(arguments: Str, script: Str) -> CommandResult {
  run_command(arguments, input: stream_of(script))
}

fn save_script(name: Str, script: Str) { scenarios.write_file(name, stream_of(script)) }

// A run that prints these rows, with a tab for each |, and exits with 0.
fn printing(rows: [Str]) -> CommandResult {
  CommandResult { stdout: rows.map(row => "{row.replace("|", "\t")}\n").join("") }
}

// A run that prints this transcript of standard input, and reports its marks.
fn marked(rows: [Str]) -> CommandResult {
  stderr = "captions: -: damaged bytes marked: {rows.sum(row => row.count("�"))}\n"
  CommandResult { ..printing(rows), exit_code: 1, stderr }
}

// A search that prints these results, and says that this file is too damaged.
fn unreliable(name: Str, rows: [Str]) -> CommandResult {
  stderr = "captions: {name}: too damaged to search reliably\n"
  CommandResult { ..printing(rows), exit_code: 2, stderr }
}

// The transcript is one damaged paragraph, with no speaker, that begins in the first second.
fn expect_marked(script: Str, frames: Str, words: Str, arguments: Str = "") {
  expect run_script(arguments, script) == marked(["00:00:00|{frames}|-|damaged|{words}"])
}

test "a command's damaged copy is skipped, before or after its whole one" with scenarios {
  scenarios.run(main, autostart: false, () => {
    expect run_script("", "{other_speaker_1}{speaker_1}sand{erase_1}{other_erase_1}k ")
      == printing(["00:00:00|2-6|>> S1|ok|sank"])
  })
}

test "a speech with no end to its sentence is divided after 60 seconds" with scenarios {
  scenarios.run(main, autostart: false, () => {
    three_seconds = "up" + "/".repeat(89)
    expect run_script("", "{speaker_1}{three_seconds.repeat(20)}dusk") == printing([
      "00:00:00|1-1711|>> S1|ok|up{" up".repeat(19)}",
      "00:01:00|1801-1802|S1|ok|dusk",
    ])
  })
}

test "half a frame is marked, and neither it nor a speaker reaches the next file" with scenarios {
  scenarios.run(main, autostart: false, () => {
    save_script("a.cap", "{speaker_2}sunny")
    save_script("b.cap", "dusk")
    expect run_script("a.cap gone.cap b.cap", "") == CommandResult {
      ..printing(["a.cap|00:00:00|1-3|>> S2|damaged|sunny�", "b.cap|00:00:00|0-1|-|ok|dusk"]),
      exit_code: 2,
      stderr: "captions: a.cap: damaged bytes marked: 1\n"
        + "captions: \"gone.cap\": no such file or folder\n",
    }
  })
}

test "a mark stops an erase, and has an abandoned caption shown" with scenarios {
  scenarios.run(main, autostart: false, () => {
    expect_marked("sand#y{erase_4}up{load}hazy#y{shown(["dusk"])}", "0-12", "sand�up hazy�y dusk")
  })
}

test "a rolling line with a bad byte appears once, and its damage is marked" with scenarios {
  scenarios.run(main, autostart: false, () => {
    expect_marked(
      shown([
        "dusk/hazy sky/sunny days",
        "hazy sky/sun#y days/muddy vans",
        "sunny days/muddy vans/a busy pub",
      ]),
      "14-51",
      "dusk hazy sky sunny days � muddy vans a busy pub",
    )
    expect_marked(
      shown(["hazy sky/sunny days", "sun#y days/muddy vans", "muddy vans/a busy pub"]),
      "11-37",
      "hazy sky sunny days � muddy vans a busy pub",
    )
    expect_marked(
      shown(["hazy sky/s#nny days", "sunny d#ys/muddy vans"]),
      "11-24",
      "hazy sky sunny days � � muddy vans",
    )
    expect_marked(shown(["bus 21", "bus 2#", "bus 24"]), "4-14", "bus 21 � bus 24")
    expect_marked(shown(["hazy sky", "h#zy s#y", "h##y s#y"]), "5-17", "hazy sky �� h��y s�y")
  })
}

test "copies may differ in their outer spaces, but not in those inside" with scenarios {
  scenarios.run(main, autostart: false, () => {
    (start, stays) = ("sunny days and a hazy sky and", "muddy vans and a damp hubbub")
    expect run_script("", shown(["{start} {stays}", "{stays} spans a pub"]))
      == printing(["00:00:01|30-52|-|ok|{start} {stays} spans a pub"])
    expect_marked(
      shown(["{start} up muddy van", "mud#y van /dusk"]),
      "22-32",
      "{start} up muddy van � dusk",
    )
    expect run_script("", "sunny days  /a  bus{load}sunny days/a bus {show}")
      == printing(["00:00:00|0-20|-|ok|sunny days a bus a bus"])
  })
}

test "a line is written again if it moves down, or is above blank rows that match" with scenarios {
  scenarios.run(main, autostart: false, () => {
    expect run_script("", shown(["hazy sky/dusk", "up/hazy sky/dusk"]))
      == printing(["00:00:00|8-19|-|ok|hazy sky dusk up hazy sky dusk"])
    expect run_script("", shown(["a /b /  ", "    /b /d "]))
      == printing(["00:00:00|6-14|-|ok|a b b d"])
  })
}

test "a caption that's still being loaded is shown at the last frame" with scenarios {
  scenarios.run(main, autostart: false, () => {
    expect run_script("", "{load}muddy vans{shown(["sunny days"])}{load}sunny days/hazy sky")
      == printing(["00:00:00|12-23|-|ok|sunny days hazy sky"])

    save_script("a.cap", "{load}hazy sky")
    save_script("b.cap", "{show}dusk")
    save_script("c.cap", "hazy sky ###")
    expect run_script("--find 'hazy sky' a.cap b.cap c.cap", "") == printing([
      "a.cap|00:00:00|4-4|-|exact|hazy sky",
      "c.cap|00:00:00|0-5|-|exact|hazy sky ���",
    ])
  })
}

test "a damaged copy that isn't matched is written in full" with scenarios {
  scenarios.run(main, autostart: false, () => {
    expect_marked(shown(["sun#y days", "sun#y days"]), "6-13", "sun�y days sun�y days")
    expect_marked(shown(["bus 2#/bus 24", "bus 24/bus 27"]), "8-17", "bus 2� bus 24 bus 27")
    expect_marked(
      shown(["sunny days"]) + clear + shown(["sun#y days", "sunny days##"]),
      "6-22",
      "sunny days sun�y days sunny days��",
    )
  })
}

test "a row of nothing but marks takes no room in a caption" with scenarios {
  scenarios.run(main, autostart: false, () => {
    (full, words) = ("dusk/hazy sky/sunny days/muddy vans", "dusk hazy sky sunny days muddy vans")
    expect_marked(
      shown(["{full}/##", "hazy sky/sunny days/muddy vans/a busy pub"]),
      "22-46",
      "{words} �� a busy pub",
    )
    expect_marked(
      shown(["hazy sky/dusk", "##/hazy sky/muddy vans"]),
      "8-22",
      "hazy sky dusk �� muddy vans",
    )
    expect_marked(
      shown([full]) + "##" + shown(["dusk/sunny days/muddy vans/a busy pub"]),
      "20-43",
      "{words} �� a busy pub",
    )

    // A good character overflows the caption, and so does a ninth row.
    expect_marked(shown(["{full}/##sand"]), "22-24", "{words} ��sand")
    expect_marked(
      shown(["{full}/##/##/##/##/##", "muddy vans"]),
      "29-37",
      "{words} �� �� �� �� �� muddy vans",
    )
  })
}

test "a row of nothing but marks takes no room among live lines" with scenarios {
  scenarios.run(main, autostart: false, () => {
    correction = "{revisit_2}{erase_4}van "
    script = "{speaker_1}a bad bus /sunny days{speaker_2}##{correction}"
    expect run_script("", script)
      == marked(["00:00:00|1-17|>> S1|ok|a bad van sunny days", "00:00:00|13-13|>> S2|damaged|��"])

    expect_marked(
      "{roll_2}a bad bus /##/sunny days/##{correction}",
      "1-19",
      "a bad van �� sunny days ��",
    )

    // A row keeps its room when its good characters are erased.
    expect_marked(
      "sunny days/##sand{erase_4}/dusk{revisit_2}pubs",
      "0-15",
      "sunny days ��pubs dusk",
    )
  })
}

test "a search finds whole words, across lines and paragraphs" with scenarios {
  scenarios.run(main, autostart: false, () => {
    script =
      "dusk{"/".repeat(59)}and a sunny,{"/".repeat(100)}days/unsunny days/sunny dayspa/sunnydays "
    expect run_script("--find 'Sunny days!'", script)
      == printing(["00:00:02|61-168|-|exact|and a sunny, days"])

    script_2 = "{speaker_1}a hazy/sky, b#s 24, bus/27{erase_1}4 pubs/bus 2#"
    expect run_script("--find 'bus 24' --find 'HAZY sky'", script_2) == printing([
      "00:00:00|1-12|S1|exact|a hazy sky, b�s 24, bus",
      "00:00:00|5-18|S1|exact|sky, b�s 24, bus 24 pubs",
      "00:00:00|20-22|S1|possible|bus 2�",
    ])
  })
}

test "a search reads through damage, and doesn't count it" with scenarios {
  scenarios.run(main, autostart: false, () => {
    script = "sun#y d#ys/su#nny#days /s###y days/sun#y dusk/sunny days#s/# sunny days #"
    expect run_script("--find 'sunny days'", script) == printing([
      "00:00:00|0-4|-|possible|sun�y d�ys",
      "00:00:00|6-11|-|possible|su�nny�days",
      "00:00:00|25-30|-|possible|sunny days�s",
      "00:00:01|32-38|-|exact|� sunny days �",
    ])

    noise = "{"#".repeat(30)}/".repeat(3)
    longest = "hazy/{noise}{"#".repeat(26)}  /sky "
    text = "hazy {noise}{"#".repeat(26)} sky".replace("/", " ").replace("#", "�")
    expect run_script("--find 'hazy sky'", "{longest}/hazy/{noise}{"#".repeat(27)} /sky ")
      == unreliable("-", ["00:00:00|0-67|-|possible|{text}"])
  })
}

test "a line that stays is searched once, and a later copy doesn't lengthen it" with scenarios {
  scenarios.run(main, autostart: false, () => {
    captions = shown(["hazy sky/sunny days", "sun#y days/muddy vans", "muddy vans/a busy pub"])
    expect run_script("--find 'days muddy' --find 'hazy sky'", "{speaker_2}{captions}///")
      == printing([
        "00:00:00|12-25|S2|exact|hazy sky",
        "00:00:00|12-38|S2|possible|sunny days � muddy vans",
      ])
  })
}

test "damage in another speaker's staying line hides no phrase" with scenarios {
  scenarios.run(main, autostart: false, () => {
    for title in ["sandy bays", "san#y bays"] {
      script =
        shown(["{speaker_1}sandy bays{speaker_2}sunny ", "{speaker_1}{title}{speaker_2}days"])
      expect run_script("--find 'sunny days'", script)
        == printing(["00:00:00|11-22|S2|exact|sunny days"])
      expect run_script("", script).stdout.count("�") == title.count("#")
    }

    // The speaker's own later copy is still searched, and so is another's line of marks.
    own = shown([
      "{speaker_1}sandy bays{speaker_2}sunny ",
      "{speaker_1}san#y bays{speaker_2}sun#y /days",
    ])
    expect run_script("--find 'sunny days'", own)
      == printing(["00:00:00|11-26|S2|possible|sunny � days"])

    noise = shown(["{speaker_2}sunny ", "{speaker_1}##{speaker_2}days"])
    expect run_script("--find 'sunny days'", noise) == CommandResult { exit_code: 1 }
  })
}

test "a search with no result exits with 1" with scenarios {
  scenarios.run(main, autostart: false, () => {
    phrases = "--find 'sunny days' --find 'plan b' --find bus --find 'muddy vans'"
    script =
      "{speaker_1}sunny {speaker_2}days/pLan #/ub#s/a b#s /muddy vans{erase_4}pubs{load}sunny days"
    expect run_script(phrases, each("{script}{load}", "")) == CommandResult { exit_code: 1 }

    // Without that load, the last caption isn't abandoned.
    expect run_script(phrases, script) == printing(["00:00:01|32-32|S2|exact|sunny days"])
  })
}

test "each file is searched by itself, and one result among them is enough" with scenarios {
  scenarios.run(main, autostart: false, () => {
    save_script("a.cap", "vans, muddy ")
    save_script("b.cap", "{speaker_4}muddy vans/muddy ")
    rows = ["b.cap|00:00:00|1-5|S4|exact|muddy vans", "-|00:00:00|3-7|-|possible|mud�y vans"]
    missing = CommandResult {
      exit_code: 2,
      stderr: "captions: \"gone.cap\": no such file or folder\n",
    }

    expect run_script("--find 'muddy vans' b.cap gone.cap a.cap -", "vans/mud#y vans")
      == CommandResult { ..missing, stdout: printing(rows).stdout }
    expect run_script("--find 'muddy vans' a.cap gone.cap", "") == missing
    expect run_script("--find 'muddy vans' a.cap b.cap a.cap", "") == printing(rows[..1])
    expect run_script("--find 'muddy vans' a.cap -", "vans/mud#y vans") == printing(rows[1..])
  })
}

test "a search says which file is too damaged, and still prints every result" with scenarios {
  scenarios.run(main, autostart: false, () => {
    save_script("a.cap", "hazy sky a####")
    save_script("b.cap", "a hazy sky")
    expect run_script("--find 'hazy sky' a.cap b.cap", "") == unreliable("a.cap", [
      "a.cap|00:00:00|0-6|-|exact|hazy sky a����",
      "b.cap|00:00:00|0-4|-|exact|a hazy sky",
    ])
    expect run_command("--find dusk", input: List.filled(1000, u8(0))) == unreliable("-", [])
  })
}

test "the missing half of a last frame counts as a mark, but not as a byte" with scenarios {
  scenarios.run(main, autostart: false, () => {
    expect run_script("-H --find dusk", "dusk a##") == printing(["-|00:00:00|0-3|-|exact|dusk a��"])
    expect run_script("--find dusk", "dusk a#")
      == unreliable("-", ["00:00:00|0-3|-|exact|dusk a��"])
  })
}

// Among these are marks that are mended, abandoned, described, and in another speaker's later copy.
fn worn_pieces() -> List<Text> {
  [
    "sunny days",
    "####",
    "[h#ms]",
    shown(["s#nny days", "sunny d#ys"]),
    shown(["{speaker_1}dusk{speaker_2}up", "{speaker_1}du#k{speaker_2}days"]),
    "{load}b#s ",
    "/",
    erase_4,
  ]
}

test "a search is unreliable just when its transcript's marks are over a quarter of the bytes" (
  seed: u64,
  is_speech_only: Bool,
) with scenarios {
  var rng = random.new(seed), stream = List<u8>()
  pieces = worn_pieces()
  for _ in 0..rng.below(8) { stream.extend(stream_of(pieces[rng.below(pieces.size)])) }
  stream.grow_by(2 * (stream.size / 4) + rng.below(4), 0)  // An odd size has one more mark.
  marks = plain.decode(stream, is_speech_only).count("�")

  // Silence brings it to the limit, or to either side.
  silence = 2 * max((4 * marks - stream.size) / 2 + rng.between(-1, 1), 0)
  padded = List.filled(silence, wire.padding) + stream
  rows = plain_search.results(["days"], padded, is_speech_only)
  expected = if 4 * marks > padded.size {
    CommandResult { ..unreliable("-", []), stdout: rows }
  } else {
    CommandResult { exit_code: u8(Int(rows.is_empty())), stdout: rows }
  }

  option = if is_speech_only { "--speech-only" } else { "" }
  scenarios.run(main, autostart: false, () => {
    expect run_command("--find days {option}", input: padded) == expected
    transcribed = run_command(option, input: padded)
    expect transcribed.exit_code == Int(marks > 0) and not transcribed.stderr.contains("reliably")
  })
}

test "a bad phrase is refused before anything is read" with scenarios {
  scenarios.run(main, autostart: false, () => {
    for bad in ["?!", "", "--", "caf\u{e9}", "a\tb", "a".repeat(65)] {
      refused = run_script("--find dusk --find '{bad}' gone.cap -", "dusk")
      expect refused.exit_code == 2 and refused.stdout == ""
      expect refused.stderr.contains("phrase") and not refused.stderr.contains("gone.cap")
    }

    expect run_script("--find --dusk", "dusk") == printing(["00:00:00|0-1|-|exact|dusk"])
  })
}

test "descriptions are left out, and a bracket with no partner in its line stays" with scenarios {
  scenarios.run(main, autostart: false, () => {
    script = "sunny [gasps] days/a[bang]bus/[hums] up [] and[buzz]"
    expect run_script("--speech-only", script)
      == printing(["00:00:00|0-26|-|ok|sunny days a bus up and"])
    expect run_script("", script) == printing(["00:00:00|0-26|-|ok|{script.replace("/", " ")}"])

    // The last description is split by wrapping.
    unpaired = "[a [b] d] /up [band/hums] dusk/sunny days and muddy vans [a busy pub]"
    expect run_script("--speech-only", unpaired) == printing([
      "00:00:00|0-35|-|ok|d] up [band hums] dusk sunny days and muddy vans [a busy pub]",
    ])
  })
}

test "a line of nothing but descriptions is passed over" with scenarios {
  scenarios.run(main, autostart: false, () => {
    script = "{speaker_4}[hums]{speaker_1}sunny,{speaker_2}[bang]{speaker_1}days/[buzz]"
    expect run_script("--speech-only", script) == printing(["00:00:00|5-14|>> S1|ok|sunny, days"])
    expect run_script("--speech-only", "dusk{"/".repeat(60)}[hums]{"/".repeat(60)}days")
      == printing(["00:00:00|0-1|-|ok|dusk", "00:00:04|125-126|-|ok|days"])
    expect run_script("--speech-only", "{speaker_1}[hums]/[bang] [buzz] ") == CommandResult {}
  })
}

test "lines stay and are corrected with their descriptions in them" with scenarios {
  scenarios.run(main, autostart: false, () => {
    captions = shown(["[hums] sky/[bang]up", "[bang]up/[hums] bus", "[buzz] bus"])
    expect run_script("--speech-only", "{captions}/{clear}")
      == printing(["00:00:00|11-32|-|ok|sky up bus bus"])
    expect run_script("--speech-only", "sky [hums]{erase_1}/dusk [bang/days{revisit_2}] and ")
      == printing(["00:00:00|0-18|-|ok|sky [hums dusk and days"])
  })
}

test "a search of speech runs across descriptions, and finds nothing in them" with scenarios {
  scenarios.run(main, autostart: false, () => {
    script = "{speaker_1}sunny [hums]{speaker_2}[bang]{speaker_1}days/[bang]/a [] bang "
    expect run_script("--speech-only --find 'sunny days' --find bang", script)
      == printing(["00:00:00|1-13|S1|exact|sunny days", "00:00:00|19-23|S1|exact|a bang"])
    expect run_script("--speech-only --find hums", script) == CommandResult { exit_code: 1 }
  })
}

test "damage in a description is still marked" with scenarios {
  scenarios.run(main, autostart: false, () => {
    expect_marked("a[b#ng]bus", "0-4", "a � bus", "--speech-only")
    expect_marked("[h##s]", "0-2", "��", "--speech-only")
    expect_marked("[hums# up [bang]", "0-7", "[hums� up", "--speech-only")
    expect_marked("#hums] up ", "0-4", "�hums] up", "--speech-only")
    expect_marked(shown(["#hums] sky", "[hums] sky"]), "6-13", "sky �", "--speech-only")
    expect_marked(shown(["[hums]", "[h#ms]"]), "9-9", "�", "--speech-only")
    expect run_script("--speech-only --find 'sunny days'", "sunny [h#ms]days")
      == printing(["00:00:00|0-7|-|possible|sunny � days"])
  })
}

test "speech after a lost ] is kept" with scenarios {
  scenarios.run(main, autostart: false, () => {
    script = "[hums# a bus [bang] /[a [b#d] up /a[b#ng]bus"
    expect_marked(script, "0-22", "[hums� a bus � up a � bus", "--speech-only")
    expect run_script("--speech-only --find 'a bus'", "[hums# a bus [bang] ")
      == printing(["00:00:00|0-9|-|exact|[hums� a bus"])
  })
}
