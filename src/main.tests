// These tests run the real main on a simulated machine.
import server/scenarios { CommandResult, run_command, start_command }
import ./tape { Tape }

fn greeting() -> Tape {
  var tape = Tape {}
  tape.wait(58)
  tape.send(:speaker(1))
  tape.say("Good evening")
  tape
}

const clean = "00:00:02\t60-65\t>> S1\tok\tGood evening\n"
const worn = "00:00:02\t60-65\t>> S1\tdamaged\tG�od evening\n"

fn with_archive(scene: fn()) {
  var worn_tape = greeting()
  worn_tape.flip(121, 3)
  scenarios.run(main, autostart: false, () => {
    scenarios.write_file("clean", greeting().bytes)
    scenarios.write_file("worn", worn_tape.bytes)
    scene()
  })
}

test "it reads a file or standard input" with scenarios {
  with_archive(() => {
    expect run_command("clean") == CommandResult { stdout: clean }
    expect run_command("", input: greeting().bytes) == CommandResult { stdout: clean }
    expect run_command("-H -", input: greeting().bytes) == CommandResult { stdout: "-\t{clean}" }
    expect run_command("") == CommandResult {}
    expect run_command("--help").stdout.contains("usage")
  })
}

test "damage is reported, and each file has its own frames and speakers" with scenarios {
  with_archive(() => {
    expect run_command("worn clean") == CommandResult {
      exit_code: 1,
      stdout: "worn\t{worn}clean\t{clean}",
      stderr: "captions: worn: damaged bytes marked: 1\n",
    }
  })
}

test "a missing file doesn't stop the others" with scenarios {
  with_archive(() => {
    expect run_command("lost clean") == CommandResult {
      exit_code: 2,
      stdout: "clean\t{clean}",
      stderr: "captions: \"lost\": no such file or folder\n",
    }
  })
}

test "a file's name can't add a column or a line" with scenarios {
  with_archive(() => {
    scenarios.write_file("a\tb\nc", greeting().bytes)
    expect run_command("-H 'a\tb\nc'") == CommandResult { stdout: "a�b�c\t{clean}" }
  })
}

test "a reader that goes away ends the tool with 141" with scenarios {
  with_archive(() => {
    process = start_command("clean")
    process.close_output()
    expect process.wait_for_exit(1m) == 141
  })
}
