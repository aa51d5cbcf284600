// Makes up broadcasts, and notes who said what, and when, as it sends them. It never reads a stream
// or follows a screen, so it can catch a mistake that the decoders and the model all share.
import random { Rng }
import ./tape { Tape }
import ./wire { Command }

data Speech { speaker: u8, first: Int, last: Int, lines: List<Text> = [] }

// Where a line's words are in the script.
data Said { speech: Int, line: Int }

pub type Broadcast {
  pub readonly tape: Tape = Tape {},
  rng: Rng,
  damages_commands: Bool,
  script: List<Speech> = [],
  showing: List<Int> = [],  // The speeches that last until the prepared caption is removed.
  line_count: Int = 0,
}

fn Broadcast.now(self) -> Int { @tape.bytes.size / 2 }

fn Broadcast.one_in(edit self, count: Int) -> Bool { @rng.below(count) == 0 }

// Returns the frame of the first whole copy.
fn Broadcast.send(edit self, command: Command) -> Int {
  frame = @now()
  @tape.send(command)
  if not @damages_commands or @one_in(2) { return frame }
  byte = @rng.below(4)
  @tape.flip(2 * frame + byte, @rng.below(8))
  frame + Int(byte < 2)
}

fn Broadcast.remove_caption(edit self, command: Command) -> Int {
  frame = @send(command)
  for speech in @showing.take() { @script[speech].last = frame }
  frame
}

// Lines that are sent close together often differ in just one character.
fn Broadcast.next_line(edit self) -> Text {
  @line_count += 1
  "{if @one_in(4) { "the late" } else { "a" }} bus {@line_count}"
}

// No speech goes on for long enough to be divided.
fn Broadcast.next_speaker(edit self) -> u8 {
  speech = @script.last() else return 1
  if @now() - speech.first < 500 and not @one_in(4) { return speech.speaker }
  (speech.speaker + u8(@rng.below(30))) % 31 + 1
}

fn Broadcast.note(
  edit self,
  speaker: u8,
  text: Str,
  frame: Int,
  after_pause: Bool = false,
) -> Said {
  if after_pause or @script.last()?.speaker != speaker {
    @script.push(Speech { speaker, first: frame, last: frame })
  }

  speech = @script.size - 1
  @script[speech].lines.push(text)
  Said { speech, line: @script[speech].lines.size - 1 }
}

fn Broadcast.type_for(edit self, said: Said, text: Str) {
  @tape.say(text)
  @script[said.speech].last = @now() - 1
}

fn Broadcast.erase_for(edit self, said: Said, count: Int) {
  frame = @send(:erase(u8(count)))
  @script[said.speech].last = frame
}

// A pause of just three seconds doesn't end a speech. Returns whether this one did.
fn Broadcast.pause(edit self) -> Bool {
  last = @script.last()?.last else return false
  frames = [90, 91, 3000][@rng.below(3)]
  @tape.wait(last + frames - @now())
  frames > 90
}

// Replaces the number at the end of the line above.
fn Broadcast.correct(edit self, above: Said) {
  (start, some(number)) = @script[above.speech].lines[above.line].cut_last(' ') else return
  (corrected, count) = ("{start} none", number.size)
  _ = @send(:revisit(2))
  @erase_for(above, count)
  @type_for(above, "none")
  @script[above.speech].lines[above.line] = corrected
}

fn Broadcast.send_live(edit self) {
  rows = u8(@rng.between(1, 4))
  _ = @remove_caption(:roll(rows))
  var above: Said? = none, text = @next_line()
  for _ in 0..@rng.between(1, 6) {
    speaker = @next_speaker()
    _ = @send(if @script.last()?.speaker == speaker { :new_line } else { :speaker(speaker) })
    after_pause = @one_in(5) and @pause()
    if not @one_in(5) { text = @next_line() }  // Otherwise it's said again.
    wraps = @one_in(5)
    words = if wraps { "{text} is waiting by the harbor bridge with {text}" } else { copy text }
    said = @note(speaker, words, @now(), after_pause)
    @type_for(said, words)
    if not wraps and @one_in(3) {
      @type_for(said, " oops")
      @tape.wait(@rng.below(20))
      @erase_for(said, 5)
    }

    if above is some(line) and rows > 1 and not wraps and not after_pause and @one_in(3) {
      @correct(line)
    }

    above = if wraps { none } else { said }
    @tape.wait(@rng.below(20))
  }
}

// Each caption sends the last few lines again, with one or two new ones below them.
fn Broadcast.send_prepared(edit self) {
  var lines = List<(u8, Text)>()
  rows = @rng.between(2, 4)
  for _ in 0..@rng.between(1, 6) {
    if @one_in(6) {
      _ = @send(:load)
      @tape.say("never on air")
    }

    (speaker, new_count) = (@next_speaker(), @rng.between(1, 2))
    for _ in 0..new_count { lines.push((speaker, @next_line())) }
    _ = @send(:load)
    for (whose, text) in lines.last_items(rows) {
      _ = @send(:speaker(whose))
      @tape.say(text)
    }

    frame = @remove_caption(:show)
    if min(lines.size, rows) > new_count { @showing.push(@script.size - 1) }
    for (_, text) in lines.last_items(new_count) {
      @showing.push(@note(speaker, text, frame).speech)
    }

    @tape.wait(@rng.below(150))
  }
}

pub fn Broadcast.new(seed: u64, damages_commands: Bool) -> Broadcast {
  var broadcast = Broadcast { rng: random.new(seed), damages_commands }
  for _ in 0..broadcast.rng.between(1, 40) {
    if broadcast.one_in(2) { broadcast.send_live() } else { broadcast.send_prepared() }
    if broadcast.one_in(3) { _ = broadcast.remove_caption(:clear) }
  }

  last_frame = broadcast.now() - 1
  for speech in broadcast.showing.take() { broadcast.script[speech].last = last_frame }
  broadcast
}

pub fn Broadcast.transcript(self) -> Text {
  var transcript = ""
  for number, speech in @script {
    Speech { speaker, first, last, lines } = speech
    seconds = first / 30
    time = [seconds / 3600, seconds % 3600 / 60, seconds % 60].map(n => n.zero_pad(2)).join(":")
    arrows = if @script.get(number - 1)?.speaker == speaker { "" } else { ">> " }
    transcript.add("{time}\t{first}-{last}\t{arrows}S{speaker}\tok\t{lines.join(" ")}\n")
  }

  transcript
}
