// What's made of the lines that have left the screen.
import ./line { Line, model_lines }
import ./model/descriptions { reported }
import ./model/lines { ModelLine }
import ./model/page { Page }
import ./output { Output }
import ./phrase { Phrase }
import ./search { Search }
import ./transcript { Transcript }

pub type Report {
  pub readonly writer: Writer,
  pub readonly output: Output,
  pub readonly is_speech_only: Bool,
}
  // The output is just what the model prints.
  claim match @writer {
    :transcript(transcript) => transcript.has_written(@output)
    :search(search) => search.has_written(@output)
  }

pub type Writer = transcript(Transcript) | search(Search)

// What there is to tell of a whole stream, besides its rows.
pub type Summary = transcribed(marks: Size) | searched(has_result: Bool, is_unreliable: Bool)

// A search is unreliable if a stream has more than one mark for this many bytes. A worn tape has
// far fewer, but in a file of another kind, such as a gzipped one, about half the bytes fail their
// check.
const min_bytes_per_mark = 4

// It's a search if there are any phrases. A label becomes the first column of every row, and the
// buffer's memory is used for the output.
pub fn Report.new(
  take label: Text?,
  take phrases: List<Phrase> = [],
  take buffer: List<u8> = [],
  is_speech_only: Bool = false,
) -> Report {
  claim result.is_search() == not phrases.is_empty() and result.phrases() == phrases
  claim result.output.label == label and result.has_had([]) and result.output.cleared.is_empty()
  claim result.is_speech_only == is_speech_only

  writer: Writer = if phrases.is_empty() {
    :transcript(Transcript())
  } else {
    :search(Search(phrases))
  }

  Report { writer, output: Output(label, buffer), is_speech_only }
}

// It has been given these lines, and no others.
pub spec fn Report.has_had(self, lines: [ModelLine]) -> Bool {
  match @writer {
    :transcript(transcript) =>
      transcript.page() == Page {}.add_all(reported(lines, @is_speech_only))
    :search(search) => search.history == reported(lines, @is_speech_only)
  }
}

pub fn Report.add(edit self, lines: [Line]) {
  spec added = reported(model_lines(lines), old @is_speech_only)
  claim match @writer {
    :transcript(now) =>
      (old @writer) is :transcript(before) and now.page() == before.page().add_all(added)
    :search(now) => (old @writer) is :search(before) and now.history == before.history + added
  }

  claim @has_setup_of(old self) and @output.cleared == old @output.cleared

  if @is_speech_only {
    @write(lines.map(line => line.without_descriptions()))
  } else {
    @write(lines)
  }
}

inline fn Report.write(edit self, lines: [Line]) {
  match edit @writer {
    :transcript(transcript) => transcript.add(lines, edit @output)
    :search(search) => search.add(lines, edit @output)
  }
}

pub fn Report.finish(edit self) {
  if edit @writer is :transcript(transcript) { transcript.end_paragraph(edit @output) }
}

pub fn Report.clear_output(edit self) { @output.clear() }

pub fn Report.take_output(edit self) -> List<u8> { @output.take_bytes() }

pub fn Report.summary(self, stream_size: Size) -> Summary {
  match @writer {
    :transcript(transcript) => :transcribed(transcript.marks)
    :search(search) => :searched(search.has_result, search.marks > stream_size / min_bytes_per_mark)
  }
}

// Whether it's of a search that found nothing.
pub fn Summary.is_fruitless(self) -> Bool { self is :searched(false, _) }

// How many marks the transcript has, or would have had.
pub spec fn Report.marks(self) -> Size {
  match @writer {
    :transcript(transcript) => transcript.marks
    :search(search) => search.marks
  }
}

pub spec fn Report.has_result(self) -> Bool { @writer is :search(search) and search.has_result }

pub spec fn Report.phrases(self) -> [Phrase] {
  if @writer is :search(search) { search.phrases } else { [] }
}

pub spec fn Report.is_search(self) -> Bool { @writer is :search(_) }

// It's the same kind of report, with the same label, phrases and treatment of descriptions.
pub spec fn Report.has_setup_of(self, other: Report) -> Bool {
  @is_search() == other.is_search()
    and @output.label == other.output.label
    and @phrases() == other.phrases()
    and @is_speech_only == other.is_speech_only
}
