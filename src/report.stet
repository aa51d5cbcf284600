// What's made of the lines that have left the screen.
import ./line { Line, plain_lines }
import ./model/lines { PlainLine }
import ./model/page { Page }
import ./phrase { Phrase }
import ./search { Search }
import ./transcript { Transcript }

pub type Report = transcript(Transcript) | search(Search)

// It's a search if there are any phrases. A label becomes the first column of every row, and the
// buffer's memory is used for the output.
pub fn Report.new(
  take label: Text?,
  take phrases: List<Phrase> = [],
  take buffer: List<u8> = [],
) -> Report {
  claim result.is_search() == not phrases.is_empty() and result.phrases() == phrases
  claim result.label() == label and result.has_had([]) and result.cleared().is_empty()

  if phrases.is_empty() {
    :transcript(Transcript(label, buffer))
  } else {
    :search(Search(phrases, label, buffer))
  }
}

// It has been given these lines, and no others.
pub spec fn Report.has_had(self, lines: [PlainLine]) -> Bool {
  match self {
    :transcript(transcript) => transcript.page() == Page {}.add_all(lines)
    :search(search) => search.history == lines
  }
}

pub fn Report.add(edit self, lines: [Line]) {
  claim match self {
    :transcript(now) =>
      (old self) is :transcript(before) and now.page() == before.page().add_all(plain_lines(lines))
    :search(now) =>
      (old self) is :search(before) and now.history == before.history + plain_lines(lines)
  }

  claim @has_setup_of(old self) and @cleared() == (old self).cleared()

  match edit self {
    :transcript(transcript) => transcript.add(lines)
    :search(search) => search.add(lines)
  }
}

pub fn Report.finish(edit self) {
  if edit self is :transcript(transcript) { transcript.end_paragraph() }
}

// The rows that have been written since the output was last cleared.
pub fn Report.output(self) -> [u8] {
  match self {
    :transcript(transcript) => transcript.output
    :search(search) => search.output
  }
}

pub fn Report.clear_output(edit self) {
  match edit self {
    :transcript(transcript) => transcript.clear_output()
    :search(search) => search.clear_output()
  }
}

pub fn Report.take_output(edit self) -> List<u8> {
  match edit self {
    :transcript(transcript) => transcript.take_output()
    :search(search) => search.take_output()
  }
}

// A search doesn't count its marks.
pub fn Report.marks(self) -> Size {
  if self is :transcript(transcript) { transcript.marks } else { 0 }
}

pub fn Report.has_result(self) -> Bool { self is :search(search) and search.has_result }

pub spec fn Report.label(self) -> Text? {
  match self {
    :transcript(transcript) => transcript.label
    :search(search) => search.label
  }
}

pub spec fn Report.phrases(self) -> [Phrase] {
  if self is :search(search) { search.phrases } else { [] }
}

pub spec fn Report.is_search(self) -> Bool { self is :search(_) }

// It's the same kind of report, with the same label and phrases.
pub spec fn Report.has_setup_of(self, other: Report) -> Bool {
  @is_search() == other.is_search() and @label() == other.label() and @phrases() == other.phrases()
}

// All the output before what it has now.
pub spec fn Report.cleared(self) -> [u8] {
  match self {
    :transcript(transcript) => transcript.cleared
    :search(search) => search.cleared
  }
}
