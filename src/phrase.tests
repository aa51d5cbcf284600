import random { Rng }
import ./notation { codes_of }
import ./plain_search

fn words_of(text: Str) -> Text? {
  phrase = try Phrase.parse(text)
  phrase.codes[phrase.first..].utf8_lossy()
}

test "a phrase's words are its runs of letters and digits" {
  expect words_of("Sunny days!") == "sunny days"
  expect words_of(" --BUS  24, isn't it?") == "bus 24 isn t it"
  expect words_of("@AZ[`az\{/09:~") == "az az 09"
}

test "a phrase has at most 64 characters, all printable ASCII, and a letter or a digit" {
  expect words_of("a".repeat(64)) == "a".repeat(64)
  expect words_of(each("a".repeat(65), "a".repeat(64) + " ")) is none
  expect words_of(each("", " ", "?!", "caf\u{e9}", "a\tb", "a\u{1f}", "a\u{7f}")) is none
}

fn parsed(text: Str) -> Phrase { Phrase.parse(text) else panic("it's a phrase") }

fn spaced(text: Str) -> List<u8> { codes_of(" {text} ") }

// What follows the text would be a match, if it counted.
fn find_from(phrases: [Phrase], text: [u8], from: Size) -> Finding? {
  find(phrases, concat([text, "a ".repeat(block_size / 2)]), from, text.size)
}

fn verdict(phrase: Str, text: Str) -> Str {
  found = find_from([parsed(phrase)], spaced(text), 1) else return "none"
  if found.is_exact { "exact" } else { "possible" }
}

test "case is ignored, and any spaces and punctuation make a gap" {
  text = each("sunny days", "a SUNNY,  -Days.", "(sunny'days)", "# sunny days #")
  expect verdict(each("sunny days", "Sunny... DAYS!"), text) == "exact"
  expect verdict("sunny days", each("sunnydays", "sun ny days", "days sunny", "sunny a days"))
    == "none"
}

test "words are whole" {
  expect verdict("bus 24", each("abus 24", "7bus 24", "bus 24a", "bus 241", "us 24")) == "none"
  expect verdict("bus 24", each("a#bus 24", "#bus 24", "bus 24#1", "bus 24#")) == "possible"
}

test "a mark is read as nothing, a space, or one letter or digit" {
  text = each("sun#y days", "su#nny#days", "sunny # days", "#unny day#", "su####y### ##days")
  expect verdict("sunny days", text) == "possible"
  expect verdict("sunny days", each("su#y days", "sunny#ays", "sun#y dusk")) == "none"
}

test "marks supply at most a quarter of the letters and digits, and never a whole word" {
  expect verdict("bus", "b#s") == "none" and verdict("buss", "b#ss") == "possible"
  expect verdict("a b c d ef", "a b c d e#") == "possible" and verdict("a b cd", "a b ##") == "none"
  expect verdict("sun days", "s#n d#ys") == "none"
    and verdict("suns days", "s#ns d#ys") == "possible"
  expect verdict("plan b", each("plan #", "plan#", "plan ##")) == "none"
  expect verdict("a plan", "# plan") == "none" and verdict("it is a plan", "it ## a plan") == "none"
  expect verdict("a".repeat(64), "#".repeat(16) + "a".repeat(48)) == "possible"
  expect verdict("a".repeat(64), "#".repeat(17) + "a".repeat(47)) == "none"
}

test "a match has at most 128 characters" {
  filler = each("#", ".")
  expect verdict("hazy sky", "##hazy{filler.repeat(121)}sky##") == "possible"
  expect verdict("hazy sky", "hazy{filler.repeat(122)}sky") == "none"
}

test "the earliest match and an exact one can be different matches" {
  phrases = [parsed("sky"), parsed("hazy sky")]
  expect find_from(phrases, spaced("a h#zy sky"), 8) == Finding { start: 3, is_exact: true }
  expect find_from(phrases, spaced("hazy sky a"), 10) is none
}

// There are few letters, so that one stretch can often be read in several ways.
fn any_words(edit rng: Rng) -> Text {
  List.filled_by(rng.between(1, 4), _ => ["a", "A1", "aab", "ba", "abab"][rng.below(5)]).join(" ")
}

fn with_damage(text: Str, edit rng: Rng) -> Text {
  var worn = ""
  for code in text.bytes {
    match rng.below(24) {
      0..=2 => worn.add("#")
      3 | 4 => worn.add("{Char(code)}#")
      5 => worn.add(["", ",", "b", "# "][rng.below(4)])
      else => worn.push_char(Char(code))
    }
  }

  worn
}

// A result only shows which line a match begins in, and a line can only begin after a space. So it
// doesn't matter whether a match takes in the marks just before it, read as nothing.
fn after_last_space(text: [u8], at: Int) -> Int {
  1 + (text[..at].find_last(' ') else panic("it starts with a space"))
}

test "it finds what the plain search does" (seed: u64) {
  var rng = random.new(seed)
  for _ in 0..20 {
    phrases = List.filled_by(rng.between(1, 2), _ => any_words(edit rng))
    text = spaced(with_damage("{any_words(edit rng)} {phrases[0]} {any_words(edit rng)}", edit rng))
    from = after_last_space(text, rng.between(1, text.size))
    matches =
      phrases.flat_map(phrase => plain_search.matches(phrase, text)).filter(m => m.end > from)
    found = find_from(phrases.map(parsed), text, from)
    expect found.map(f => after_last_space(text, f.start))
      == matches.map(m => after_last_space(text, m.start)).min()
    expect (found?.is_exact else false) == matches.any(m => m.is_exact)
  }
}
