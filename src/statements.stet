// Splits a town file into statements. Each is one line, with a keyword, a name and then pairs of
// words, as in `wire Elm from North to South length 90cm`.
import ./units { Measure }

// Why a town can't be run. A problem with the town as a whole has no line.
pub data Problem { line: Int? = none, message: Text }

// A statement can only name things from earlier stages.
pub table Keyword | stage: Int {
  town            | 0
  junction        | 0
  stop            | 0
  charger         | 0
  wire            | 1
  car             | 2
  bus             | 2
}

pub type Statement {
  pub readonly line: Int,
  pub readonly keyword: Keyword,
  pub readonly name: Str,
  unread: Map<Str, Str>,
  odd_word: Str? = none,  // that's left over from the pairs
}

// A line that's known to be a statement. A whole file's statements would take more memory than the
// run does, so each is read again when it's needed.
pub type Line { number: Int, pub readonly keyword: Keyword, code: Str }

// A line with a word left over is refused. The fault may be in an earlier pair, so `check_pairs` is
// asked first, and can fail with a better message.
pub fn split(text: Str, check_pairs: fn(edit Statement) fails Problem) -> List<Line> {
  var lines = List<Line>()
  for index, line in text.trim_prefix("\u{feff}").lines() {
    (code, _) = line.cut('#')
    if code.is_blank() { continue }
    var statement = read_line(index + 1, code)
    if statement.odd_word is some(word) {
      check_pairs(edit statement)
      fail statement.problem("'{word}' has no value")
    }

    lines.push(Line { number: index + 1, keyword: statement.keyword, code })
  }

  lines
}

pub fn Line.statement(self) -> Statement { read_line(@number, @code) }

fn read_line(line: Int, code: Str) -> Statement {
  words = code.words().list()
  keyword = Keyword.from_name(words[0]) else {
    known = Keyword.all.map(each => each.name).join(", ")
    fail Problem { line, message: "'{words[0]}' isn't one of: {known}" }
  }

  name = words.get(1) else fail Problem { line, message: "this {keyword.name} has no name" }
  var statement = Statement { line, keyword, name, unread: Map() }
  if name.chars.any(c => c == ',' or c.is_unsafe_to_print()) {
    fail statement.problem("a name can't have a comma or a control character")
  }

  for pair in words[2..].chunks(2) {
    [key, value] = pair else {
      statement.odd_word = pair[0]
      break
    }

    if statement.unread.has(key) { fail statement.problem("'{key}' is given twice") }
    statement.unread.put(key, value)
  }

  statement
}

pub fn Statement.problem(self, message: Str) -> Problem {
  Problem { line: @line, message: "{@keyword.name} {@name}: {message}" }
}

pub fn Statement.optional_word(edit self, key: Str) -> Str? { @unread.swap_remove(key) }

pub fn Statement.word(edit self, key: Str) -> Str {
  @optional_word(key) else fail @problem("'{key}' is missing")
}

// The value is required unless there's a default.
pub fn Statement.amount(edit self, key: Str, measure: Measure, default: Int? = none) -> Int {
  if default is some(amount) and not @unread.has(key) { return amount }
  text = @word(key)
  measure.parse(text) else fail @problem("'{key}' needs {measure.hint}, not '{text}'")
}

// Refuses any pair that nothing has asked for, so that a misspelled one isn't ignored.
pub fn Statement.finish(self) {
  if @unread.keys().first() is some(key) { fail @problem("'{key}' doesn't belong here") }
}
