// The syntax of a script, which has one step on each line.
import ./store { Point, SparedCount }

pub type Step =
  | begin(transaction: Str)
  | begin_at(transaction: Str, point: Point)
  | read(transaction: Str, report: Str)
  | write(transaction: Str, report: Str, text: Str)
  | delete(transaction: Str, report: Str)
  | list(transaction: Str)
  | commit(transaction: Str)
  | abandon(transaction: Str)
  | vacuum(keep: SparedCount)
  | versions(report: Str)
  | pin(name: Str, point: Point?)
  | unpin(name: Str)
  | pins
  | compare(transaction: Str, point: Point)
  | restore(transaction: Str, point: Point, only: Str?)

table Verb | usage: Str {
  begin    | "begin TRANSACTION [POINT]"
  read     | "read TRANSACTION REPORT"
  write    | "write TRANSACTION REPORT TEXT"
  delete   | "delete TRANSACTION REPORT"
  list     | "list TRANSACTION"
  commit   | "commit TRANSACTION"
  abandon  | "abandon TRANSACTION"
  vacuum   | "vacuum [keep N]"
  versions | "versions REPORT"
  pin      | "pin NAME [POINT]"
  unpin    | "unpin NAME"
  pins     | "pins"
  compare  | "compare TRANSACTION POINT"
  restore  | "restore TRANSACTION POINT [REPORT]"
}

pub type SyntaxError =
  | not_utf8
  | unknown_step(word: Text)
  | wrong_operands(usage: Text)
  | number_as_pin(digits: Text)
  | huge_number(digits: Text)
  | bad_count(word: Text)
  | no_line_end(verb: Text)

pub SyntaxError is Shown {
  fn text(self) -> LogLine {
    match self {
      :not_utf8 => "the line isn't UTF-8"
      :unknown_step(word) => "there's no step called {word}"
      :wrong_operands(usage) => "expected {usage}"
      :number_as_pin(digits) => "a pin can't be called {digits}, since that's a commit's number"
      :huge_number(digits) => "commit {digits} is past the last commit"
      :bad_count(word) => "expected a number of commits to keep, 1 or more, but found {word}"
      :no_line_end(verb) => "this {verb} has no line end, so it may be cut short"
    }
  }
}

// Returns none for a blank line or a comment.
pub fn parse(line: [u8]) -> Step? {
  text = line.utf8() else fail SyntaxError.not_utf8
  words = text.words().list()
  first = try words.first()
  if first.starts_with("#") { return none }
  verb = Verb.from_name(first) else fail SyntaxError.unknown_step(first)

  match (verb, words[1..]) {
    (:begin, [transaction]) => :begin(transaction)
    (:begin, [transaction, point]) => :begin_at(transaction, parse_point(point))
    (:read, [transaction, report]) => :read(transaction, report)
    (:write, [transaction, report, _, ..]) => :write(transaction, report, after(text, words[..3]))
    (:delete, [transaction, report]) => :delete(transaction, report)
    (:list, [transaction]) => :list(transaction)
    (:commit, [transaction]) => :commit(transaction)
    (:abandon, [transaction]) => :abandon(transaction)
    (:vacuum, []) => :vacuum(1)
    (:vacuum, ["keep", count]) => :vacuum(parse_count(count))
    (:versions, [report]) => :versions(report)
    (:pin, [name]) => :pin(new_pin_name(name), none)
    (:pin, [name, point]) => :pin(new_pin_name(name), parse_point(point))
    (:unpin, [name]) => :unpin(name)
    (:pins, []) => :pins
    (:compare, [transaction, point]) => :compare(transaction, parse_point(point))
    (:restore, [transaction, point]) => :restore(transaction, parse_point(point), none)
    (:restore, [transaction, point, report]) => :restore(transaction, parse_point(point), report)
    else => fail SyntaxError.wrong_operands(verb.usage)
  }
}

// A last line with no line end may be only the start of what was meant, so it can't be a step that
// can't be undone. The cut may be inside a character.
pub fn check_unended(line: [u8]) {
  first = line.words().first()?.utf8() else return
  if Verb.from_name(first) is some(:vacuum | :unpin) { fail SyntaxError.no_line_end(first) }
}

fn is_number(word: Str) -> Bool { word.bytes.all(byte => byte.is_digit()) }

fn parse_point(word: Str) -> Point {
  if not is_number(word) { return :pin(word) }
  :commit(word.parse_digits(10) else fail SyntaxError.huge_number(word))
}

fn parse_count(word: Str) -> SparedCount {
  if not is_number(word) { fail SyntaxError.bad_count(word) }

  // A number that's too large for an Int spares every commit, just as the largest Int does.
  count = word.parse_digits(10) else Int.max_value()
  SparedCount.of(count) else fail SyntaxError.bad_count(word)
}

fn new_pin_name(word: Str) -> Str {
  if is_number(word) { fail SyntaxError.number_as_pin(word) }
  word
}

// Returns what follows a line's first words, with the spaces inside it as they were.
fn after(line: Str, first_words: [Str]) -> Str {
  var rest = line.trim()
  for word in first_words { rest = rest.trim_prefix(word).trim_start() }
  rest
}
