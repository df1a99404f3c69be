// The syntax of a script, which has one step on each line.

pub type Step =
  | begin(transaction: Str)
  | read(transaction: Str, report: Str)
  | write(transaction: Str, report: Str, text: Str)
  | delete(transaction: Str, report: Str)
  | list(transaction: Str)
  | commit(transaction: Str)
  | abandon(transaction: Str)
  | vacuum
  | versions(report: Str)

table Verb | usage: Str {
  begin    | "begin TRANSACTION"
  read     | "read TRANSACTION REPORT"
  write    | "write TRANSACTION REPORT TEXT"
  delete   | "delete TRANSACTION REPORT"
  list     | "list TRANSACTION"
  commit   | "commit TRANSACTION"
  abandon  | "abandon TRANSACTION"
  vacuum   | "vacuum"
  versions | "versions REPORT"
}

pub type SyntaxError = not_utf8 | unknown_step(word: Text) | wrong_operands(usage: Text)

pub SyntaxError is Shown {
  fn text(self) -> LogLine {
    match self {
      :not_utf8 => "the line isn't UTF-8"
      :unknown_step(word) => "there's no step called {word}"
      :wrong_operands(usage) => "expected {usage}"
    }
  }
}

// Returns none for a blank line or a comment.
pub fn parse(line: [u8]) -> Step? {
  text = line.utf8() else fail SyntaxError.not_utf8
  words = text.words().list()
  first = try words.first()
  if first.starts_with("#") { return none }
  verb = Verb.from_name(first) else fail SyntaxError.unknown_step(first)

  match (verb, words[1..]) {
    (:begin, [transaction]) => :begin(transaction)
    (:read, [transaction, report]) => :read(transaction, report)
    (:write, [transaction, report, _, ..]) => :write(transaction, report, after(text, words[..3]))
    (:delete, [transaction, report]) => :delete(transaction, report)
    (:list, [transaction]) => :list(transaction)
    (:commit, [transaction]) => :commit(transaction)
    (:abandon, [transaction]) => :abandon(transaction)
    (:vacuum, []) => :vacuum
    (:versions, [report]) => :versions(report)
    else => fail SyntaxError.wrong_operands(verb.usage)
  }
}

// Returns what follows a line's first words, with the spaces inside it as they were.
fn after(line: Str, first_words: [Str]) -> Str {
  var rest = line.trim()
  for word in first_words { rest = rest.trim_prefix(word).trim_start() }
  rest
}
