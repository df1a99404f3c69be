// These tests run the real main on a simulated machine.
import server/scenarios {
  CommandResult, becomes_true, check_all_or_nothing, check_concurrent, main_host, power_loss,
  read_file, read_file_bytes, run_command, start_command, write_file,
}

fn with_tool(scene: fn()) { scenarios.run(main, autostart: false, scene) }

fn lines(texts: [Text]) -> Text { texts.map(text => "{text}\n").join("") }

fn run_script(script: [Text]) -> CommandResult { run_command("club", input: lines(script)) }

// Runs a script, given as each step and the answer that it should get. The transactions that it
// leaves open are abandoned when it ends.
fn expect_answers(dialogue: [(Text, Text)], left_open: [Text] = []) {
  answers = dialogue.map(pair => pair.1) + left_open.map(name => "{name} abandoned")
  expect run_script(dialogue.map(pair => pair.0)) == CommandResult { stdout: lines(answers) }
}

// The result of a run that gives these answers, and then stops at a mistake.
fn mistake_at(line_number: Int, message: Str, answers: Str = "") -> CommandResult {
  CommandResult { exit_code: 1, stdout: answers, stderr: "scout: line {line_number}: {message}\n" }
}

// Runs a dialogue whose script goes on with the `rest`, and has to stop at the first of them.
fn expect_answers_until(rest: [Text], message: Str, dialogue: [(Text, Text)]) {
  expect run_script(dialogue.map(pair => pair.0) + rest)
    == mistake_at(dialogue.size + 1, message, lines(dialogue.map(pair => pair.1)))
}

// Runs one step, which has to be a mistake.
fn expect_mistake(step: Text, message: Str) { expect run_script([step]) == mistake_at(1, message) }

const revise =
  "begin ann\nwrite ann okafor Slow\ndelete ann silva\nwrite ann ito Brave\ncommit ann\n"

fn grade_okafor(grades: [Int]) -> Text {
  grades.map(grade => "begin ann\nwrite ann okafor Grade {grade}\ncommit ann\n").join("")
}

const five_grades = grade_okafor([1, 2, 3, 4, 5])

fn okafor_chain(commits: [Int]) -> Text {
  "okafor: {commits.map(commit => "written by commit {commit}").join(", ")}\n"
}

// --- Transactions ---

test "each step is answered, and commits are there in the next run" with scenarios {
  with_tool(() => {
    expect_answers([
      ("begin ann", "ann began"),
      ("begin bo", "bo began"),
      ("write ann silva Tall,  and slow", "ann wrote silva"),
      ("write ann okafor Quick", "ann wrote okafor"),
      ("commit ann", "ann committed"),
      ("list bo", "bo sees no reports"),
      ("read bo silva", "bo found no silva"),
      ("delete bo silva", "bo deleted silva"),
      ("commit bo", "bo saved nothing: conflict on silva"),
    ])
    expect_answers([
      ("begin ann", "ann began"),
      ("list ann", "ann sees: okafor silva"),
      ("read ann silva", "ann read silva: Tall,  and slow"),
      ("abandon ann", "ann abandoned"),
    ])
  })
}

test "neither reads nor abandoned work conflict, but two deletions of a missing report do"
    with scenarios {
  with_tool(() => expect_answers([
    ("begin ann", "ann began"),
    ("write ann okafor First choice", "ann wrote okafor"),
    ("write ann silva First choice", "ann wrote silva"),
    ("commit ann", "ann committed"),
    ("begin ann", "ann began"),
    ("begin bo", "bo began"),
    ("begin cy", "cy began"),
    ("begin dee", "dee began"),
    ("read ann silva", "ann read silva: First choice"),
    ("read bo okafor", "bo read okafor: First choice"),
    ("write cy okafor Never saved", "cy wrote okafor"),
    ("abandon cy", "cy abandoned"),
    ("write ann okafor Second choice", "ann wrote okafor"),
    ("delete ann ito", "ann deleted ito"),
    ("write bo silva Second choice", "bo wrote silva"),
    ("delete dee ito", "dee deleted ito"),
    ("commit ann", "ann committed"),
    ("commit dee", "dee saved nothing: conflict on ito"),
    ("begin cy", "cy began"),
    ("commit cy", "cy committed"),
    ("commit bo", "bo committed"),
    ("versions silva", "silva: written by commit 1, written by commit 3"),
  ]))
}

test "what's open at the end of a script is abandoned" with scenarios {
  with_tool(() => {
    write_file("script", "# A comment.\r\n\r\nbegin ann\r\nwrite ann okafor Quick")
    expect run_command("club script")
      == CommandResult { stdout: "ann began\nann wrote okafor\nann abandoned\n" }
    expect run_script(["begin bo", "list bo"]).stdout.contains("bo sees no reports")
  })
}

test "the transactions that a script leaves open are abandoned in order of name" with scenarios {
  with_tool(() => {
    expect run_script(["begin zoe", "begin ann", "begin Bo"]) == CommandResult {
      stdout: "zoe began\nann began\nBo began\nBo abandoned\nann abandoned\nzoe abandoned\n",
    }
  })
}

// --- Pins and earlier commits ---

test "pins are listed by name, and are there in the next run" with scenarios {
  with_tool(() => {
    expect_answers([
      ("pins", "no pins"),
      ("pin start", "pinned start at commit 0"),
      ("begin ann", "ann began"),
      ("write ann okafor Quick", "ann wrote okafor"),
      ("pin okafor", "pinned okafor at commit 0"),
      ("commit ann", "ann committed"),
      ("pin ann", "pinned ann at commit 1"),
      ("pin Board start", "pinned Board at commit 0"),
      ("unpin start", "unpinned start"),
    ])
    expect_answers([("pins", "pins: Board at commit 0, ann at commit 1, okafor at commit 0")])
  })
}

test "a point is a commit's number only if it's all digits, so a pin can be called -1"
    with scenarios {
  with_tool(() => {
    _ = run_command("club", input: grade_okafor([1, 2, 3]))
    expect_answers_until(["restore old Board", "pins"], "transaction old is read-only", [
      ("pin -1 003", "pinned -1 at commit 3"),
      ("pin Board -1", "pinned Board at commit 3"),
      ("begin old -1", "old began at commit 3"),
      ("compare old Board", "old matches commit 3"),
    ])
  })
}

test "a pin keeps its commit through vacuums and later runs, until it's dropped" with scenarios {
  with_tool(() => {
    expect_answers([
      ("pin start", "pinned start at commit 0"),
      ("begin ann", "ann began"),
      ("write ann okafor Quick feet", "ann wrote okafor"),
      ("write ann silva Good in the air", "ann wrote silva"),
      ("commit ann", "ann committed"),
      ("begin ann", "ann began"),
      ("write ann okafor Left side improved", "ann wrote okafor"),
      ("pin deadline", "pinned deadline at commit 1"),
      ("write ann trial One match only", "ann wrote trial"),
      ("commit ann", "ann committed"),
      ("begin ann", "ann began"),
      ("write ann okafor Sign him", "ann wrote okafor"),
      ("write ann ito Reads the game", "ann wrote ito"),
      ("delete ann silva", "ann deleted silva"),
      ("delete ann trial", "ann deleted trial"),
      ("commit ann", "ann committed"),
      ("vacuum", "vacuum removed 3 versions"),
      ("versions okafor", "okafor: written by commit 1, written by commit 3"),
      ("versions silva", "silva: written by commit 1, deleted by commit 3"),
      ("versions trial", "trial has no versions"),
      ("pins", "pins: deadline at commit 1, start at commit 0"),
    ])

    expect_answers([
      ("vacuum", "vacuum removed 0 versions"),
      ("begin now", "now began"),
      (
        "compare now deadline",
        "now differs from commit 1: ito added, okafor changed, silva deleted",
      ),
      ("abandon now", "now abandoned"),
      ("pin board 1", "pinned board at commit 1"),
      ("unpin deadline", "unpinned deadline"),
      ("begin old board", "old began at commit 1"),
      ("unpin board", "unpinned board"),
      ("vacuum", "vacuum removed 0 versions"),
      ("list old", "old sees: okafor silva"),
      ("read old okafor", "old read okafor: Quick feet"),
      ("read old ito", "old found no ito"),
      ("commit old", "old committed"),
      ("vacuum", "vacuum removed 3 versions"),
      ("versions silva", "silva has no versions"),
    ])

    expect_answers_until(
      ["begin c 1", "list c"],
      "commit 1 is out of reach, but all from commit 3 on are in reach",
      [
        ("pins", "pins: start at commit 0"),
        ("begin a 0", "a began at commit 0"),
        ("list a", "a sees no reports"),
        ("begin b 3", "b began at commit 3"),
        ("list b", "b sees: ito okafor"),
      ],
    )
  })
}

test "the past can be read after an idle vacuum, but not changed" with scenarios {
  with_tool(() => {
    expect_answers_until(
      ["write old okafor Changing the past", "commit old"],
      "transaction old is read-only",
      [
        ("begin ann", "ann began"),
        ("write ann okafor Quick feet", "ann wrote okafor"),
        ("commit ann", "ann committed"),
        ("begin ann", "ann began"),
        ("write ann silva Good in the air", "ann wrote silva"),
        ("commit ann", "ann committed"),
        ("vacuum", "vacuum removed 0 versions"),
        ("begin old 1", "old began at commit 1"),
        ("list old", "old sees: okafor"),
      ],
    )
  })
}

test "a mistake about a pin or a point stops the script with 1, and changes nothing"
    with scenarios {
  with_tool(() => {
    _ = run_script(["begin bo", "write bo okafor Quick", "commit bo", "pin first"])
    _ = run_command("club", input: "{revise}{revise}vacuum\n{revise}")
    log = read_file_bytes("club/reports.log")

    expect_mistake("pin first", "there's already a pin called first")
    expect_mistake("pin 12", "a pin can't be called 12, since that's a commit's number")
    expect_mistake("unpin last", "there's no pin called last")
    expect_mistake("unpin 1", "there's no pin called 1")
    expect_mistake("pin new last", "there's no pin called last")
    expect_mistake("pin new 5", "commit 5 is past the last commit, which is 4")
    expect_mistake("pin new {"9".repeat(20)}", "commit {"9".repeat(20)} is past the last commit")
    expect_mistake("pin new 2", "commit 2 is out of reach, but all from commit 3 on are in reach")
    expect_mistake("begin old 0", "commit 0 is out of reach, but all from commit 3 on are in reach")
    expect read_file_bytes("club/reports.log") == log

    expect_answers([("pin a 1", "pinned a at commit 1"), ("pin b 3", "pinned b at commit 3")])
  })
}

// --- Comparing and restoring ---

test "compare lists the differences by name, with the transaction's own changes" with scenarios {
  with_tool(() => {
    _ = run_script(["begin bo", "write bo silva Tall", "write bo okafor Quick", "commit bo"])
    _ = run_command("club", input: revise)
    expect_answers([
      ("begin cy", "cy began"),
      ("compare cy 2", "cy matches commit 2"),
      ("compare cy 1", "cy differs from commit 1: ito added, okafor changed, silva deleted"),
      ("write cy okafor Quick", "cy wrote okafor"),
      ("write cy adams Young", "cy wrote adams"),
      ("delete cy ito", "cy deleted ito"),
      ("delete cy nobody", "cy deleted nobody"),
      ("compare cy 1", "cy differs from commit 1: adams added, silva deleted"),
      ("abandon cy", "cy abandoned"),
    ])

    expect run_script(["begin old 1", "compare old 1", "compare old 2"]) == mistake_at(
      3,
      "commit 2 is later than old's snapshot, which is commit 1",
      "old began at commit 1\nold matches commit 1\n",
    )
  })
}

test "a report that was overwritten by mistake is read and restored" with scenarios {
  with_tool(() => {
    expect_answers(
      [
        ("begin ann", "ann began"),
        ("write ann okafor Quick feet", "ann wrote okafor"),
        ("write ann silva Good in the air", "ann wrote silva"),
        ("commit ann", "ann committed"),
        ("begin bo", "bo began"),
        ("write bo okafor Pasted by mistake", "bo wrote okafor"),
        ("write bo silva Good in the air, slow to turn", "bo wrote silva"),
        ("commit bo", "bo committed"),
        ("begin old 1", "old began at commit 1"),
        ("read old okafor", "old read okafor: Quick feet"),
        ("commit old", "old committed"),
        ("begin bo", "bo began"),
        ("restore bo 1 okafor", "bo restored 1 report from commit 1"),
        ("restore bo 1 okafor", "bo restored 0 reports from commit 1"),
        ("read bo okafor", "bo read okafor: Quick feet"),
        ("commit bo", "bo committed"),
        (
          "versions okafor",
          "okafor: written by commit 1, written by commit 2, written by commit 3",
        ),
        ("begin cy", "cy began"),
        ("compare cy 1", "cy differs from commit 1: silva changed"),
        ("compare cy 3", "cy matches commit 3"),
        ("compare cy 0", "cy differs from commit 0: okafor added, silva added"),
        ("pins", "no pins"),
      ],
      left_open: ["cy"],
    )
  })
}

test "a restore loses a conflict only over a report that it put back" with scenarios {
  with_tool(() => {
    expect_answers(
      [
        ("begin ann", "ann began"),
        ("write ann ito Reads the game", "ann wrote ito"),
        ("write ann okafor Quick feet", "ann wrote okafor"),
        ("write ann silva Good in the air", "ann wrote silva"),
        ("commit ann", "ann committed"),
        ("begin ann", "ann began"),
        ("write ann silva Wrong player", "ann wrote silva"),
        ("delete ann okafor", "ann deleted okafor"),
        ("write ann adams Wrong club", "ann wrote adams"),
        ("commit ann", "ann committed"),
        ("pin good 1", "pinned good at commit 1"),
        ("begin ann", "ann began"),
        ("begin bo", "bo began"),
        ("restore ann good", "ann restored 3 reports from commit 1"),
        ("write bo silva Slow to turn", "bo wrote silva"),
        ("write bo okafor Seen again", "bo wrote okafor"),
        ("commit bo", "bo committed"),
        ("commit ann", "ann saved nothing: conflict on okafor"),
        ("begin ann", "ann began"),
        ("begin bo", "bo began"),
        ("write ann berg Not yet saved", "ann wrote berg"),
        ("restore ann good", "ann restored 4 reports from commit 1"),
        ("compare ann good", "ann matches commit 1"),
        ("write bo ito Captain material", "bo wrote ito"),
        ("commit bo", "bo committed"),
        ("commit ann", "ann committed"),
        ("begin cy", "cy began"),
        ("list cy", "cy sees: ito okafor silva"),
        ("compare cy good", "cy differs from commit 1: ito changed"),
      ],
      left_open: ["cy"],
    )
  })
}

test "a restore that isn't committed yet outlasts its pin and a vacuum" with scenarios {
  with_tool(() => {
    expect_answers(
      [
        ("begin ann", "ann began"),
        ("write ann okafor Quick feet", "ann wrote okafor"),
        ("commit ann", "ann committed"),
        ("pin ann", "pinned ann at commit 1"),
        ("begin ann", "ann began"),
        ("write ann okafor Pasted by mistake", "ann wrote okafor"),
        ("commit ann", "ann committed"),
        ("begin ann", "ann began"),
        ("restore ann ann", "ann restored 1 report from commit 1"),
        ("unpin ann", "unpinned ann"),
        ("vacuum", "vacuum removed 1 version"),
        ("commit ann", "ann committed"),
        ("versions okafor", "okafor: written by commit 2, written by commit 3"),
        ("begin bo", "bo began"),
        ("read bo okafor", "bo read okafor: Quick feet"),
        ("compare bo 2", "bo differs from commit 2: okafor changed"),
      ],
      left_open: ["bo"],
    )
  })
}

test "a transaction can't restore from a point that's later than its snapshot" with scenarios {
  with_tool(() => {
    expect_answers_until(
      ["restore bo today okafor", "read bo okafor"],
      "commit 1 is later than bo's snapshot, which is commit 0",
      [
        ("begin bo", "bo began"),
        ("begin ann", "ann began"),
        ("write ann okafor Quick feet", "ann wrote okafor"),
        ("commit ann", "ann committed"),
        ("pin today", "pinned today at commit 1"),
      ],
    )
  })
}

// --- Vacuum ---

test "vacuum clears what nobody can see from a report's chain" with scenarios {
  with_tool(() => expect_answers([
    ("begin ann", "ann began"),
    ("write ann okafor Quick", "ann wrote okafor"),
    ("commit ann", "ann committed"),
    ("begin bo", "bo began"),
    ("begin ann", "ann began"),
    ("delete ann okafor", "ann deleted okafor"),
    ("commit ann", "ann committed"),
    ("vacuum", "vacuum removed 0 versions"),
    ("versions okafor", "okafor: written by commit 1, deleted by commit 2"),
    ("read bo okafor", "bo read okafor: Quick"),
    ("commit bo", "bo committed"),
    ("vacuum", "vacuum removed 2 versions"),
    ("versions okafor", "okafor has no versions"),
  ]))
}

test "a spared commit can be restored from in a later run, until a vacuum passes it"
    with scenarios {
  with_tool(() => {
    expect_answers([
      ("begin ann", "ann began"),
      ("write ann okafor Quick feet", "ann wrote okafor"),
      ("write ann silva Good in the air", "ann wrote silva"),
      ("commit ann", "ann committed"),
      ("begin ann", "ann began"),
      ("write ann okafor Left side improved", "ann wrote okafor"),
      ("commit ann", "ann committed"),
      ("begin ann", "ann began"),
      ("write ann okafor Sign him", "ann wrote okafor"),
      ("commit ann", "ann committed"),
      ("begin ann", "ann began"),
      ("write ann okafor Pasted by mistake", "ann wrote okafor"),
      ("commit ann", "ann committed"),
      ("vacuum keep 2", "vacuum removed 2 versions"),
      ("versions okafor", "okafor: written by commit 3, written by commit 4"),
      ("versions silva", "silva: written by commit 1"),
      ("pins", "no pins"),
    ])

    expect_answers_until(
      ["begin old 2"],
      "commit 2 is out of reach, but all from commit 3 on are in reach",
      [
        ("begin bo", "bo began"),
        ("compare bo 3", "bo differs from commit 3: okafor changed"),
        ("restore bo 3", "bo restored 1 report from commit 3"),
        ("read bo okafor", "bo read okafor: Sign him"),
        ("commit bo", "bo committed"),
      ],
    )

    expect_answers_until(
      ["pin late 4"],
      "commit 4 is out of reach, but all from commit 5 on are in reach",
      [
        ("vacuum keep 02", "vacuum removed 1 version"),
        ("begin old 4", "old began at commit 4"),
        ("read old okafor", "old read okafor: Pasted by mistake"),
        ("abandon old", "old abandoned"),
        ("vacuum", "vacuum removed 1 version"),
        ("versions okafor", "okafor: written by commit 5"),
      ],
    )
  })
}

test "a deletion stays for a spared commit only to hide a text" with scenarios {
  with_tool(() => {
    expect_answers([
      ("begin ann", "ann began"),
      ("write ann okafor Quick feet", "ann wrote okafor"),
      ("write ann silva Good in the air", "ann wrote silva"),
      ("write ann trial One match only", "ann wrote trial"),
      ("commit ann", "ann committed"),
      ("begin ann", "ann began"),
      ("delete ann trial", "ann deleted trial"),
      ("commit ann", "ann committed"),
      ("begin ann", "ann began"),
      ("write ann ito Reads the game", "ann wrote ito"),
      ("commit ann", "ann committed"),
      ("begin ann", "ann began"),
      ("write ann okafor Sign him", "ann wrote okafor"),
      ("delete ann silva", "ann deleted silva"),
      ("delete ann nobody", "ann deleted nobody"),
      ("commit ann", "ann committed"),
      ("vacuum keep 2", "vacuum removed 3 versions"),
      ("versions okafor", "okafor: written by commit 1, written by commit 4"),
      ("versions silva", "silva: written by commit 1, deleted by commit 4"),
      ("versions trial", "trial has no versions"),
      ("versions nobody", "nobody has no versions"),
      ("begin old 3", "old began at commit 3"),
      ("list old", "old sees: ito okafor silva"),
      ("read old okafor", "old read okafor: Quick feet"),
      ("abandon old", "old abandoned"),
      ("vacuum keep 1", "vacuum removed 3 versions"),
    ])
  })
}

test "a vacuum that spares commits still respects pins, readers and conflicts" with scenarios {
  with_tool(() => {
    expect_answers(
      [
        ("begin ann", "ann began"),
        ("write ann okafor First look", "ann wrote okafor"),
        ("commit ann", "ann committed"),
        ("pin deadline", "pinned deadline at commit 1"),
        ("begin ann", "ann began"),
        ("write ann okafor Second look", "ann wrote okafor"),
        ("commit ann", "ann committed"),
        ("begin ann", "ann began"),
        ("write ann okafor Third look", "ann wrote okafor"),
        ("commit ann", "ann committed"),
        ("begin bo", "bo began"),
        ("begin ann", "ann began"),
        ("write ann okafor Fourth look", "ann wrote okafor"),
        ("delete ann trial", "ann deleted trial"),
        ("commit ann", "ann committed"),
        ("begin ann", "ann began"),
        ("write ann okafor Fifth look", "ann wrote okafor"),
        ("commit ann", "ann committed"),
        ("begin ann", "ann began"),
        ("write ann okafor Sixth look", "ann wrote okafor"),
        ("commit ann", "ann committed"),
        ("vacuum keep 2", "vacuum removed 2 versions"),
        (
          "versions okafor",
          "okafor: written by commit 1, written by commit 3, written by commit 5, written by commit 6",
        ),
        ("read bo okafor", "bo read okafor: Third look"),
        ("write bo trial One match only", "bo wrote trial"),
        ("commit bo", "bo saved nothing: conflict on trial"),
        ("pin board 5", "pinned board at commit 5"),
        ("pins", "pins: board at commit 5, deadline at commit 1"),
        ("begin old 1", "old began at commit 1"),
        ("read old okafor", "old read okafor: First look"),
      ],
      left_open: ["old"],
    )
  })
}

test "nothing goes out of reach if a vacuum removes nothing, or spares every commit"
    with scenarios {
  with_tool(() => {
    expect_answers(
      [
        ("vacuum keep 3", "vacuum removed 0 versions"),
        ("begin ann", "ann began"),
        ("write ann okafor Quick feet", "ann wrote okafor"),
        ("commit ann", "ann committed"),
        ("begin ann", "ann began"),
        ("write ann silva Good in the air", "ann wrote silva"),
        ("commit ann", "ann committed"),
        ("begin ann", "ann began"),
        ("write ann okafor Sign him", "ann wrote okafor"),
        ("commit ann", "ann committed"),
        ("vacuum keep 2", "vacuum removed 0 versions"),
        ("begin old 1", "old began at commit 1"),
        ("list old", "old sees: okafor"),
        ("abandon old", "old abandoned"),
        ("begin ann", "ann began"),
        ("delete ann nobody", "ann deleted nobody"),
        ("commit ann", "ann committed"),
        ("vacuum keep 99999999999999999999999", "vacuum removed 1 version"),
        ("begin cy", "cy began"),
        ("compare cy 0", "cy differs from commit 0: okafor added, silva added"),
        ("compare cy 1", "cy differs from commit 1: okafor changed, silva added"),
      ],
      left_open: ["cy"],
    )
  })
}

test "a mistake after vacuum stops the script with 1, and changes nothing" with scenarios {
  with_tool(() => {
    expect_answers_until(
      ["vacuum keep 0", "versions okafor"],
      "expected a number of commits to keep, 1 or more, but found 0",
      [
        ("begin ann", "ann began"),
        ("write ann okafor Quick feet", "ann wrote okafor"),
        ("commit ann", "ann committed"),
        ("begin ann", "ann began"),
        ("write ann okafor Sign him", "ann wrote okafor"),
        ("commit ann", "ann committed"),
      ],
    )

    expect_answers_until(["vacuum 2"], "expected \"vacuum [keep N]\"", [
      ("versions okafor", "okafor: written by commit 1, written by commit 2"),
    ])
  })
}

// --- Reading a script ---

test "a script may have a byte-order mark, CR LF and tabs, and its names are taken as they are"
    with scenarios {
  with_tool(() => {
    script: List<Text> = [
      "\u{feff}begin ann",
      "",
      "  # From the away match",
      " write\tann  núñez  Quick,  plays #9 \t",
      "write ann nunez Another player",
      "write ann Silva Tall",
      "read ann núñez",
      "read ann silva",
      "list ann",
      "commit ann",
    ]

    write_file("visit", script.map(line => "{line}\r\n").join(""))
    expect run_command("club visit") == CommandResult {
      stdout: lines([
        "ann began",
        "ann wrote núñez",
        "ann wrote nunez",
        "ann wrote Silva",
        "ann read núñez: Quick,  plays #9",
        "ann found no silva",
        "ann sees: Silva nunez núñez",
        "ann committed",
      ]),
    }
  })
}

test "a mistake stops the script with 1, and earlier commits stay" with scenarios {
  with_tool(() => {
    expect run_script(["begin ann", "write ann okafor Quick", "commit ann", "list ann", "begin bo"])
      == mistake_at(4, "transaction ann isn't open", "ann began\nann wrote okafor\nann committed\n")

    expect run_script(["", "read ann"]) == mistake_at(2, "expected \"read TRANSACTION REPORT\"")

    expect run_script(["begin bo", "list bo"]).stdout.contains("bo sees: okafor")
  })
}

test "a mistake's line number counts blank lines and comments" with scenarios {
  with_tool(() => {
    _ = run_command("club", input: "{grade_okafor([1, 2, 3])}pin -1\npin Board\n")
    expect run_script(["pins", "", "# A pin never moves.", "pin board 1", "pin Board 1"])
      == mistake_at(
        5,
        "there's already a pin called Board",
        "pins: -1 at commit 3, Board at commit 3\npinned board at commit 1\n",
      )
  })
}

// --- Scripts that may have been cut short ---

fn no_line_end(verb: Str) -> Text { "this {verb} has no line end, so it may be cut short" }

test "a vacuum with no line end is a mistake, and removes nothing" with scenarios {
  with_tool(() => {
    answers = "ann began\nann wrote okafor\nann committed\n".repeat(5)
    expect run_command("club", input: "{five_grades}vacuum")
      == mistake_at(16, no_line_end("vacuum"), answers)
    expect run_script(["versions okafor"]).stdout == okafor_chain([1, 2, 3, 4, 5])
  })
}

test "a vacuum that spares commits, at the end of a file with no line end, is a mistake"
    with scenarios {
  with_tool(() => {
    _ = run_command("club", input: five_grades)
    write_file("nightly", "versions okafor\nvacuum keep 3")
    expect run_command("club nightly")
      == mistake_at(2, no_line_end("vacuum"), okafor_chain([1, 2, 3, 4, 5]))
  })
}

const pin_two_days = "pin day1 1\npin day12 2\nvacuum keep 2\n"

test "an unpinning with no line end is a mistake, and drops no pin" with scenarios {
  with_tool(() => {
    _ = run_command("club", input: five_grades)
    answers = "pinned day1 at commit 1\npinned day12 at commit 2\nvacuum removed 1 version\n"
    expect run_command("club", input: "{pin_two_days}unpin day1")
      == mistake_at(4, no_line_end("unpin"), answers)
    expect_answers([("pins", "pins: day1 at commit 1, day12 at commit 2")])
  })
}

test "a commit with no line end is run" with scenarios {
  with_tool(() => {
    _ = run_command("club", input: "{five_grades}{pin_two_days}")
    expect run_command("club", input: "begin bo\nrestore bo day1\nread bo okafor\ncommit bo")
      == CommandResult {
        stdout: lines([
          "bo began",
          "bo restored 1 report from commit 1",
          "bo read okafor: Grade 1",
          "bo committed",
        ]),
      }

    expect run_script(["versions okafor"]).stdout == okafor_chain([1, 2, 4, 5, 6])
  })
}

test "CR LF is a line end, but a CR alone isn't" with scenarios {
  with_tool(() => {
    _ = run_command("club", input: "{five_grades}{pin_two_days}{grade_okafor([6])}")
    expect run_command("club", input: "unpin day12\r\nvacuum keep 3\r\n  vacuum \r")
      == mistake_at(3, no_line_end("vacuum"), "unpinned day12\nvacuum removed 1 version\n")
    expect run_script(["versions okafor"]).stdout == okafor_chain([1, 4, 5, 6])
  })
}

test "a comment with no line end is skipped, even if it says vacuum" with scenarios {
  with_tool(() => {
    _ = run_command("club", input: five_grades)
    expect run_command("club", input: "vacuum\n# vacuum")
      == CommandResult { stdout: "vacuum removed 4 versions\n" }
  })
}

// The answers to the steps that can't be undone.
fn lasting_answers(run: CommandResult) -> List<Text> {
  run.stdout.lines()
    .filter(line => line.starts_with("vacuum") or line.starts_with("unpinned"))
    .map(line => copy line)
}

test "a script that's cut at any byte vacuums and unpins only as the whole one does"
    with scenarios {
  with_tool(() => {
    _ = run_command("club", input: "{five_grades}pin día1 1\npin día12 2\n")
    log = read_file_bytes("club/reports.log") else panic("there's a log")

    ending = each("\n", "\r\n")
    nightly: List<Text> = ["\u{feff}vacuum keep 30", " unpin día12 ", "vacuum keep 02", "vacuum"]
    script = nightly.map(line => "{line}{ending}").join("")
    whole = lasting_answers(run_command("club", input: script))
    expect whole.size == nightly.size

    for size in 0..=script.size {
      cut = script.bytes[..size]
      write_file("club/reports.log", log)
      write_file("cut", cut)
      run = run_command("club cut")
      expect lasting_answers(run) == whole[..cut.count(byte => byte == '\n')]

      last_line = cut.cut_last('\n').1 else cut
      if last_line.contains("vacuum") or last_line.contains("unpin") {
        expect run.exit_code == 1 and run.stderr.contains("line end")
      }
    }
  })
}

// --- Files that can't be used ---

fn store_files() -> List<Text> {
  main_host().edit_disk((edit disk) => disk.files.keys()).filter(path => path.starts_with("club/"))
}

// Gives the store's folder one file, which a run has to refuse, leave as it is, and add nothing to.
fn expect_refused_file(name: Str, contents: Str, message: Str) {
  write_file("club/{name}", contents)
  expect run_script(["pins"]) == CommandResult { exit_code: 2, stderr: "scout: {message}\n" }
  expect read_file("club/{name}") == contents
  expect store_files() == ["club/{name}"]
}

test "a file that can't be used stops the run with 2, and is left alone" with scenarios {
  with_tool(() => {
    expect run_command("club missing")
      == CommandResult { exit_code: 2, stderr: "scout: \"missing\": no such file or folder\n" }
    expect read_file("club/reports.log") is none

    write_file("club/reports.log", "Somebody's notes on the match")
    expect run_script([])
      == CommandResult { exit_code: 2, stderr: "scout: reports.log isn't a store of reports\n" }
    expect read_file("club/reports.log") == "Somebody's notes on the match"
  })
}

test "a missing script stops the run with 2, though there are steps on standard input"
    with scenarios {
  with_tool(() => {
    expect run_command("club nightly", input: "pins\n")
      == CommandResult { exit_code: 2, stderr: "scout: \"nightly\": no such file or folder\n" }
    expect store_files().is_empty()
  })
}

test "a log that isn't a store stops the run with 2, and is left alone" with scenarios {
  with_tool(
    () => expect_refused_file(
      "reports.log",
      "Notes on the away match, kept by hand\n",
      "reports.log isn't a store of reports",
    )
  )
}

test "a damaged log stops the run with 2, and is left alone" with scenarios {
  with_tool(
    () => expect_refused_file(
      "reports.log",
      "scout reports 1\nThe rest of this log was typed over, and has neither a mark nor a commit.\n",
      "reports.log is damaged at byte 16",
    )
  )
}

fn part_of_a_draft(repeats: Size) -> Text {
  "scout reports 1\n{"half of what a vacuum had copied ".repeat(repeats)}"
}

test "part of a draft with no log beside it stops the run with 2, and is left alone"
    with scenarios {
  with_tool(
    () => expect_refused_file(
      "reports.draft",
      part_of_a_draft(4),
      "reports.log is missing, and reports.draft may have some of its reports",
    )
  )
}

test "part of a draft beside a sound log is cleared, and doesn't hinder a vacuum" with scenarios {
  with_tool(() => {
    _ = run_command("club", input: "{five_grades}{pin_two_days}")
    write_file("club/reports.draft", part_of_a_draft(20))
    expect run_script(["versions okafor", "vacuum"])
      == CommandResult { stdout: "{okafor_chain([1, 2, 4, 5])}vacuum removed 1 version\n" }
    expect store_files() == ["club/reports.log"]
  })
}

test "a whole draft that's later than the log stops the run with 2, and is named" with scenarios {
  with_tool(() => {
    _ = run_command("club", input: grade_okafor([1]))
    _ = run_command("lost", input: grade_okafor([1, 2, 3]))
    write_file("club/reports.draft", read_file_bytes("lost/reports.log") else panic("it was made"))
    expect run_script(["pins"]) == CommandResult {
      exit_code: 2,
      stderr: "scout: reports.draft is at commit 3, but reports.log is only at commit 1\n",
    }
  })
}

// --- Kills, failing disks and other runs ---

test "a write that fails ends the run with 2, and its commit isn't acknowledged" with scenarios {
  with_tool(() => {
    main_host().edit_disk((edit disk) => disk.max_file_size = 1000)
    run = run_script(["begin ann", "write ann okafor {"x".repeat(1000)}", "commit ann", "begin bo"])
    expect run.exit_code == 2 and run.stdout == "ann began\nann wrote okafor\n"
    expect run.stderr.contains("too large")
    expect run_script(["begin bo", "list bo"]).stdout.contains("bo sees no reports")
  })
}

test "a commit is acknowledged while the input is still open, and outlives a kill" with scenarios {
  with_tool(() => {
    process = start_command("club")
    process.type_text("begin ann\nwrite ann okafor Quick\ncommit ann\n")
    expect becomes_true(1s, () => process.stdout().ends_with("ann committed\n"))
    expect run_script([])
      == CommandResult { exit_code: 2, stderr: "scout: the store is in use by another run\n" }

    process.signal(:kill)
    _ = process.wait_for_exit(1s)
    expect run_script(["begin bo", "list bo"]).stdout.contains("bo sees: okafor")
  })
}

test "two runs at once act as if one ran after the other" with scenarios {
  with_tool(() => {
    write_file("first", lines(["begin ann", "list ann", "write ann okafor Quick", "commit ann"]))
    write_file("second", lines(["begin bo", "list bo", "write bo silva Tall", "commit bo"]))
    write_file("list", lines(["begin cy", "list cy"]))
    check_concurrent("club first", "club second", reads: ["club list"], busy: ["in use"])
  })
}

const show = "begin cy\nlist cy\nread cy okafor\nread cy silva\nread cy ito\n"

// These try a kill, a power cut and a failing disk at each file operation, and again in recovery.
test "whatever fails, a commit is saved whole or not at all" with scenarios {
  with_tool(() => {
    write_file("show", show)
    _ = run_script(["begin bo", "write bo okafor Quick", "write bo silva Tall", "commit bo"])
    check_all_or_nothing("club", input: revise, reads: ["club show"])
  })
}

test "whatever fails, a pin or an unpinning is done whole or not at all" with scenarios {
  with_tool(() => {
    write_file("show", "{show}pins\n")
    _ = run_command("club", input: "{revise}pin first\n")
    check_all_or_nothing("club", input: each("pin start 0\n", "unpin first\n"), reads: [
      "club show",
    ])
  })
}

test "whatever fails, a vacuum is done whole or not at all" with scenarios {
  with_tool(() => {
    write_file("show", "{show}versions okafor\nversions silva\n")
    _ = run_script(["begin bo", "write bo okafor Quick", "write bo silva Tall", "commit bo"])
    _ = run_command("club", input: revise)
    check_all_or_nothing("club", input: "vacuum\n", reads: ["club show"])
  })
}

test "whatever fails, a vacuum that spares commits changes its versions and reach together"
    with scenarios {
  with_tool(() => {
    _ = run_script(["begin bo", "write bo okafor Quick", "write bo silva Tall", "commit bo"])
    _ = run_command("club", input: revise.repeat(2))
    write_file("spared", "versions okafor\nbegin old 2\nlist old\nread old okafor\n")
    write_file("earlier", "begin old 1\nlist old\nread old okafor\n")
    check_all_or_nothing("club", input: "vacuum keep 2\n", reads: ["club spared", "club earlier"])
  })
}

test "whatever fails, each commit that was printed is there on reopening" with scenarios {
  with_tool(() => {
    var script = "begin bo\nwrite bo uncommitted Never saved\n"
    for round in 1..=3 {
      script.add("begin ann\nwrite ann okafor {round}\ncommit ann\nvacuum\n")
    }

    acknowledged = simulate(() => run_command("club", input: script)).stdout.count("ann committed")

    found = run_command("club", input: show)
    expect found == shown_after(acknowledged) or found == shown_after(acknowledged + 1)
    power_loss()
    expect run_command("club", input: show) == found
  })
}

fn shown_after(round: Int) -> CommandResult {
  reports = if round == 0 {
    "cy sees no reports\ncy found no okafor"
  } else {
    "cy sees: okafor\ncy read okafor: {round}"
  }

  CommandResult {
    stdout: "cy began\n{reports}\ncy found no silva\ncy found no ito\ncy abandoned\n",
  }
}
