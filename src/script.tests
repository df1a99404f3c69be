test parse {
  "begin ann"         => Step.begin("ann")
  "begin old 3"       => Step.begin_at("old", :commit(3))
  "read ann okafor"   => Step.read("ann", "okafor")
  "delete ann okafor" => Step.delete("ann", "okafor")
  "list ann"          => Step.list("ann")
  "\t commit   ann "  => Step.commit("ann")
  "abandon ann"       => Step.abandon("ann")
  "vacuum"            => Step.vacuum(1)
  "vacuum keep 3"     => Step.vacuum(3)
  "versions okafor"   => Step.versions("okafor")
  "pin deadline"      => Step.pin("deadline", none)
  "pin start 0"       => Step.pin("start", :commit(0))
  "pin 1st start"     => Step.pin("1st", :pin("start"))
  "unpin start"       => Step.unpin("start")
  "pins"              => Step.pins
  "compare ann start" => Step.compare("ann", :pin("start"))
  "restore ann 2"     => Step.restore("ann", :commit(2), none)
  "restore ann 2 ito" => Step.restore("ann", :commit(2), "ito")
  ""                  => none
  "  # begin ann"     => none
}

test "a report's text is the rest of the line" {
  expect parse(" write\tann  núñez  quick,  plays #9 ")
    == Step.write("ann", "núñez", "quick,  plays #9")
  expect parse("write write write write write") == Step.write("write", "write", "write write")
}

test "whatever separates words also separates a report's name from its text" {
  gap = Char(u8(each(0..128)))
  if "a{gap}b".words().count() == 2 {
    expect parse("write{gap}ann{gap}okafor{gap}quick{gap}") == Step.write("ann", "okafor", "quick")
  }
}

test "a mistake is refused, and the error says what was expected" {
  expect parse("begin") fails SyntaxError.wrong_operands("begin TRANSACTION [POINT]")
  expect parse("commit ann bo") fails SyntaxError.wrong_operands("commit TRANSACTION")
  expect parse("write ann okafor ") fails SyntaxError.wrong_operands(
    "write TRANSACTION REPORT TEXT"
  )
  expect parse("sign okafor") fails SyntaxError.unknown_step("sign")
  expect parse([255]) fails SyntaxError.not_utf8
}

test parse_point {
  "12"                       => Point.commit(12)
  "000000000000000000000007" => Point.commit(7)
  "+1"                       => Point.pin("+1")
  "-1"                       => Point.pin("-1")
  "1,000"                    => Point.pin("1,000")
  "\u{663}"                  => Point.pin("\u{663}")
}

test "digits are never a pin's name, however many there are" {
  digits = each("0", "2027", "9223372036854775808")
  expect parse("pin {digits}") fails SyntaxError.number_as_pin(_)
  expect parse("pin {digits} 0") fails SyntaxError.number_as_pin(_)
  expect parse("pin late 9223372036854775808") fails SyntaxError.huge_number(_)
}

test parse_count {
  "1"                        => 1
  "000000000000000000000010" => 10
  "9223372036854775807"      => Int.max_value()
  "9223372036854775808"      => Int.max_value()
  "18446744073709551617"     => Int.max_value()
}

test "the number of commits to keep is ASCII digits, and at least 1" {
  word = each(
    "0",
    "000000000000000000000000",
    "-1",
    "+1",
    "1,000",
    "1_0",
    "all",
    "\u{663}",
    "99999999999999999999x",
  )
  expect parse("vacuum keep {word}") fails SyntaxError.bad_count(_)
}

test "only the word keep and a number may follow vacuum" {
  rest = each("2", "keep", "keep2", "Keep 2", "2 keep", "keep 2 3", "keep 2 # nightly")
  expect parse("vacuum {rest}") fails SyntaxError.wrong_operands("vacuum [keep N]")
}
