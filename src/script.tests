test parse {
  "begin ann"         => Step.begin("ann")
  "read ann okafor"   => Step.read("ann", "okafor")
  "delete ann okafor" => Step.delete("ann", "okafor")
  "list ann"          => Step.list("ann")
  "\t commit   ann "  => Step.commit("ann")
  "abandon ann"       => Step.abandon("ann")
  "vacuum"            => Step.vacuum
  "versions okafor"   => Step.versions("okafor")
  ""                  => none
  "  # begin ann"     => none
}

test "a report's text is the rest of the line" {
  expect parse(" write\tann  núñez  quick,  plays #9 ")
    == Step.write("ann", "núñez", "quick,  plays #9")
  expect parse("write write write write write") == Step.write("write", "write", "write write")
}

test "whatever separates words also separates a report's name from its text" {
  gap = Char(u8(each(0..128)))
  if "a{gap}b".words().count() == 2 {
    expect parse("write{gap}ann{gap}okafor{gap}quick{gap}") == Step.write("ann", "okafor", "quick")
  }
}

test "a mistake is refused, and the error says what was expected" {
  expect parse("begin") fails SyntaxError.wrong_operands("begin TRANSACTION")
  expect parse("commit ann bo") fails SyntaxError.wrong_operands("commit TRANSACTION")
  expect parse("write ann okafor ") fails SyntaxError.wrong_operands(
    "write TRANSACTION REPORT TEXT"
  )
  expect parse("sign okafor") fails SyntaxError.unknown_step("sign")
  expect parse([255]) fails SyntaxError.not_utf8
}
