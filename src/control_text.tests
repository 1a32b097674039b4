test "comments and blank lines are left out, but still count as lines" {
  expect instructions("# bisque\n\n  one two  # why\nthree") == [
    Instruction { line_number: 3, text: "one two" },
    Instruction { line_number: 4, text: "three" },
  ]
}

test "a file from a Windows editor reads the same" {
  expect instructions("\u{feff}one\r\ntwo\r\n") == instructions("one\ntwo\n")
}

test "a comment ends at a carriage return, and doesn't hide the steps after it" {
  expect instructions("one  # why\rtwo\r")
    == [Instruction { line_number: 1, text: "one" }, Instruction { line_number: 2, text: "two" }]
}

test "words are in lower case, however they're spaced" {
  expect Instruction { line_number: 1, text: "Manual \t 40" }.words() == ["manual", "40"]
}

test "a file with no instructions is rejected" {
  expect instructions(each("", " \n\n", "# auto\n")) fails Rejection { problem: :empty, .. }
}

expect instructions([0xff, 0xfe]) fails Rejection { problem: :not_utf8, .. }

table Ending | text: Str {
  unix       | "\n"
  windows    | "\r\n"
  old_mac    | "\r"
}

test "every line is found, however each of them ends" (lines: List<(Bool, Ending)>) {
  var text = "", expected = List<Instruction>()
  for index, (has_comment, ending) in lines {
    text.add("step {index}{if has_comment { " # why" } else { "" }}{ending.text}")
    expected.push(Instruction { line_number: index + 1, text: "step {index}" })
  }

  expected.push(Instruction { line_number: lines.size + 1, text: "end" })
  expect instructions("{text}end") == expected
}

type HighByte = u8 where it >= 0x80

test "a file that isn't UTF-8 is rejected at the first line that isn't" (
  good_lines: List<Ending>,
  byte: HighByte,
  ending: Ending,
) {
  start = good_lines.map(end => "step # 100 °C{end.text}").join("")
  bad_line = concat([each("", "step ", "# "), [byte], ending.text])
  contents = concat([each("", "\u{feff}"), start, bad_line, bad_line])
  expect instructions(contents) fails Rejection(rejection)
    and rejection.problem == :not_utf8
    and rejection.line?.number == good_lines.size + 1
}
