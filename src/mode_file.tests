import ./control_text { Rejection }

test parse {
  "auto\n"                  => :automatic(none)
  "Automatic"               => :automatic(none)
  "manual 0"                => :manual(0)
  "manual 100"              => :manual(100)
  "# auto\nMANUAL 37.25%\n" => :manual(37.25)
}

test "every power reads back as it was written" (power: Power) {
  expect parse("manual {power}") == :manual(power)
}

test "a misspelled or incomplete mode is rejected" {
  expect parse(each("atuo", "manual", "auto 40", "manual 4 0", "40")) fails Rejection {
    problem: :unknown_mode,
    ..,
  }
}

test "a power that's mistyped or out of range is rejected" {
  power = each("100.01", "-1", "4o", "1e1", "4,5", "1.234", "%", ".", "40%%", "9".repeat(30))
  expect parse("manual {power}") fails Rejection { problem: :bad_power, .. }
}

test "a file with two modes is rejected at the second" {
  expect parse("auto\n\nmanual 40") fails Rejection {
    problem: :second_mode,
    line: some(Line { number: 3, .. }),
  }
}
