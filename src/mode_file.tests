import ./control_text { Line, Rejection }

test parse {
  "auto\n"                  => :automatic(none)
  "Automatic"               => :automatic(none)
  "auto up to 0"            => :automatic(0)
  "auto up to 100"          => :automatic(100)
  "Automatic Up To 12.5%"   => :automatic(12.5)
  "manual 0"                => :manual(0)
  "manual 100"              => :manual(100)
  "# auto\nMANUAL 37.25%\n" => :manual(37.25)
}

test "every power reads back as it was written" (power: Power) {
  expect parse("manual {power}") == :manual(power)
  expect parse("auto up to {power}") == :automatic(power)
}

test "a misspelled or incomplete mode is rejected" {
  expect parse(each("atuo", "manual", "auto 40", "manual 4 0", "40")) fails Rejection {
    problem: :unknown_mode,
    ..,
  }
}

test "a power that's mistyped or out of range is rejected" {
  power = each("100.01", "-1", "4o", "1e1", "4,5", "1.234", "%", ".", "40%%", "9".repeat(30))
  expect parse("manual {power}") fails Rejection { problem: :bad_power, .. }
  expect parse("auto up to {power}") fails Rejection { problem: :bad_cap, .. }
}

test "a cap that's missing, doubled or out of place is rejected" {
  (text, problem): (Str, control_text.Problem) = each(
    ("auto up to", :bad_cap),
    ("auto up to # 60", :bad_cap),
    ("auto up to 60 70", :bad_cap),
    ("auto up to 60 %", :bad_cap),
    ("auto up 60", :unknown_mode),
    ("up to 60", :unknown_mode),
    ("manual 40 up to 60", :manual_cap),
    ("manual 40 up to", :manual_cap),
  )

  line = Line { number: 2, text: text.cut('#').0.trim() }
  expect parse("\n{text}") fails Rejection(rejection) and rejection == Rejection { problem, line }
}

test "a file with two modes is rejected at the second" {
  expect parse("auto\n\nmanual 40") fails Rejection {
    problem: :second_mode,
    line: some(Line { number: 3, .. }),
  }
}

test "any kind of mode that isn't recognized is shown an example of its kind" (mode: Mode) {
  example = match mode {
    :manual(_) => "manual 40"
    :automatic(none) => "auto"
    :automatic(some(_)) => "auto up to 60"
  }

  expect parse(example[1..]) fails Rejection(rejection)
    and rejection.problem.message.contains("'{example}'")
}
