// What the two control files have in common: lines of words, comments, and ways to be wrong.
must only panic explicitly

const expected_step = "expected a step such as 'ramp to 600 at 150/h', 'ramp to cone 6 at 60/h', "
  + "'jump to 500', 'hold 30m', 'soak 15m' or 'soak 15m within 2'"

pub table Problem | message: Str {
  not_utf8        | "it isn't UTF-8 text"
  empty           | "it has no instructions"
  unknown_mode    | "expected a mode such as 'auto', 'auto up to 60' or 'manual 40'"
  second_mode     | "the mode was already given"
  bad_power       | "the power has to be from 0 to 100, with at most two decimals"
  bad_cap         | "the cap has to be one number from 0 to 100, with at most two decimals"
  manual_cap      | "only 'auto' can have a cap, as in 'auto up to 60'"
  unknown_step    | expected_step
  bad_target      | "the temperature has to be a whole number from 0 to 1400"
  unknown_cone    | "the cone has to be from 022 to 01, or from 1 to 10"
  bad_rate        | "the rate has to be a whole number from 1 to 9999, and end in /h"
  bad_time        | "the time has to be whole seconds, with units as in 90s, 30m or 1h30m"
  bad_band        | "the band has to be a whole number from 1 to 100, as in 'soak 15m within 2'"
  hold_band       | "only a soak takes 'within', as in 'soak 15m within 2'"
}

// Why a file can't be used. `line` is none if the problem is with the whole file.
pub data Rejection { problem: Problem, line: Line? = none }

// A line as a rejection quotes it. That's its instruction, or all of it if it isn't UTF-8.
pub data Line { number: Int, text: Text }

// What a line says, without its comment.
pub data Instruction { line_number: Int, text: Text }

pub fn Instruction.words(self) -> List<Text> { @text.words().map(word => word.lower_ascii()) }

pub fn Instruction.rejection(self, problem: Problem) -> Rejection {
  Rejection { problem, line: Line { number: @line_number, text: @text } }
}

const byte_order_mark = "\u{feff}"

// Leaves out blank lines and comments, and fails if there's nothing else.
pub fn instructions(contents: [u8]) -> List<Instruction> {
  claim if succeeds { result.size > 0 }

  unmarked = contents.strip_prefix(byte_order_mark) else contents
  with_line_feeds = unmarked.replace("\r\n", "\n").replace("\r", "\n")
  var found = List<Instruction>(), number = 0
  for bytes in with_line_feeds.split('\n') {
    number += 1
    line = bytes.utf8()
      else fail Rejection { problem: :not_utf8, line: Line { number, text: bytes.utf8_lossy() } }

    text = line.cut('#').0.trim()
    if not text.is_empty() { found.push(Instruction { line_number: number, text }) }
  }

  if found.is_empty() { fail Rejection { problem: :empty } }
  found
}
