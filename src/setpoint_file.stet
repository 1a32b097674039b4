// The setpoint file has one step of the firing schedule on each line.
must only panic explicitly

import time
import ./cones { Cone }
import ./control_text { Instruction }
import ./schedule { Band, Degrees, DegreesPerHour, Step }

const usual_band = 5

pub fn parse(contents: [u8]) -> List<Step> {
  control_text.instructions(contents).map(instruction => parse_step(instruction))
}

fn parse_step(instruction: Instruction) -> Step {
  words = instruction.words()
  match words {
    ["ramp", "to", "cone", "at", _] => fail instruction.rejection(:unknown_cone)
    ["ramp", "to", target, "at", rate] => :ramp(
      parse_degrees(target) else fail instruction.rejection(:bad_target),
      parse_rate(rate) else fail instruction.rejection(:bad_rate),
    )
    ["ramp", "to", "cone", cone, "at", rate] => :cone_ramp(
      Cone.from_label(cone) else fail instruction.rejection(:unknown_cone),
      parse_rate(rate) else fail instruction.rejection(:bad_rate),
    )
    ["jump", "to", target] =>
      :jump(parse_degrees(target) else fail instruction.rejection(:bad_target))
    ["hold", ..] if words.has("within") => fail instruction.rejection(:hold_band)
    ["hold", ..] =>
      :hold(parse_seconds(words[1..].join(" ")) else fail instruction.rejection(:bad_time))
    ["soak", ..] => parse_soak(instruction, words[1..])
    else => fail instruction.rejection(:unknown_step)
  }
}

fn parse_soak(instruction: Instruction, words: [Text]) -> Step {
  time_end = words.find("within") else words.size
  seconds = parse_seconds(words[..time_end].join(" ")) else fail instruction.rejection(:bad_time)
  match words[time_end..] {
    [] => :soak(seconds, usual_band)
    [_, band] => :soak(seconds, parse_band(band) else fail instruction.rejection(:bad_band))
    else => fail instruction.rejection(:bad_band)
  }
}

fn parse_band(word: Str) -> Band? { Band.of(try word.parse_digits(10)) }

fn parse_degrees(word: Str) -> Degrees? { Degrees.of(try word.parse_digits(10)) }

fn parse_rate(word: Str) -> DegreesPerHour? {
  digits = try word.strip_suffix("/h")
  DegreesPerHour.of(try digits.parse_digits(10))
}

const in_numbers = ascii_set("0123456789.+- ")

// A part of a second is refused, since "30ms" is surely a slip for "30m". The units are checked as
// well as the length, which is rounded down to a microsecond.
fn parse_seconds(text: Str) -> Size? {
  length = try time.parse_duration(text)
  for unit in text.split_in(in_numbers) {
    if not unit.is_empty() and (try time.parse_duration("1{unit}")) < 1s { return none }
  }

  if Duration.from_seconds(length.seconds()) != length { return none }
  Size.of(length.seconds())
}
