// The mode file has one instruction: `auto`, `auto up to` a cap, or `manual` and a power. Both
// numbers are in percent.
must only panic explicitly

import ./control_text { Instruction }
import ./pid { Mode }
import ./units { Percent, Power }

pub fn parse(contents: [u8]) -> Mode {
  instructions = control_text.instructions(contents)
  mode = parse_mode(instructions[0])
  if instructions.get(1) is some(extra) { fail extra.rejection(:second_mode) }
  mode
}

fn parse_mode(instruction: Instruction) -> Mode {
  match instruction.words() {
    ["auto"] | ["automatic"] => :automatic(none)
    ["auto" | "automatic", "up", "to", cap] => {
      :automatic(some(parse_power(cap) else fail instruction.rejection(:bad_cap)))
    }
    ["auto" | "automatic", "up", "to", ..] => fail instruction.rejection(:bad_cap)
    ["manual", power] => :manual(parse_power(power) else fail instruction.rejection(:bad_power))
    ["manual", _, "up", "to", ..] => fail instruction.rejection(:manual_cap)
    else => fail instruction.rejection(:unknown_mode)
  }
}

fn parse_power(word: Str) -> Power? {
  number = word.trim_suffix("%")

  // `read` also takes signs and exponents, and would make 10% of the typo 1e1.
  if not number.bytes.all(byte => byte.is_digit() or byte == '.') { return none }
  Power.of(try Percent.read(number))
}
