// Helpers that pick out parts of the log that `fire` returns.

// The lines that begin this way.
pub fn logged(log: [Text], start: Str) -> List<Text> { log.filter(line => line.starts_with(start)) }

pub fn tick_at(log: [Text], time: Str) -> Text { logged(log, "tick time={time} ").join("\n") }

// The line for the end of a step, from its time on.
pub fn end_of(log: [Text], step: Int) -> Text {
  start = "finished step={step} "
  logged(log, start).map(line => line.trim_prefix(start)).join("\n")
}

// The time on each `finished` line.
pub fn end_times(log: [Text]) -> Text {
  logged(log, "finished").filter_map(line => line.words().get(2)).join(" ").replace("time=", "")
}

// The output on each tick line.
pub fn outputs(log: [Text]) -> List<Text> {
  logged(log, "tick")
    .filter_map(line => line.cut_text(" output=").1.map(rest => copy rest.cut(' ').0))
}
