# Reviews

## 2027-01-07, after the cap on the power

**No bug found.**

### What was tried, on the built program
- 200 firings with some 4,400 random saves of modes, caps and schedules, and typos among them. They used ticks of 1 to 60 seconds, and gains and steps from the least to the most. Every `applied`, `finished`, `tick` and `summary` line matched a separate model, which was written after reading the code and follows README.md and NOTES.md.
- The ticket's cases 1 to 4, and about 90 odd caps, mode lines and hold times. A schedule of nearly 10 MB, a line of 9 MB, full power for 100 hours, and wrong options.
- Files that were swapped, cut short, memory-mapped, written slowly, or replaced by a link or a folder. A control folder inside another, two kilns on one folder, the log written into the mode file, and dropped file events.
- `nohup`, signals, a log that nobody reads, and a control folder that's removed.
- Not tried: another user's files, and a network disk.

### For the owner to decide
README.md or NOTES.md allows each of these, but they could mislead someone who's trying out a schedule. They use the default options, and "the glaze firing" is README.md's, with `auto`.

1. **A new schedule can inherit the last one's cone.** Add `hold 24h` to the end of the glaze firing, to let it cool. At 24:00:00, with the load at 72 °C, replace the file with `ramp to 600 at 150/h`, `ramp to cone 04 at 150/h` and `jump to 25`. The old schedule hadn't ended, so the heatwork is kept. The cone ramp ends at once, at 600 °C, and the summary says `cone=6`. Should going back to step 1 in a cold kiln start a new firing?
2. **A new schedule can be skipped altogether.** Do the same, but end the new file with `jump to 20`. That's also the old one's current move, so by rule 3 nothing is run. The only sign is `step=none` on the `applied` and `tick` lines. Should that log a warning?
3. **A new firing inherits the integral term.** At 26:00:00 after the glaze firing, save `jump to 95` and `hold 2h`, to dry ware below boiling. The term is still about 90%, and the load reaches 110.0 °C. After five minutes of `manual 0` and then `auto`, the same firing peaks at 96.1 °C. Should a new firing clear the term?
4. **A new cap can be exceeded for some minutes.** Going from `manual 100` to `auto up to 0` takes 21 ticks, since the step and the bumpless switch come first. With `--tick 60`, that's 21 minutes. Is that right for a shared supply?
5. **A typo loses a cap that was saved in the same tick.** Save `auto up to 20` and then `atuo`. Only the typo is logged, and the mode from before both stays in force.
6. **A capped firing can reach its cone by time alone.** With `auto up to 70`, the glaze firing reports cone 6 at 21:25:10, though the load never passed 1158.8 °C, which is 63 °C short. That follows the formula, but is far from the 60/h ramp that it's based on. Should the summary, or README.md, warn of it?

### Also seen
- At `--speed 10000`, 6 of 20,000 attempts to open the mode file for writing with `O_NONBLOCK` failed with `EAGAIN`. None did at the default speed, and no ordinary save was seen to fail.
