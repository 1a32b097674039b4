# Reviews

## 2027-01-07, after the cap on the power

**No bug found.**

### What was tried, on the built program
- 200 firings with some 4,400 random saves of modes, caps and schedules, and typos among them. They used ticks of 1 to 60 seconds, and gains and steps from the least to the most. Every `applied`, `finished`, `tick` and `summary` line matched a separate model, which was written after reading the code and follows README.md and NOTES.md.
- The ticket's cases 1 to 4, and about 90 odd caps, mode lines and hold times. A schedule of nearly 10 MB, a line of 9 MB, full power for 100 hours, and wrong options.
- Files that were swapped, cut short, memory-mapped, written slowly, or replaced by a link or a folder. A control folder inside another, two kilns on one folder, the log written into the mode file, and dropped file events.
- `nohup`, signals, a log that nobody reads, and a control folder that's removed.
- Not tried: another user's files, and a network disk.

### For the owner to decide
README.md or NOTES.md allows each of these, but they could mislead someone who's trying out a schedule. They use the default options, and "the glaze firing" is README.md's, with `auto`.

1. **A new schedule can inherit the last one's cone.** Add `hold 24h` to the end of the glaze firing, to let it cool. At 24:00:00, with the load at 72 °C, replace the file with `ramp to 600 at 150/h`, `ramp to cone 04 at 150/h` and `jump to 25`. The old schedule hadn't ended, so the heatwork is kept. The cone ramp ends at once, at 600 °C, and the summary says `cone=6`. Should going back to step 1 in a cold kiln start a new firing?
2. **A new schedule can be skipped altogether.** Do the same, but end the new file with `jump to 20`. That's also the old one's current move, so by rule 3 nothing is run. The only sign is `step=none` on the `applied` and `tick` lines. Should that log a warning?
3. **A new firing inherits the integral term.** At 26:00:00 after the glaze firing, save `jump to 95` and `hold 2h`, to dry ware below boiling. The term is still about 90%, and the load reaches 110.0 °C. After five minutes of `manual 0` and then `auto`, the same firing peaks at 96.1 °C. Should a new firing clear the term?
4. **A new cap can be exceeded for some minutes.** Going from `manual 100` to `auto up to 0` takes 21 ticks, since the step and the bumpless switch come first. With `--tick 60`, that's 21 minutes. Is that right for a shared supply?
5. **A typo loses a cap that was saved in the same tick.** Save `auto up to 20` and then `atuo`. Only the typo is logged, and the mode from before both stays in force.
6. **A capped firing can reach its cone by time alone.** With `auto up to 70`, the glaze firing reports cone 6 at 21:25:10, though the load never passed 1158.8 °C, which is 63 °C short. That follows the formula, but is far from the 60/h ramp that it's based on. Should the summary, or README.md, warn of it?

### Also seen
- At `--speed 10000`, 6 of 20,000 attempts to open the mode file for writing with `O_NONBLOCK` failed with `EAGAIN`. None did at the default speed, and no ordinary save was seen to fail.

## 2027-01-07, a second look, at what the first left out

**Two bugs found.** Both need an unusual setup, and both use the default options.

They were seen as root, with the program started under `setpriv --bounding-set -lease,-dac_override,-dac_read_search`. Permissions then bind it as they do an ordinary user, and `chown` makes a file another user's.

### Bugs
1. **After `touch -cm` on another user's file, saves that Linux doesn't report are never applied.**
   - *Input:* `control/mode` belongs to another user, says `manual 100`, and has a hard link, `link`. Start `tmp/main control --duration 10m`. Once the file is applied, run `touch -cm control/mode`. Three seconds later, run `echo 'manual 0' > link`.
   - *Right answer:* `manual 0` is applied once it has been still for a second, as it is without the `touch`. NOTES.md says that such a change counts as a save. README.md's limit is only for a `touch -cm` that *follows* a save in the same tick, and only until the file is saved again.
   - *What it did:* It logged one `waiting` line, saying that the file is "open for writing, or keeps being saved", though neither was true. A second save through the link, 20 seconds later, logged nothing. The firing ended with `output=100.00`. In another run, a save to `control/mode` itself freed it. After the same `touch`, `chmod 000` also logs `waiting`, where it should log `rejected`.
2. **A control folder that's unreadable for a moment ends the firing.**
   - *Input:* Run a copy of the example. Then run `chmod -R 644 control`, a common slip, and two seconds later `chmod 755 control`.
   - *Right answer:* Both files are rejected, the firing goes on, and they're applied once they can be read. NOTES.md says that an unreadable file is rejected, and that becoming readable or unreadable counts as a save. It only has the program stop for a folder that's missing, or that its path no longer leads to. The firing does go on when the same is done to the two files, or to the folder above.
   - *What it did:* It logged the summary and `kiln: "control": access is denied`, and ended with 1, so the firing was lost. `chmod 000 control; chmod 755 control` does the same, with no pause at all. So does `chmod 311 control`, which leaves both files readable.

### What else was tried, on the built program
- The ticket's cases 5 and 6, and most cases of the two tickets before it, on cones and on edits. All gave the tickets' figures.
- Saves by `vim`, `ed`, `sed`, `perl` and `cp -p`, and slow ones, both to the program's own files and to another user's. On another user's, half of a save was applied only where README.md or NOTES.md says that it can be.
- About 50 odd lines: ranges such as `hold 10-15m`, Unicode digits and spaces, terminal escapes, Latin-1, UTF-16, and numbers with ten million digits. None took over 0.2 seconds.
- Folder paths with a line break, bytes that aren't UTF-8, or `..` after a link. A log that's closed, non-blocking, or on a terminal that goes away.
- The pace on a real clock, a flood of other files in the folder, and suspending just after a save. Memory and open files stayed level over 9,000 saves.
- Not tried: a network disk, and running out of Linux's file watches.

### For the owner to decide
The rules on edits allow both of these. They use the example, with `auto`.

1. **Undoing a wrong save doesn't get the firing's place back.** At 9:00:00, save only the first step, as an editor's autosave might between a cut and a paste. Put the whole file back a tick later. The firing goes back to step 2, holds the drying hour at 850 °C, cools to 600 °C, and ends at 15:44:20 instead of 10:34:10. Only the `applied` lines show it. Should going back log a warning?
2. **Deleting the finished steps restarts the hold that's under way.** At 10:33:00, a minute before the top hold ends, delete steps 1 to 4. The hold starts again, and the heatwork is 1071.7 instead of 1065.3. Should its time carry over?

### Also seen
- While another program keeps a write lease on a control file (`F_SETLEASE`, as a file server may) and won't give it up, the ticks stop for about 45 seconds, and nothing is logged. The firing then goes on.
