# Notes

## Open questions
None.

## Rules that must always hold
1. The power is never below zero or above full, and the controller never turns it up past my cap.
2. The power never changes by more than my step in one tick, in either mode or between them.
3. The integral term stays frozen while the power sits at a limit in the direction that it pushes. My cap is such a limit.
4. When I switch from manual to automatic, the first automatic output equals the last manual one.
5. A rejected file never changes the setpoint or the mode, and the log says why it was rejected.
6. A file that I save is applied at the next tick, and is logged before the output that it causes. A file that I'm still writing isn't applied, within the limits that README.md gives for files that aren't my own or aren't on a local disk.
7. While a schedule runs, altering or deleting steps above its current move changes no later setpoint or output, unless that adds or removes a copy of that move. One that's cooling off doesn't count as running.
8. No edit moves the setpoint by itself, and saving the same steps again changes nothing.
9. A soak never ends before it has had its whole time within its band, and a cone ramp never ends before its cone is reached.
10. Within a firing, the heatwork never falls, whatever I edit, and a new firing never counts the last one's.
11. No change of permissions ends a firing.

## Other rules
These are the ones that neither SPEC.md nor README.md gives.

### The controller
- The kiln starts at 20 °C, in manual mode with the power off, until it has a valid mode file. A first mode of `auto` counts as a switch from manual, so its first output is 0.
- There's no integral term in manual mode. At the switch to automatic, it starts at the least that keeps the output level. If nothing in its range does, it starts at 0 for a load that's too cold, and at the manual power for one that's too hot.
- Neither a cap nor a drop in the setpoint cuts the integral term, and a cap doesn't change where it starts. So a term that's left high can overshoot the next target.

### The schedule and the ware
- A step is under way from when the one before it ends. So a step that's added directly above a move under way is run, since no finished step has changed.
- `soak 1h` and `soak 1h within 5` are the same step. A soak that's shortened to less than it has counted still ends only in a second that counts.
- A cone ramp moves the setpoint in its last second too, even if its cone was reached before it began.
- Soaks, the heatwork and the peak go by temperatures to a thousandth of a degree, and not as the log rounds them.
- A `finished` line comes just before its tick's line. A step that an edit skips has none, and one that's run again has another.
- The first valid schedule doesn't begin a new firing, however late it comes. A new firing's peak starts at the load's temperature then, and only its summary counts time from its start.

### What a file may hold
- One wrong line rejects the whole file. So does being empty, over 10 MB, missing, a symbolic link or anything else but a regular file.
- A file that isn't UTF-8 is rejected at the first line that isn't, even for a byte in a comment. The warning shows that whole line, with � for the byte.
- A step or a mode that isn't recognized is shown an example of every form.
- A hold or a soak has to be whole seconds, and can't be written in a smaller unit.
- Lines may end in LF, CR LF or CR. Words may be in either case, `automatic` means `auto`, and a power or a cap may have two decimals and a `%`.

### What counts as a save
- Of several saves in one tick, only the last counts, even if it's a typo. A file that's being saved again just as a tick reads it waits for the next tick.
- A change that Linux doesn't report, as through a hard link or from another machine, counts as a save too. So does becoming readable or unreadable.
- Where Linux won't say whether a file is open, a reported save counts once anyone closes the file or renames it into place, and half of one stays unfinished through any change of permissions. An unreported one has to be still for a second, counted from when the program finds it, and an earlier touch doesn't hold it up.
- At the start, and if Linux drops file events, both files count as saved. After many thousands of other changes in the folder during a suspend, a save can be a tick late, or be logged twice.
- The second before `waiting` counts from the save, so with slow ticks, a finished save that another program opens just before the tick is logged too. A file can be logged as waiting again once it has been applied or rejected.
- A file only waits if a tick finds that its bytes aren't those that were last applied or rejected. A lease hides the bytes, so a leased file goes by its size, its time and its identity, and even a touch changes it. Each tick asks for the lease back.

### Running and stopping
- Ticks come at most about 1,000 times a second, whatever the speed. Time that's lost to that, or to a suspend, isn't made up.
- `--duration` is rounded up to a whole tick, and ends the program with 0. A wrong option ends it with 2, and a folder that it can't use at the start with 1.
- If the control folder's path stops leading to it, as when it's swapped for another, the program logs its summary and the error, with no `stopped` line, and ends with 1.
- If the log can't be written, the program ends: with 141 for a closed pipe, and otherwise with 1.
