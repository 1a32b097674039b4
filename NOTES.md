# Notes

## Open questions
None.

## Rules that must always hold
1. The power is never below zero or above full.
2. The power never changes by more than my step in one tick, in either mode or between them.
3. The integral term stays frozen while the power sits at a limit in the direction that it pushes. My cap is such a limit.
4. When I switch from manual to automatic, the first automatic output equals the last manual one.
5. A rejected file never changes the setpoint or the mode, and the log says why it was rejected.
6. A file that I save is applied at the next tick, and is logged before the output that it causes. A file that I'm still writing isn't applied.
7. While a schedule runs, altering or deleting steps above its current move changes no later setpoint or output, unless that adds or removes a copy of that move. One that's cooling off doesn't count as running.
8. No edit moves the setpoint by itself, and saving the same steps again changes nothing.
9. A soak never ends before it has had its whole time within its band, and a cone ramp never ends before its cone is reached.
10. Within a firing, the heatwork never falls, whatever I edit.
11. The controller never turns the power up past my cap.
12. Without a cap, every output is what it was before there were caps.
13. A new firing never counts the last one's heatwork.
14. No change of permissions ends a firing.

## Other rules
- The kiln starts at 20 °C, in manual mode with the power off. It stays off until it has a valid mode file, and a first mode of `auto` counts as a switch from manual, so its first output is 0.
- The controller follows the load's temperature. The derivative term acts on that temperature, and not on the error.
- The integral term stays from 0 to 100%, and is also frozen while the step holds the output back. There's none in manual mode.
- At the switch to automatic, the integral term starts at the least that keeps the output level. If nothing in its range does, it starts at 0 for a load that's too cold, and at the manual power for one that's too hot. So far from the setpoint, the output moves on by a step a tick from the second tick.
- Neither a drop in the setpoint nor a new firing clears the integral term, so a low target after a cooling can be overshot.
- A cap that's below the power doesn't cut it at once, since rules 2 and 4 still hold. The power comes down by a step a tick, and after a switch from manual that starts at the second tick.
- While the power is at the cap or still above it, the integral term is frozen for a load that's too cold. For one that's too hot, it falls as it would with no cap.
- A cap doesn't limit the integral term, or change where it starts at a switch. So a term that's above the cap stays there until the load passes the setpoint, and that target can be overshot.
- The schedule runs on in manual mode.
- A step is under way from when the one before it ends. So a step that's added directly above a move under way is run, since no finished step has changed.
- A schedule with no move yet, only holds and soaks, goes back to the first changed step that's finished.
- A hold is timed by the schedule, and doesn't wait for the load to catch up. If it's edited while it's under way, the time already held counts. If it's deleted, that time is forgotten, unless another hold takes its place in the same save.
- A soak's time carries over an edit in the same way, but only to a soak with the same band. `soak 1h` and `soak 1h within 5` are the same step. A soak that's shortened to less than it has counted still ends only in a second that counts.
- Every step takes at least one second, even a jump or `hold 0m`. A cone ramp moves the setpoint in its last second too, even if its cone was reached before it began.
- The load and the heatwork at a tick stand for all of that tick's seconds, in either mode. Soaks, the heatwork and the peak go by the load and the setpoint as the controller gets them, to a thousandth of a degree, and not as the log rounds them.
- Every step that ends is logged as `finished`, in order, just before that tick's line. A step that an edit skips isn't, and one that's run again is logged again.
- A schedule is cooling off when it has a move, only holds and soaks are left to run, and the setpoint is 50 °C or less. It then counts as ended for every rule on edits and new firings, however hot the load is, and even if it has never been hotter.
- A new firing begins whenever an edit sends a schedule that has ended or is cooling off back to step 1, by README.md's rule 2 or its rule 4. The first valid schedule doesn't begin one, however late it comes, and nor does sending any other running schedule back.
- A new firing's peak starts at the load's temperature then. The `time` of a `finished`, `tick` or `stopped` line still counts from the program's start.
- One wrong line rejects the whole file. So does being empty, over 10 MB, missing, unreadable, a symbolic link or anything else but a regular file.
- A file that isn't UTF-8 is rejected at the first line that isn't, even for a byte in a comment. The warning shows that whole line, with � for the byte.
- A step or a mode that isn't recognized is shown an example of every form.
- A hold or a soak has to be whole seconds, and can't be written in a smaller unit.
- Lines may end in LF, CR LF or CR. Words may be in either case, `automatic` means `auto`, and a power or a cap may have two decimals and a `%`.
- A save counts once no program has the file open for writing. A file that's being saved again just as a tick reads it waits for the next tick.
- Of several saves in one tick, only the last counts, even if it's a typo.
- When a changed file has been held up for one real second, the next tick logs `warn: waiting`, unless it can apply or reject the file. The second counts from the save, so with slow ticks, a finished save that another program opens just before the tick is logged too. It's logged once, until the file is next applied or rejected. A file counts as changed once a tick finds that its bytes aren't those that were last applied or rejected, so touching an open file, or saving the same text to it, logs nothing.
- A file with another program's write lease on it waits like one that's open for writing. Its bytes can't be read, so it counts as changed if its size, its time or its identity has changed, even by a touch. Each tick asks for the lease back.
- Where Linux won't say whether a file is open, a save counts once anyone closes the file or renames it into place. Rule 6 can't be kept in full there, and README.md gives the limits.
- A change that Linux doesn't report, as through a hard link or from another machine, counts as a save too. So does becoming readable or unreadable. If Linux won't say whether that file is open, it first has to be still for a second, counted from when the program finds the change. An earlier touch doesn't hold it up, and half of a reported save stays unfinished through any change of permissions.
- At the start, and if Linux drops file events, both files count as saved. After many thousands of other changes in the folder during a suspend, a save can be a tick late, or be logged twice.
- Ticks come at most about 1,000 times a second, whatever the speed. Time that's lost to that, or to a suspend, isn't made up.
- `--duration` is rounded up to a whole tick, and ends the program with 0. A wrong option ends it with 2, and a control folder that's missing, or unreadable at the start, with 1. So does one that its path no longer leads to, as when it's removed, moved or swapped for another.
- A firing that loses its control folder logs its summary just before the error, and no `stopped` line.
- If the log can't be written, the program ends: with 141 for a closed pipe, and otherwise with 1.
