# Kiln controller

Try out a firing schedule on a simulated 7 kW kiln before you trust it with real ware. A PID loop drives a thermal model of the elements, walls and load. You steer it by editing two small files while it runs, and each save is applied at the next tick.

## Running it

    stet build
    cp -r example /tmp/firing
    tmp/main /tmp/firing --speed 60

Then edit the files in an editor, or from another terminal:

    echo 'manual 40' > /tmp/firing/mode
    echo 'atuo' > /tmp/firing/mode
    echo 'auto' > /tmp/firing/mode

The log goes to standard error, with temperatures in °C and power in percent. The typo is rejected, and the kiln carries on as it was:

    info: applied file=mode mode=manual power=40.00
    info: tick time=0:01:10 mode=manual step=1 setpoint=21.2 load=20.1 walls=20.0 elements=22.7 output=10.65
    warn: rejected file=mode line=1 text="atuo" reason="expected 'auto', or a power as in 'manual 40'"

Ctrl-C stops it. To see the whole of the example's bisque firing in a few seconds:

    tmp/main example --speed 10000 --duration 11h

`--max-step` sets the most that the power may change in one tick (5%), `--tick` the length of a tick (10 seconds), and `--kp`, `--ki` and `--kd` the gains. `--help` gives their units and ranges.

## The files

`mode` has one line, which is `auto`, or `manual` and a power from 0 to 100.

`setpoint` has one step on each line. The setpoint starts at 20 °C, and stays where the last step leaves it. In both files, `#` begins a comment.

| Step | What the setpoint does |
|-|-|
| `ramp to 600 at 150/h` | Moves up or down to 600 °C, at 150 °C an hour |
| `hold 1h30m` | Stays where it is for that long |
| `jump to 500` | Goes to 500 °C at once |

Temperatures are whole numbers from 0 to 1400, and rates from 1 to 9999.

A file that's still open for writing isn't applied until it's closed. If that, or being saved again and again, holds up a change for one real second, the next tick says so, once:

    warn: waiting file=mode reason="it's open for writing, or keeps being saved"

Linux can only tell whether a file is open if it's your own, on a local disk. With any other file, touching it or renaming it into place while it's half written applies that half. So does a pause of a second in a save from another machine. And if `touch -cm` follows a save in the same tick, the file looks unfinished until it's saved again.

## Editing a schedule

No edit moves the setpoint by itself. Call a ramp or a jump a *move*. The current move is the one under way, or else the last one finished. The first of these rules that fits decides where the firing goes on from:

1. If no finished step has changed, the firing keeps its place.
2. If the schedule has ended, and any step numbered before the current move differs, it starts again at step 1. Any other edit to an ended schedule goes by rule 4.
3. If the current move is still in the file, unchanged, the firing stays with that move, whatever its number is now. Nothing that was changed, added or removed above it is run. Below it, the firing keeps its place and the time already held, or goes back to the first finished hold that changed. A move is still in the file if it occurs as many times as before, and the second of three stays the second.
4. Otherwise the firing goes back to the first changed step. That's how you raise a hold's temperature, or replace everything with `jump to 20`.

So changing both an early step and the current move in one save still goes back to the early step. To avoid that, save one change, wait for its `applied` line, and then save the other. That line gives the step's number in the new file.

## What's proved

These hold for any gains, temperatures and files.

**The controller**

- The power stays from 0 to 100%, and never changes by more than the step in one tick.
- In automatic mode, the integral term is frozen while the power is full and the load is too cold, or the power is off and the load is too hot. It's also frozen while the step holds the output back from going the way that the error pushes it. At other times it adds up the error, within 0 to 100%.
- On a switch from manual to automatic, the first automatic output equals the last manual one. The integral term only starts above that power if it takes that much to keep the elements on as they are.
- After that, the output is as near to the sum of the three terms as the limits and the step allow. The terms use the setpoint and the load's temperature at that tick, and the derivative term counts one tick's warming, even at a switch.
- A manual power is reached as fast as the step allows.

**The schedule**

- A ramp moves at exactly its rate, never passes its target, and ends when it gets there. A hold lasts exactly its time, and a jump takes one second, which is the least for any step. The schedule runs for the whole of each tick, in either mode.
- An edit never moves the setpoint by itself, and saving the same steps again changes nothing.
- An edited schedule goes on from the step that the rules above give. If the firing keeps its place and that's still a hold, the time already held counts.
- While a schedule runs, altering or deleting steps above its current move changes no later setpoint, unless that adds or removes a copy of that move. That it changes no later output is only tested.

**The files**

- A file that doesn't parse is rejected and changes nothing. One that parses is accepted. Which texts parse, and what they mean, is only tested.
- Each save that was found for a tick is applied, rejected or reported as waiting, and handed to the log as such, before that tick's output is chosen. Finding the saves, and writing the log's lines, are only tested.
- Linux is asked whether a file is open for writing before it's read and again afterward, and only a read where neither answer was yes is applied. Catching a save that begins and ends between the two questions is only tested.
- No read takes in more than 10 MB of a file.

## What's only tested

- Noticing a file that's saved, moved, linked or removed in time for the next tick, and waiting for one that's half written. These are tested on a fake disk and with real files, but another user's files only on the fake disk, and a network disk not at all.
- Logging `waiting` after a second, once, and only for a file that has changed.
- Stopping when the control folder is gone, or the log can't be written.
- That the log shows each number which the controller worked out under the right name, and each rejection's line and reason.
- The options, the signals, the pace of the ticks, and not catching up after a suspend. The pace is tested on a simulated clock.
- That the default gains follow a bisque schedule to within 8 °C.
- The thermal model. It's plausible for a studio kiln, but isn't fitted to a real one.

## What's checked as it runs

- The model's temperatures stay from 0 to 2000 °C. The program would stop at a tick where one didn't, and the proofs say nothing about that tick.
