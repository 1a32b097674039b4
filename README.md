# Kiln controller

This program lets you try out a firing schedule on a simulated 7 kW kiln before you trust it with real ware. You write the schedule in a small text file. A PID controller then sets the power so that the load, which is the ware inside, follows it. The log shows how hot the load got, which cone it reached, and how much energy that took.

The controller's and the schedule's main rules [are proved](#whats-proved), such as that the power stays from 0 to 100% and changes only by a limited step. Noticing and reading your files, and the model of the kiln, [are only tested](#whats-only-tested).

## A first firing

The program reads two files from a folder that you name. In the folder `example`, the file `mode` says `auto`, and the file `setpoint` has this schedule:

    # A bisque firing to cone 04
    ramp to 100 at 60/h
    hold 1h               # dry the ware out
    ramp to 600 at 100/h
    ramp to 1060 at 150/h
    hold 10m
    jump to 20            # let it cool by itself

On Linux, from the top of this project, these commands build the program and fire that schedule. Twelve hours of kiln time take about five seconds.

    stet build
    tmp/main example --speed 10000 --duration 12h 2>&1 | grep -v 'info: tick'

The second command prints this:

    info: started folder="example" tick=10s max_step=5.00 kp=6.000 ki=0.500 kd=2.000
    info: applied file=setpoint steps=6 step=1
    info: applied file=mode mode=auto
    info: finished step=1 time=1:20:00 setpoint=100.0 load=99.9
    info: finished step=2 time=2:20:00 setpoint=100.0 load=100.0
    info: finished step=3 time=7:20:00 setpoint=600.0 load=599.8
    info: finished step=4 time=10:24:00 setpoint=1060.0 load=1059.6
    info: finished step=5 time=10:34:00 setpoint=1060.0 load=1063.9
    info: finished step=6 time=10:34:10 setpoint=20.0 load=1063.8
    info: summary time=12:00:00 peak=1064.7 kwh=33.65 heatwork=1065.3 cone=04
    info: stopped time=12:00:00

Each step logs a line as it ends, and the summary says that the ware reached cone 04. Temperatures are in °C, and the power is in percent.

The log goes to standard error. Without the `grep`, you also see a line for each *tick*, which is ten seconds of kiln time. Its `output` is the power that the controller chose:

    info: tick time=1:00:00 mode=auto step=1 setpoint=80.0 load=79.9 walls=73.9 elements=96.9 output=16.45 integral=17.81

## Steering a firing

You can edit both files while the program runs, and each save is applied at the next tick. This fires a copy of the example at a minute a second, until you press Ctrl-C:

    cp -r example /tmp/firing
    tmp/main /tmp/firing --speed 60

Edit the files in an editor, or type these one at a time in another terminal:

    echo 'manual 40' > /tmp/firing/mode
    echo 'atuo' > /tmp/firing/mode
    echo 'auto' > /tmp/firing/mode

These lines then appear among the ticks. The typo is rejected, and the kiln carries on as it was.

    info: applied file=mode mode=manual power=40.00
    warn: rejected file=mode line=1 text="atuo" reason="expected a mode such as 'auto', 'auto up to 60' or 'manual 40'"
    info: applied file=mode mode=auto

The option `--max-step` sets the most that the power may change in one tick, which is 5% by default. `--tick` sets the length of a tick, and `--kp`, `--ki` and `--kd` set the controller's gains. `--help` gives their units and ranges.

## Writing a schedule

The *setpoint* is the temperature that the controller aims for. It starts at 20 °C, and stays where the last step leaves it. The file `setpoint` has one step on each line. In both files, `#` begins a comment.

| Step | What the setpoint does |
|-|-|
| `ramp to 600 at 150/h` | Moves up or down to 600 °C, at 150 °C an hour |
| `hold 1h30m` | Stays where it is for that long, whether or not the load has caught up |
| `jump to 500` | Goes to 500 °C at once |
| `ramp to cone 6 at 60/h` | Moves to that cone's temperature and waits there, but stops wherever it is once the cone is reached |
| `soak 15m` | Stays where it is until the load has had that long within 5 °C of it. Leaving that band pauses the count, and `soak 0m` just waits for the load |
| `soak 15m within 2` | The same, with a band of 2 °C either way |

Temperatures are whole numbers from 0 to 1400, rates from 1 to 9999, and bands from 1 to 100.

The schedule runs on in manual mode too. A cone ramp or a soak waits as long as it takes. If the load never gets there, it waits for ever. Too low a cap on the power can cause that, and so can too little manual power.

## Firing to a cone

This is a glaze firing to cone 6:

    ramp to 100 at 100/h
    soak 15m               # dry the glaze
    ramp to 1100 at 150/h
    ramp to cone 6 at 60/h
    jump to 20             # let it cool by itself

With `auto` and `--duration 12h`, its last two steps and its summary are logged like this:

    info: finished step=4 time=9:45:10 setpoint=1222.0 load=1222.0
    info: finished step=5 time=9:45:10 setpoint=20.0 load=1222.0
    info: summary time=12:00:00 peak=1222.3 kwh=44.56 heatwork=1227.1 cone=6

The summary has the firing's length, its hottest load, and the energy that the elements drew. Once a cone is reached, the summary and the tick lines end with the heatwork and the hottest cone reached.

The *heatwork* is the temperature at which a steady 60/h ramp would have done as much to the ware. Each tick adds its seconds × 2^(load / 15) to a sum, and the heatwork is 15 × log₂(sum / 1298). It's an estimate, so check a real firing with real cones. Cooling adds a little after a cone ramp ends, which is 5 °C here. A cone is reached once the heatwork is at least its temperature, and `06` and `6` are different cones:

    022=586 021=600 020=626 019=678 018=715 017=738 016=772 015=791
    014=807 013=837 012=861 011=875 010=903 09=920 08=942 07=976
    06=998 05=1031 04=1063 03=1086 02=1102 01=1119
    1=1137 2=1142 3=1152 4=1162 5=1186 6=1222 7=1239 8=1249 9=1260 10=1285

## Choosing a mode

The file `mode` has one line, in one of these forms. A power or a cap is a percentage from 0 to 100.

| Mode | What the power does |
|-|-|
| `manual 40` | Goes to 40% and stays there |
| `auto` | Makes the load follow the setpoint |
| `auto up to 60` | The same, but is never turned up past 60%. If it takes more, the load falls behind, and the schedule runs on as usual |

Use a cap to see whether a schedule still reaches its cone on weak elements or a shared supply. You can add, change or remove one in mid-firing, and that doesn't restart the controller. It lasts until the mode file is next applied, and the log shows it then:

    info: applied file=mode mode=auto cap=60.00

If the power is already above a new cap, it comes down by `--max-step` each tick. After a switch from manual, the first automatic output still equals the last manual one, even if that's above the cap.

## Editing a schedule

No edit moves the setpoint by itself, but an edit can change which step comes next. Call a ramp, a cone ramp or a jump a *move*, and count a soak as a hold. The *current move* is the one under way, or else the last one finished.

A schedule is *cooling off* when it has a move, only holds and soaks are left to run, and the setpoint is 50 °C or less. That goes by the setpoint alone, however hot the load is, and even if the schedule was never hotter. For every rule on edits and new firings, it then counts as ended, and no longer as running. Its holds and soaks still run and are logged.

The first of these rules that fits decides where the firing goes on from:

1. If no finished step has changed, the firing keeps its place.
2. If the schedule has ended or is cooling off, and any step numbered before the current move differs, it starts again at step 1. Any other edit to such a schedule goes by rule 4.
3. If the current move is still in the file, unchanged, the firing stays with that move, whatever its number is now. Nothing that was changed, added or removed above it is run. Below it, the firing keeps its place and the time already held, or goes back to the first finished hold that changed. A move is still in the file if it occurs as many times as before, and the second of three stays the second.
4. Otherwise the firing goes back to the first changed step. That's how you raise a hold's temperature, or replace everything with `jump to 20`.

Time that's already counted carries over only from a hold to a hold, or from a soak to a soak with the same band.

Changing both an early step and the current move in one save still goes back to the early step. To avoid that, save one change, wait for its `applied` line, and then save the other. That line gives the step's number in the new file.

### Starting a new firing

A firing lasts until the program stops, or until an edit sends an ended schedule back to step 1. After such an edit the ware is new, so the heatwork and the summary's figures start afresh. The kiln, the controller and the ticks' clock carry on.

So you can add `hold 24h` to the glaze firing, and save a new schedule while it's cooling off. A schedule that's still running keeps its ware when it's replaced, heatwork and all.

A new firing keeps the controller's integral term, which can still be about 90% after a glaze firing. So a low target in a warm kiln can be overshot, such as 95 °C by 15 °C. To clear the term, save `manual 0`, wait until a tick shows `mode=manual` and `output=0.00`, and then save `auto` again.

## When a save has to wait

A file that's still open for writing isn't applied until it's closed. If that, or being saved again and again, holds up a change for one real second, the next tick says so, once:

    warn: waiting file=mode reason="it's open for writing, or keeps being saved"

A file waits in the same way while another program has a write lease on it, as a file server may. The ticks go on, and so do saves to the other file.

A file that can't be read is rejected, and is applied once it can be, whether the trouble is its own permissions or a folder's. The program only ends over its folder if that's removed or moved, or is missing or unreadable at the start.

Linux can only tell whether a file is open if it's your own, on a local disk. With any other file, touching it or renaming it into place while it's half written applies that half. So does a pause of a second in a save from another machine. And if `touch -cm` follows a save that hasn't been applied yet, or comes less than a tenth of a second before one through a hard link, the file looks unfinished until it's saved again.

## What's proved

These rules hold for any gains, temperatures, modes and schedules. Two jobs are only tested, and all of the rules rely on them:

- One is getting your mode, cap and steps from the files. That means finding each save, reading the right text, and working out whether it's valid and what it means.
- The other is writing the log's lines. Where a rule says that something is logged, it's proved to reach the code that writes them.

**The controller**

- The power stays from 0 to 100%, and never changes in one tick by more than the step that `--max-step` sets.
- The power is never turned up past a cap. If it's above one already, it comes down to it as fast as the step allows, apart from in the first tick after a switch from manual.
- On a switch from manual to automatic, the first automatic output equals the last manual one. The integral term starts no higher than that power, unless more is needed to keep the output level.
- After that, the output is as near to the sum of the proportional, integral and derivative terms as the limits and the step allow. The terms use the setpoint and the load's temperature at that tick, and the derivative term counts one tick's warming of the load, and not the change in the error, even at a switch.
- A cap only takes the place of 100% as the upper limit. Adding, changing or removing one doesn't restart the controller.
- In automatic mode, the integral term adds up the error, within 0 to 100%, except in two cases, when it's frozen:
  - The load is too cold, and the power is full, at or above the cap, or kept too low by the step.
  - The load is too hot, and the power is off, or kept too high by the step.
- A manual power is reached as fast as the step allows.

**The schedule**

- A ramp moves at exactly its rate, never passes its target, and ends when it gets there. A hold lasts exactly its time, and a jump takes one second, which is the least for any step. The schedule runs for the whole of each tick, in either mode.
- A cone ramp moves at exactly its rate to its cone's temperature, and never past it. It ends as soon as the heatwork has reached that temperature, and never before.
- A soak counts just the seconds when the load is within its band. It ends in the one that completes its time, and never before. Soaks and cone ramps go by the load and the heatwork of that tick.
- Each step that ends is logged once, in order, in that tick.
- An edit never moves the setpoint by itself, and saving the same steps again changes nothing.
- An edited schedule goes on from the step that the rules above give. If the firing keeps its place, the time already counted carries over from a hold to a hold, or from a soak to a soak with the same band. Otherwise it's forgotten.
- While a schedule runs and isn't cooling off, altering or deleting steps above its current move changes no later setpoint for the same loads and heatwork, unless that adds or removes a copy of that move. That it changes no later output, and so no later load, is only tested.

**The ware**

- Within a firing, no tick and no edit lowers the heatwork. That it follows its formula is only tested, and so are the cones' temperatures.
- The ware starts afresh, with no heatwork, just when an edit sends a schedule that has ended or is cooling off back to step 1. The last ware's summary is then logged, after that edit's `applied` line.
- Saving a different first step over a schedule that's cooling off always starts from step 1, with no heatwork.

**The files**

- A file that's found to be invalid is rejected and changes nothing. One that's found to be valid is applied.
- Each save that's found for a tick is applied, rejected or left waiting, and is logged as such before that tick's output is chosen.
- A file isn't applied if Linux says that it's open for writing, just before or just after it's read. That doesn't prove that half of a save is never applied: Linux can't always tell, as [When a save has to wait](#when-a-save-has-to-wait) explains, and catching a save that begins and ends during the read is only tested.
- No read takes in more than 10 MB of a file.

## What's only tested

- A file that's saved, moved, linked or removed is noticed in time for the next tick, and one that's half written waits. That's tested on a fake disk and with real files, but not on a network disk. Another user's real files are only tested when root runs the tests.
- `waiting` is logged after a second, once, and only for a file that has changed.
- The ticks go on while a file is leased.
- The program stops when the control folder is gone, or the log can't be written, and goes on whatever happens to the permissions.
- The log shows each number that the controller worked out under the right name, and each rejection's line and reason.
- The summary has the right figures and the right cone, and one is logged when the program stops.
- The options and the signals work, the ticks keep their pace, and they don't catch up after a suspend. The pace is tested on a simulated clock.
- The default gains follow a bisque schedule to within 8 °C.
- The thermal model of the elements, walls and load is plausible for a studio kiln. It isn't fitted to a real one.

## What's checked as it runs

- The model's temperatures stay from 0 to 2000 °C. The program would stop at a tick where one didn't, and the proofs say nothing about that tick.

## Running the checks

`stet prove --thorough` proves the claims, which sit beside the code in `src`. `stet test --thorough --scripts` runs the tests there, and then the scripts in `test`, which try the built program on real files.
