# Notes

## Open questions
- **Where does a firing go on from when its schedule is edited?** The spec only says that new values apply at the next tick. Starting over would cool a hot kiln because of a fixed comment, so the firing keeps its place. If a step that it has already finished was changed, it goes back to that step.
- **Does the schedule wait in manual mode?** Here it runs on, so that the two files are independent and a ramp can be followed by hand.

## Rules that must always hold
1. The power is never below zero or above full.
2. The power never changes by more than my step in one tick, in either mode or between them.
3. The integral term stays frozen while the power sits at a limit in the direction that it pushes.
4. When I switch from manual to automatic, the first automatic output equals the last manual one.
5. A rejected file never changes the setpoint or the mode, and the log says why it was rejected.
6. A file that I save is applied at the next tick, and is logged before the output that it causes. A file that I'm still writing isn't applied.
