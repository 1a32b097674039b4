// The rules on edits: where a firing goes on from when its schedule is saved again.
part of schedule

// Swaps in an edited schedule, and returns whether that starts a new firing. README.md gives the
// rules for where the firing goes on from.
pub fn Schedule.replace_steps(edit self, take steps: List<Step>) -> Bool {
  claim @steps == old steps
  claim @level == old @level and @setpoint() == (old self).setpoint()

  // It's a new firing just when a schedule that has ended or is cooling off goes back to step 1.
  claim result == ((old self).counts_as_ended() and old @steps_done > 0 and @steps_done == 0)

  // The first of those rules that fits decides.
  claim if (old self).keeps_steps_before(old @steps_done, @steps) {
    @goes_on_from(old self, 0, 0)
  } else if (old self).counts_as_ended()
      and (old self).current_move() is some(move)
      and not (old self).keeps_steps_before(move, @steps) {
    @steps_done == 0 and @seconds_held == 0
  } else if not (old self).counts_as_ended()
      and (old self).current_move() is some(move)
      and copies(@steps, (old @steps)[move]) == copies(old @steps, (old @steps)[move]) {
    any to in 0..@steps.size {
      is_same_copy(old @steps, move, @steps, to) and @goes_on_from(old self, move, to)
    }
  } else {
    @goes_on_from(old self, 0, 0)
  }

  // Altering or deleting steps above the current move leaves the rest of a running firing as it
  // was, unless that adds or removes a copy of the move.
  claim if not (old self).counts_as_ended() and (old self).current_move() is some(move) {
    every to in 0..=move {
      if is_same_copy(old @steps, move, @steps, to) and @steps[to..] == (old @steps)[move..] {
        @has_same_future(old self)
      }
    }
  }

  // Once a schedule has ended or is cooling off, a new one only skips steps if it has all of those
  // that led up to the last move.
  claim if (old self).counts_as_ended()
      and @steps_done > 0
      and (old self).current_move() is some(move) {
    every at in 0..move { @steps.get(at) == (old @steps)[at] }
  }

  // No edit gives a soak any time that wasn't counted within its own band.
  claim if @steps.get(@steps_done) is some(:soak(_, band)) and @seconds_held > 0 {
    (old @steps).get(old @steps_done) is some(:soak(_, counted_in))
      and counted_in == band
      and @seconds_held == old @seconds_held
  }

  // Saving the same schedule again changes nothing.
  claim if old steps == old @steps { self == old self }

  // The move has only one place in the new steps, which is its old one if nothing above it changed.
  proof {
    if @current_move() is some(move) {
      copies_are_in_order(steps, @steps[move])
      prove if shared_start(@steps, steps) >= move { steps[..move] == @steps[..move] }
    }
  }

  match @sequel_to_edit(steps) {
    :same_firing(from, to) => {
      @go_on_from(from, steps, to)
      false
    }
    :new_firing => {
      @seconds_held = 0
      @steps_done = 0
      @steps = steps
      true
    }
  }
}

// What an edit leads to. A new firing starts at step 1. The same one compares the two schedules
// from its old step `from`, which is now step `to`.
type Sequel = new_firing | same_firing(from: Size, to: Size)

// Picks the first of README.md's rules on edits that fits.
fn Schedule.sequel_to_edit(self, edited: [Step]) -> Sequel {
  // Rule 1: no finished step has changed. The first schedule of all always fits this one.
  unchanged = shared_start(@steps, edited)
  if unchanged >= @steps_done { return :same_firing(0, 0) }

  if @counts_as_ended() {
    // There are two ways back to step 1, and either starts a new firing. By rule 2, a step before
    // the current move differs. By rule 4, the first step itself has changed.
    if (@current_move() is some(move) and unchanged < move) or unchanged == 0 { return :new_firing }
  } else if @current_move() is some(move) and find_again(@steps, move, edited) is some(moved) {
    // Rule 3: the firing stays with its move.
    return :same_firing(move, moved)
  }

  // Rule 4: it goes back to the first changed step.
  :same_firing(0, 0)
}

// Swaps in steps where step `from` is now step `to`. The firing keeps its place, unless a step
// that's done has changed from there on, and then it goes back to the first such step.
fn Schedule.go_on_from(edit self, from: Size, take steps: List<Step>, to: Size) {
  require from <= @steps_done and to <= steps.size
  claim @steps == old steps and @level == old @level and @goes_on_from(old self, from, to)

  kept = shared_start(@steps[from..@steps_done], steps[to..])
  if from + kept < @steps_done or not counts_alike(@steps.get(@steps_done), steps.get(to + kept)) {
    @seconds_held = 0
  }

  @steps_done = to + kept
  @steps = steps
}

// Whether the time that one step has counted is good for another that takes its place.
fn counts_alike(step: Step?, edited: Step?) -> Bool {
  match (step, edited) {
    (some(:hold(_)), some(:hold(_))) => true
    (some(:soak(_, band)), some(:soak(_, edited_band))) => band == edited_band
    else => false
  }
}

// At or below this setpoint, holds and soaks at a schedule's end only let the kiln cool.
const cool_degrees = 50

// For the rules on edits and new firings, a schedule that's cooling off has ended too.
fn Schedule.counts_as_ended(self) -> Bool {
  claim result == (@has_ended() or @is_cooling_off())

  last_move = @steps.find_last_where(step => step.is_move())
  @has_ended() or (last_move is some(move) and move < @steps_done and @setpoint() <= cool_degrees)
}

// The move that's under way, or else the last that was finished.
fn Schedule.current_move(self) -> Size? {
  claim if result is some(move) {
    move <= @steps_done and @steps.get(move) is some(:ramp(_, _) | :cone_ramp(_, _) | :jump(_))
  }

  claim every at, step in @steps {
    if at <= @steps_done and step is :ramp(_, _) | :cone_ramp(_, _) | :jump(_) {
      result is some(move) and move >= at
    }
  }

  @steps.first_items(@steps_done + 1).find_last_where(step => step.is_move())
}

fn Step.is_move(self) -> Bool {
  match self {
    :ramp(_, _) | :cone_ramp(_, _) | :jump(_) => true
    :hold(_) | :soak(_, _) => false
  }
}

// Where a step is in the edited schedule, if that has as many copies of it. The second of three
// stays the second.
fn find_again(steps: [Step], at: Size, edited: [Step]) -> Size? {
  require at < steps.size
  claim (result is none) == (copies(edited, steps[at]) != copies(steps, steps[at]))
  claim if result is some(found) { is_same_copy(steps, at, edited, found) }

  step = steps[at]
  if edited.count(other => other == step) != steps.count(other => other == step) { return none }
  var to_skip = steps[..at].count(other => other == step)
  for index, other in edited {
    invariant 0 <= to_skip == copies(steps[..at], step) - copies(edited[..index], step)

    if other != step { continue }
    if to_skip == 0 { return index }
    to_skip -= 1
  }

  none
}

// How many steps at the start of two lists are the same.
fn shared_start(one: [Step], other: [Step]) -> Size {
  claim result <= min(one.size, other.size) and every at in 0..result { one[at] == other[at] }
  claim result == min(one.size, other.size) or one[result] != other[result]

  var count = 0
  while count < one.size and count < other.size and one[count] == other[count] { count += 1 }
  count
}

// ---- Terms and lemmas for the claims, which share no code with the rules above

pub spec fn Schedule.is_cooling_off(self) -> Bool {
  (any step in @steps { step is :ramp(_, _) | :cone_ramp(_, _) | :jump(_) })
    and (every at in @steps_done..@steps.size { @steps[at] is :hold(_) | :soak(_, _) })
    and @setpoint().units <= 50_000
}

spec fn copies(steps: [Step], step: Step) -> Int { steps.count(other => other == step) }

proof fn copies_are_in_order(steps: [Step], step: Step) {
  claim every later in 0..=steps.size {
    every at in 0..later {
      if steps[at] == step { copies(steps[..at], step) < copies(steps[..later], step) }
    }
  }
}

// Whether `before[from]` and `after[to]` are the same step, with as many copies of it above each.
spec fn is_same_copy(before: [Step], from: Int, after: [Step], to: Int) -> Bool {
  before.get(from) is some(step)
    and after.get(to) == step
    and copies(after[..to], step) == copies(before[..from], step)
}

spec fn Schedule.keeps_steps_before(self, end: Int, edited: [Step]) -> Bool {
  every at in 0..end { edited.get(at) == @steps.get(at) }
}

// Whether an edit was followed from step `from` of the schedule before it, which is now step `to`.
spec fn Schedule.goes_on_from(self, before: Schedule, from: Int, to: Int) -> Bool {
  reached = @steps_done - to + from

  // From there on, no step counts as done unless it really was.
  from <= reached <= before.steps_done
    and (every at in from..reached { @steps.get(at - from + to) == before.steps.get(at) })
    // The firing only goes back to a step that was changed or deleted.
    and (reached == before.steps_done or @steps.get(@steps_done) != before.steps.get(reached))
    // The time held counts if the firing keeps its place, and that goes from a hold to a hold, or
    // from a soak to a soak with the same band. Otherwise it's forgotten.
    and @seconds_held == match (before.steps.get(reached), @steps.get(@steps_done)) {
      _ if reached != before.steps_done => 0
      (some(:hold(_)), some(:hold(_))) => before.seconds_held
      (some(:soak(_, was)), some(:soak(_, band))) if band == was => before.seconds_held
      else => 0
    }
}

// Whether two schedules are at the same setpoint, with the same left to do.
spec fn Schedule.has_same_future(self, other: Schedule) -> Bool {
  @level == other.level
    and @seconds_held == other.seconds_held
    and @steps[@steps_done..] == other.steps[other.steps_done..]
}

// Schedules with the same future give the same setpoint a second later, and so at every second, as
// long as their kilns are the same. That takes `replace_steps`'s claim on edits above the current
// move to every later setpoint. It's only here to be proved, so keep it though nothing calls it. It
// can't be a `proof fn`, since it makes calls that edit.
fn futures_stay_the_same(
  take one: Schedule,
  take other: Schedule,
  load: Temperature,
  heatwork: Celsius,
) -> ProofOnly<Bool> {
  claim result

  spec were_same = one.has_same_future(other)
  _ = one.advance_one_second(load, heatwork)
  _ = other.advance_one_second(load, heatwork)
  proof_only(
    if were_same {
      one.has_same_future(other) and one.setpoint() == other.setpoint()
    }
  )
}
