// Counts how many stretches of time each minute is in.
import ./clock { Minute }

// The minutes from `from` up to `to`. So two that are back to back share no minute.
pub data Stretch { from: Minute, to: Minute } where from < to

// The count goes up by this much, or down, at the time `at`.
data Change { at: Minute, by: Int }

// There's at most one change for a minute, so a week's tally stays small however much is added.
pub type Tally { changes: List<Change> }
  claim are_in_order(@changes), @changes.sum(change => change.by) == 0

pub fn Tally.new() -> Tally {
  claim every at: Int { result.count_at(at) == 0 }

  Tally { changes: [] }
}

fn add_change(edit changes: List<Change>, at: Minute, by: Int) {
  proved require are_in_order(changes)

  claim are_in_order(changes)
  claim changes.sum(change => change.by) == (old changes).sum(change => change.by) + by
  claim every minute: Int {
    total_at(changes, minute) == total_at(old changes, minute) + if at <= minute { by } else { 0 }
  }

  place = changes.partition_point(change => change.at < at)
  if place < changes.size and changes[place].at == at {
    changes[place].by += by
  } else {
    changes.insert(place, Change { at, by })
  }
}

// Adds `by` to the count of each minute in the stretch.
pub fn Tally.add(edit self, stretch: Stretch, by: Int) {
  claim every at: Int {
    @count_at(at) == (old self).count_at(at) + if stretch.from <= at < stretch.to { by } else { 0 }
  }

  add_change(edit @changes, stretch.from, by)
  add_change(edit @changes, stretch.to, -by)
}

// Returns each unbroken stretch in which the count is `least` or more, with the soonest first.
pub fn Tally.at_least(self, least: Int) -> List<Stretch> {
  require least > 0

  claim are_apart(result)
  claim every at: Int { has_minute(result, at) == (@count_at(at) >= least) }

  var found = List<Stretch>(), count = 0, since: Minute? = none
  for index, change in @changes {
    invariant count == @changes[..index].sum(each => each.by)
    invariant (since is not none) == (count >= least), are_apart(found)
    invariant every stretch in found {
      index > 0
        and stretch.to <= @changes[index - 1].at
        and if since is some(from) { stretch.to < from }
    }

    invariant every at: Int {
      (has_minute(found, at) or (since is some(from) and from <= at))
        == (total_at(@changes[..index], at) >= least)
    }

    count += change.by
    if count >= least {
      since = since else change.at
    } else if since is some(from) {
      found.push(Stretch { from, to: change.at })
      since = none
    }
  }

  found
}

// Returns the first of the stretches that has a minute from `from` up to `to`.
pub fn first_overlap(stretches: [Stretch], from: Minute, to: Minute) -> Stretch? {
  proved require are_apart(stretches)
  require from < to

  claim if result is some(found) { stretches.has(found) and found.from < to and from < found.to }
  claim (result is none) == every at in from..to { not has_minute(stretches, at) }

  next = try stretches.get(stretches.partition_point(stretch => stretch.to <= from))
  prove if next.from < to { has_minute(stretches, max(from, next.from)) }
  if next.from < to { next } else { none }
}

pub spec fn Tally.count_at(self, at: Int) -> Int { total_at(@changes, at) }

pub spec fn has_minute(stretches: [Stretch], at: Int) -> Bool {
  any stretch in stretches { stretch.from <= at < stretch.to }
}

// They're in order, with a gap between any two.
pub spec fn are_apart(stretches: [Stretch]) -> Bool {
  every later in 0..stretches.size {
    every earlier in 0..later { stretches[earlier].to < stretches[later].from }
  }
}

spec fn total_at(changes: [Change], at: Int) -> Int {
  changes.sum(change => if change.at <= at { change.by } else { 0 })
}

spec fn are_in_order(changes: [Change]) -> Bool {
  every later in 0..changes.size {
    every earlier in 0..later { changes[earlier].at < changes[later].at }
  }
}
