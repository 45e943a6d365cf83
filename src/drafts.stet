// One aircraft's proposals while it has its turn, and the trouble that they leave.
import ./chances { Goal }
import ./clock { Minute }
import ./plan { Aircraft, Inspection, Visit }
import ./visits { Work }
import ./week { Need }

// What stays the same throughout the turn. `booked` is the work of the aircraft's own visits.
type Given { inspections: [Inspection], aircraft: read Aircraft, until: Minute, booked: List<Work> }

data Proposal { visit: Visit, work: Work }

// `goals` has each inspection's goal, with the proposals booked.
pub type Draft { given: Given, proposals: List<Proposal>, goals: List<Goal?> }

fn Given.resets(self, work: Work, index: Size) -> Bool {
  @inspections[work.inspection].covers(@inspections[index].name)
}

fn Given.starts(self, goal: Goal) -> Minute { goal.deadline(@aircraft).1 }

// Returns an inspection's goal if these proposals are booked, apart from any at position `without`.
fn Given.goal(self, index: Size, proposals: [Proposal], without: Size? = none) -> Goal? {
  var works = @booked.filter(work => @resets(work, index))
  for at, each in proposals {
    if at != without and @resets(each.work, index) { works.push(each.work) }
  }

  week.goal_for(@inspections, index, @aircraft, works, @until)
}

// Brings the goals up to date, after some work has been added or given up.
fn Given.refresh(self, edit goals: List<Goal?>, proposals: [Proposal], changed: Work) {
  for index in 0..goals.size {
    if @resets(changed, index) { goals[index] = @goal(index, proposals) }
  }
}

pub fn Draft.new(inspections: [Inspection], aircraft: Aircraft, until: Minute) -> Draft {
  given = Given { inspections, aircraft, until, booked: week.booked_works(inspections, aircraft) }
  goals = List.filled_by(inspections.size, index => given.goal(index, []))
  Draft { given, proposals: [], goals }
}

pub fn Draft.needs(self) -> List<Need> { week.needs(@given.aircraft, @goals) }

pub fn Draft.add(edit self, take visit: Visit) {
  :done(work) =
    visits.outcome(@given.inspections, @given.aircraft, visit) else panic("a proposal counts")

  // After the last flight only the latest visit for an inspection matters, so the one before it
  // would be given up in the end. Dropping it now keeps a long watch from piling them up.
  parked = @given.aircraft.stop(@given.aircraft.flights.size).from
  @proposals.retain(other => {
    other.work.inspection != work.inspection or not (parked <= other.visit.starts < visit.starts)
  })

  @proposals.push(Proposal { visit, work })
  @given.refresh(edit @goals, @proposals, work)
}

// Returns some trouble that would start before `limit` without the proposal at position `at`.
fn Draft.trouble_without(self, at: Size, limit: Int) -> Need? {
  for index in 0..@goals.size {
    if not @given.resets(@proposals[at].work, index) { continue }
    goal = @given.goal(index, @proposals, without: at) else continue
    if @given.starts(goal) < limit { return Need { inspection: index, goal } }
  }

  none
}

// Returns the position of the first proposal without which the aircraft would be clear, or its
// trouble would start no sooner. `reasons` keeps the trouble that each is known to put off.
fn Draft.first_spare(self, edit reasons: List<Need?>) -> Size? {
  limit = @goals.filter_map(each => @given.starts(try each)).min() else Int.max_value()
  for at in 0..@proposals.size {
    if reasons[at] is some(need) and @given.starts(need.goal) < limit { continue }
    reasons[at] = @trouble_without(at, limit) else return at
  }

  none
}

fn Draft.give_up(edit self, at: Size, edit reasons: List<Need?>) {
  work = @proposals.remove(at).work
  @given.refresh(edit @goals, @proposals, work)
  _ = reasons.remove(at)
  for edit reason in reasons {
    if reason is some(need) and @given.resets(work, need.inspection) { reason = none }
  }
}

// Gives up the proposals that don't put the trouble off, and returns the rest, earliest first.
pub fn Draft.finish(take self) -> List<Visit> {
  @proposals.sort_by(each => (each.visit.starts, each.visit.inspection))

  // Giving one up can make an earlier one spare, so each search starts from the first again.
  var reasons = List<Need?>()
  reasons.grow_to(@proposals.size, none)
  while @first_spare(edit reasons) is some(at) { @give_up(at, edit reasons) }
  @proposals.map(each => each.visit)
}
