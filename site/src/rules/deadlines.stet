// Missed response deadlines, and whose they are. A deadline belongs to a status, so regrouping can
// hand a miss to another team, but can't make it go away.
import ./outline { Outline }
import ./visits { Visit }

pub data Miss { status: Text, deadline: Int, visit: Visit }

pub fn Miss.late_by(self) -> Int { @visit.worked - @deadline }

// A lead that's still waiting has missed its deadline as soon as that has passed.
pub fn misses_at(status: Str, deadline: Int, visits: [Visit]) -> List<Miss> {
  claim result.map(miss => miss.visit) == visits.filter(visit => visit.worked > deadline)
  claim every miss in result { miss.status == status and miss.deadline == deadline }

  visits.filter(visit => visit.worked > deadline).map(visit => Miss { status, deadline, visit })
}

// Returns the id of the team that answers for a status, if any does.
pub fn owner(outline: Outline, status: Str) -> Text? { outline.holder(status, :team)?.id }

// Returns the misses that would be someone else's if the outline were regrouped.
pub fn changing_hands(misses: [Miss], before: Outline, after: Outline) -> List<Miss> {
  claim every miss in misses {
    result.has(miss) == (owner(before, miss.status) != owner(after, miss.status))
  }

  misses.filter(miss => owner(before, miss.status) != owner(after, miss.status))
}

// Nobody is blamed or excused for a status that didn't move. This is only here to be proved.
pub fn only_what_moved_changes_hands(
  before: Outline,
  moved: Str,
  parent: Text?,
  place: Text?,
  status: Str,
) -> Bool {
  claim result

  var after = copy before
  _ = after.move(moved, parent, place)
  before.holds(moved, status) or owner(after, status) == owner(before, status)
}
