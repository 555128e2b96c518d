// One lead's status changes, laid end to end as stays.
import json { Json }
import ./workweek { Time, Workweek }

// `leftover` tells apart changes that have the same Time, but were made at different moments.
pub data Change { status: Text, at: Time, leftover: Int = 0 }

pub fn Change.moment(self) -> (Time, Int) { (@at, @leftover) }

// A lead whose latest status has an ending is no longer waiting for anyone.
pub type Ending = won | lost
pub Ending is Json

// The time that a lead spent in one status. It includes `from`, but not `to`.
pub data Stay { status: Text, ending: Ending?, from: Time, to: Time, worked: Int }

// A status that means won or lost is a closing one, and any other is open.
pub fn Stay.is_open(self) -> Bool { @ending is none }

// Nobody is keeping a closed lead waiting.
pub fn Stay.waited(self) -> Int {
  if @is_open() { @worked } else { 0 }
}

pub type History {
  pub readonly lead: Text,
  pub readonly stays: List<Stay>,
  pub readonly ending: Ending?,
}
  claim @stays.size > 0
  claim every stay in @stays { stay.from <= stay.to }
  claim every i in 1..@stays.size { @stays[i - 1].to == @stays[i].from }
  claim @ending == @stays[@stays.size - 1].ending

// Returns the history as it stood at `as_of`, or none if the lead hadn't appeared by then. The
// changes may come in any order, and those made at the same moment keep theirs.
pub fn History.of(
  lead: Str,
  changes: [Change],
  as_of: Time,
  week: Workweek,
  endings: Map<Text, Ending>,
) -> History? {
  claim (result is none) == every change in changes { change.at > as_of }
  claim if result is some(history) {
    every change in changes {
      change.at > as_of or history.start() <= change.at <= history.end()
    }
      and (history.ending is not none or history.end() == as_of)
      and history.stays.sum(stay => stay.worked) == week.between(history.start(), history.end())
  }

  // Each stay begins with a real change, and no other change interrupts it.
  claim if result is some(history) {
    every stay in history.stays {
      (any change in changes { change.status == stay.status and change.at == stay.from })
        and (every change in changes { not stay.from < change.at < stay.to })
        and stay.worked == week.between(stay.from, stay.to)
        and stay.ending == endings.get(stay.status)
    }
  }

  // A lead's age is the working time since its first change, and the earlier stays add up to it.
  claim if result is some(history) {
    every i, stay in history.stays {
      history.stays[..i].sum(it => it.worked) == week.between(history.start(), stay.from)
    }
  }

  // Each change up to the report's time begins one stay, in the order in which they came.
  spec order = order_of(changes, as_of)
  claim if result is some(history) {
    history.stays.size == order.size and every n, stay in history.stays {
      stay.status == changes[order[n]].status and stay.from == changes[order[n]].at
    }
  }

  // Of several changes with the same time, only the one that came last gets the hours that follow,
  // or says where the lead stands now.
  claim if result is some(history) {
    every n, stay in history.stays {
      if stay.from < stay.to or n == history.stays.size - 1 {
        every i, other in changes {
          other.at != stay.from or not came_before(order[n], i, changes)
        }
      }
    }
  }

  known = order_of(changes, as_of).map(i => changes[i])
  latest = try known.last()
  ending = endings.get(latest.status)
  end = if ending is none { as_of } else { latest.at }
  History { lead, stays: lay_end_to_end(known, end, week, endings), ending }
}

// Whether one change came before another. The list's order only decides if their moments are the
// same.
spec fn came_before(first: Int, second: Int, changes: [Change]) -> Bool {
  a = changes.get(first) else return false
  b = changes.get(second) else return false
  if a.at != b.at { return a.at < b.at }
  if a.leftover != b.leftover { a.leftover < b.leftover } else { first < second }
}

// Returns the positions of the changes that had been made by `as_of`, from the first to the last.
fn order_of(changes: [Change], as_of: Time) -> List<Int> {
  claim every i in result { 0 <= i < changes.size and changes[i].at <= as_of }
  claim every i, change in changes { change.at > as_of or result.has(i) }
  claim every later in 0..result.size {
    every earlier in 0..later { came_before(result[earlier], result[later], changes) }
  }

  List
    .filled_by(changes.size, i => i)
    .filter(i => changes[i].at <= as_of)
    .sorted_by(i => (changes[i].moment(), i))
}

fn lay_end_to_end(
  changes: [Change],
  end: Time,
  week: Workweek,
  endings: Map<Text, Ending>,
) -> List<Stay> {
  require changes.size > 0
  claim result.size == changes.size
  claim every i, stay in result {
    stay.status == changes[i].status
      and stay.ending == endings.get(stay.status)
      and stay.from == changes[i].at
      and stay.to == (if i + 1 < changes.size { changes[i + 1].at } else { end })
      and stay.worked == week.between(stay.from, stay.to)
  }

  claim result.sum(stay => stay.worked) == week.between(changes[0].at, end)

  var stays = List<Stay>()
  for i, change in changes {
    invariant stays.sum(stay => stay.worked)
      == week.between(changes[0].at, changes.get(i)?.at else end)

    to = changes.get(i + 1)?.at else end
    stays.push(Stay {
      status: change.status,
      ending: endings.get(change.status),
      from: change.at,
      to,
      worked: week.between(change.at, to),
    })
  }

  stays
}

pub fn History.start(self) -> Time { @stays[0].from }

pub fn History.last_change(self) -> Time { @stays[@stays.size - 1].from }

pub fn History.end(self) -> Time { @stays[@stays.size - 1].to }

pub proof fn stays_are_in_order(history: History, earlier: Int, later: Int) {
  require 0 <= earlier <= later < history.stays.size
  claim history.stays[earlier].from <= history.stays[later].from
  decreases later

  if earlier < later { stays_are_in_order(history, earlier, later - 1) }
}

// Every second of a lead's history belongs to exactly one stay, and so to exactly one status.
pub proof fn each_second_has_one_status(history: History, at: Time) {
  require history.start() <= at < history.end()
  claim history.stays.count(stay => stay.from <= at < stay.to) == 1

  covers_up_to(history, history.stays.size, at)
}

proof fn covers_up_to(history: History, count: Int, at: Time) {
  require 1 <= count <= history.stays.size
  claim history.start() <= history.stays[count - 1].to
  claim history.stays[..count].count(stay => stay.from <= at < stay.to)
    == Int(history.start() <= at < history.stays[count - 1].to)
  decreases count

  if count > 1 { covers_up_to(history, count - 1, at) }
}
