// What the page knows, and everything that follows from it.
import json
import storage
import widgets/toasts
import ./example { example }
import ./input/log { ChangeLog }
import ./input/sheet
import ./rules/deadlines { Miss, all_misses, misses_within }
import ./rules/history { Ending, History }
import ./rules/outline { Kind }
import ./rules/period { Period, waits_since }
import ./rules/report { Branch, measure }
import ./rules/trend { overruns_in }
import ./rules/workweek { Time }
import ./timeline { Timeline }
import ./workspace { Source, Workspace }

live saved = storage.slot(
  "workspace",
  example(),
  from_text: read_saved,
  on.outside_change: take_step(:follow_other_tab),
)

// A tab that already has work goes on showing it, even if what's in storage can't be read.
pub live is_saved_work_unreadable = @saved.is_unreadable and @current.is_example

pub live current: Workspace = @saved.value.mended_for(@changes)

// Each part has its own live value, so that moving a status doesn't read the paste again.
pub live source: Source = @saved.value.source
pub live outline = @current.outline
pub live endings = @current.endings
pub live deadlines_in_force = @current.deadlines_under(@outline)
pub live week = @current.week

pub live changes = read_source(@source)
pub live first_change: Time? = @changes.times().min()
pub live latest_change: Time = @changes.times().max() else 0

pub var past = Timeline(@current)

pub live report_period = @current.period()
pub live since: Time = @report_period.start()
pub live as_of: Time = @report_period.end(@latest_change)

// The period's fields show the saved dates, unless others have been typed since the last change.
var unapplied: Period? = none
pub live typed_period: Period = @unapplied else @report_period

// Over time has the whole paste, and everything else stops at the report's time.
pub live whole_histories = histories_at(@latest_change)
pub live histories = if @as_of == @latest_change { @whole_histories } else { histories_at(@as_of) }

pub live branches = measure(@outline, @histories, @since)

pub live misses = all_misses(@deadlines_in_force, @branches, @since, @week)

live overruns: Map<Text, List<Int>> = Map.of(
  @deadlines_in_force.keys(),
  status => (status, overruns_in(status, @deadlines_in_force[status], @whole_histories, @week)),
)

live waits = waits_since(@since, @histories, @week)

// A hoisted branch stands in for the whole pipeline, until it's lowered or ungrouped.
var raised: Text? = none
pub live hoisted: Text? = if @raised is some(id) and @outline.nodes.has(id) { id } else { none }

// Until someone picks a branch, or if theirs has gone, the status with the most time is selected.
var picked = ""
pub live selected: Branch? = @branches.get(@picked) else @slowest_status
pub live slowest_status: Branch? = @open_statuses.max_by(branch => time_in(branch))

pub live open_statuses: List<Branch> = @outline.below(@hoisted)
  .filter(node => node.kind == :status and not @endings.has(node.id))
  .map(node => @branches[node.id])

var opened_lead: Text? = none
pub live opened: History? = @histories.first_where(history => @opened_lead == history.lead)

// Saved work is no use unless its paste can be split into rows.
fn read_saved(text: Str) -> Workspace? {
  workspace = try json.try_decode<Workspace>(text)
  _ = sheet.rows_of(workspace.source.text) catch _ { return none }
  workspace
}

fn read_source(pasted: Source) -> ChangeLog {
  rows = sheet.rows_of(pasted.text) catch _ { panic("only text that could be read is saved") }
  log.read(rows, pasted.layout)
}

fn histories_at(end: Time) -> List<History> {
  @changes.leads
    .map((lead, its) => History.of(lead, its, end, @week, @endings))
    .filter_map(it => it)
}

// Returns the working time that leads waited in a status during the period.
pub fn time_in(status: Branch) -> Int { @waits.get(status.node.id) else 0 }

pub fn misses_in(branch: Str) -> List<Miss> { misses_within(@misses, @outline, branch) }

// Returns when each missed deadline in these statuses ran out, over the whole paste.
pub fn overruns_within(statuses: Set<Text>) -> List<Int> {
  var found = List<Int>()
  for status, its in @overruns {
    if statuses.has(status) { found.extend(its) }
  }

  found
}

// Returns the number of the color that a node's team has, which is 0 outside every team.
pub fn color_of(id: Str) -> Int {
  team = @outline.holder(id, :team) else return 0
  teams = @outline.nodes.values().filter(node => node.kind == :team)
  1 + (teams.find(team) else panic("a holder is in the outline")) % 5
}

type Step = change(Workspace) | undo | redo | follow_other_tab

// The workspace only ever changes through here. Any step forgets the dates that weren't applied,
// even if it turns out to change nothing.
fn take_step(take step: Step) {
  @unapplied = none
  needs_saving = match take step {
    :change(next) => @past.go_to(next)
    :undo => @past.undo()
    :redo => @past.redo()
    :follow_other_tab => {
      @past.go_to(@current)
      false
    }
  }

  if needs_saving { @saved.set(@past.present) }
}

// This is one step for Undo.
pub fn change(make: fn(edit Workspace)) {
  var draft = copy @current
  make(edit draft)
  take_step(:change(draft))
}

// Makes a change that leaves a row selected. It may only have been selected for being the slowest,
// which the change could alter.
pub fn change_with_selected(id: Str, make: fn(edit Workspace)) {
  select(id)
  change(make)
}

pub fn step_back() { take_step(:undo) }

pub fn step_forward() { take_step(:redo) }

pub fn load(pasted: Source, found: ChangeLog) {
  change(it => it.load(pasted, found))
  hoist(none)
}

pub fn start_over() {
  change(it => it = example())
  hoist(none)
}

pub fn type_period(typed: Period) { @unapplied = typed }

pub fn set_period(chosen: Period) { change(it => it.set_period(chosen, @latest_change)) }

// Over time sets the period from one of a row's lines.
pub fn set_period_from(id: Str, line: Period) {
  change_with_selected(id, it => it.set_period(line, @latest_change))
}

pub fn set_ending(status: Str, ending: Ending?) {
  change_with_selected(status, it => it.set_ending(status, ending))
}

pub fn select(id: Str) { @picked = id }

pub fn open_lead(lead: Text?) { @opened_lead = lead }

pub fn hoist(id: Text?) {
  @raised = id
  @picked = id else ""
}

pub fn move(id: Str, parent: Text?, ahead_of: Text?) {
  change_with_selected(id, it => {
    if not it.move(id, parent, ahead_of) {
      toasts.show("Only a team can hold a stage, and nothing can hold a team.", kind: :warning)
    }
  })
}

// The new group is selected, with its name ready to be typed over.
pub fn add_group(kind: Kind, parent: Text?) {
  var id = ""
  change(it => id = it.add_group(kind, "New {kind.name}", parent))
  if @hoisted != parent { hoist(none) }
  select(id)
  Window.focus("name")
}

pub fn name_of(id: Str) -> Text { @outline.nodes[id].name }
