# Where Leads Sit Waiting

Marketing says that it passes leads on within a day. Sales says that they arrive a week old. This page shows where the time goes, from the leads' own histories, and counts it all again whenever you regroup the statuses. It has no server, and keeps your work in the browser.

## Using it

It opens on an invented company. Press **Try it under Marketing** to see the idea, and then:

1. **Paste histories**, or open a CSV file, with one row for each change: the lead, the date and the status that it entered. The page guesses the columns, whether the day or the month comes first, and which way the rows run, so check those. What you pick is saved with the paste, and lasts until its first line changes. That goes for the order of day and month too, even with another date column, and rows that can't be read that way are reported. An order that was only guessed is guessed again as the rows change, and so is the order in work that an older page saved. The preview reports the rows that it can't read, and how many are repeats. It also warns of changes that are dated after today on the device, each by its first line, and they still count. A paste can have up to 200 different statuses. The first paste leaves the example's outline and deadlines behind. Pasting again replaces the histories, keeps what you've grouped and its deadlines, and clears the period.
2. **Nest the statuses** under stages and teams, by dragging or with *Belongs to*, in the order in which leads should pass through them. *Belongs to* takes the place that changes that order least. Until you leave that field or change something else, it goes by where the row was before your first pick, so stepping through the list with the arrow keys ends as a direct pick does. Give a status a response deadline, or say that it means won or lost, which the page first guesses from its name. Give a stage or a team a *Deadline for each status* to type it just once. A status that's held to it keeps its own field blank, and says "8 h, from Sales" beside it.
3. **Hoist** a team or a stage to see the delays and handoffs inside it. Five of the map's cards fit a window of 1280 px. It says when it has more than fit, and scrolls sideways.
4. **Move a status**, or ungroup a stage or a team. That starts a trial if it changes the hours that any status is held to, including to or from no deadline, or the team of a status that has a deadline. The page shows which misses would change hands, and how many would no longer count or be new, until you press *Keep* or *Put back*. Several moves make one trial.
   - If the team and the hours both stay the same, no trial starts, and typing a deadline never starts one.
   - A moved status takes its new place's deadline, unless it has its own, and ungrouping removes a group's. A miss changes hands only if it's one on both sides.
   - *Put back* leaves new names and groups, and any deadline that you typed during the trial. It doesn't bring back a status that you removed. A group that you ungrouped during the trial comes back with its deadline.
   - A trial ends and keeps its moves once nothing is at stake, even if that's because you cleared a deadline. Pasting keeps them too.
5. **Pick a period** with *From* and *To*, and press *Apply*. Both days are included, either may be blank, and *All time* clears both. The report's time is the end of To, or else the latest change, and a From that's after it is refused. The period is saved, and changing it doesn't end a trial. Dates that you haven't applied are forgotten at your next change.
6. **See whether waits are getting shorter** in *Over time*, which has the selected row's figures for each week, from Monday to Sunday, or each calendar month. Whatever the period, it runs from the paste's first change to its latest, and shows the latest 26 lines. The last stops at the latest change, and says "so far". Select a line to make it the period, with To blank for the last. A line is marked when the period has just its dates.

Select a row to list the leads behind its figures, and a lead to see its history. A status that means won or lost has no histogram, and lists just the leads that stand closed in it, by their last change up to the report's time, latest first.

Undo goes back through every change since the page was loaded, however many. A change that arrives from another tab is one more step, and like any new change, it leaves nothing to redo.

The page guesses what a new status means from the first of these words in its name, in any case. "Won", "closedwon" and "converted" mean won, and "lost", "closedlost", "disqualified", "unqualified" and "junk" mean lost. Straight after "not", "never" or "non", a word for won means lost, and a word for lost means waiting. Straight after "yet", either means waiting, and so does a name with none of them. Punctuation separates words as a space does, except for an apostrophe, straight or curly, so "Closed (Won)" is won and "Won't buy" is waiting. It's only a guess, and a name such as "Almost won" fools it, so check *A lead here is*. Statuses that you already have keep their meanings. So one that's waiting, though its name would be guessed otherwise, stays in the outline even if a paste lacks it.

If your saved work can't be read, the page says so and shows the example. The notice goes once something new is saved. That copies the old text to "workspace.unread" in the browser's storage, where the page doesn't offer it.

## How it counts

- A status is **closing** if it means won or lost, and otherwise **open**. Hours in a closing status show under that status in the lead's history, but are in no visit's time. Its row says how many leads stand closed in it at the report's time.
- A **visit** is an unbroken spell in a status, a stage or a team, and its time is that of its open statuses. A spell with no open status is no visit, so a lead that enters a branch only by being closed isn't in its median.
- A lead **arrives** when the visit's first open status begins. Its age then is all the working time since its first change, closed or not.
- A visit is **complete** once the lead has left its last open status. It was won or lost if that was for a closing status, whatever follows. Otherwise it **went on** if the lead moved down the outline, and **bounced back** if it moved up. Won visits count as going on. Leaving a closing status is never a bounce or a handoff. Any visit after a lead's first is a **return**.
- An open status is held to its own **deadline**, or else to its stage's, or else to its team's. The nearest wins, whether it's longer or shorter, and a closing status has none. It applies to each visit to the status, and never to a whole visit to the stage or team. Its misses belong to the team that holds the status. A lead that's still waiting has missed it as soon as it has passed.
- A stage's or a team's deadline stays with that group. A status that leaves is held to the deadline of its new place, and ungrouping removes the group's. In a trial, a miss **changes hands** if its visit is a miss in both places, and their teams differ. It's listed as late as it would be after the move.
- All times are **working hours**: weekdays from 9 to 5, unless you change that or add holidays. There's one calendar for everyone, and a shift can't cross midnight. A time that names its zone is moved to the device's, and a date alone means the start of that day.
- With a **time column**, a row is read as its date, as written, followed by that time, in place of any time or zone in the date's cell. A blank time leaves that cell as it is, and one that can't be read leaves its row out, and is reported. If none of the dates has a time, the page guesses the first column in which more than half of the rows have a time of day, and otherwise None.
- A history runs from the lead's first change until it's closed, or else to the report's time. Changes go by their moments, even a fraction of a second apart, or in the hour that the clocks repeat. Those at the same moment keep the order of the export, whichever way that runs. *Rows run* says which, for the whole paste. Until you pick, the page goes by the way most steps go within each lead's rows, and takes it to be oldest first if they don't show. That's often wrong for daily exports that are pasted together.
- Rows with the same lead, moment and status are one change, however the date or the status's case is written, so exports may overlap. The last in the lead's history is kept, and the others are **repeats**. An export that was taken partway through a day doesn't reorder that day's changes, among any number of exports in any order, unless the rows then show a trip out and back (see the limits). That goes for work that an older page saved, too. A row that repeats the header, cell for cell, is skipped and isn't reported. It doesn't mark a new export.

### With a From

Histories still run from their first change, and open from there. So From never shortens or splits a visit, or makes a return look like a first visit. If it's blank, or no later than the first change, it leaves nothing out. The outline, the map, the histogram, the lists and both sides of a trial all follow these rules.

- A **complete visit** counts if it ended in the period, with all its hours. Its outcome, and its handoff or bounce, go with it. **Still waiting** means at the report's time, whenever the lead arrived.
- **Returns** and **ages on arrival** come from arrivals in the period. Earlier history still decides a lead's age, and which visit is its first.
- A **miss** counts in the period in which its deadline passed: it's missed by the report's time, and wasn't by the end of the day before From. It's as late as it is without a From.
- A **closing status** counts the leads that stand closed in it whose last change was in the period.
- The **headline's** slowest status and its share use only hours inside the period. The **top line** counts the leads that changed in the period, or are waiting at its end.
- Split a period at any midnight, and each row's misses, bounces and returns, and the map's counts, **add up** to the whole period's. So do complete visits, except where a lead was closed and reopened without leaving the branch. That's still one visit, which can be complete in both parts.
- A line in **Over time** has exactly what the outline shows for that period.

## Limits

- A real trip out and back within one timestamp can't be told from a repeat, and is treated as one: of Fresh, Called and Fresh, all at 10:00, the first Fresh is ignored, and any bounce with it. With dates alone, that goes for a whole day. It holds across exports too. So a lead that was junked reads as reopened if its New and Junk are followed by New again from an earlier export, with no row of another time between them.
- Hours go by the wall clock, even while the clocks change. An office that's open all Sunday night counts an hour too many in spring, and none of the repeated hour in autumn.
- The arrow keys in *A lead here is* pick each meaning that they pass, so stepping to won and back drops the status's own deadline. Undo brings it back.
- Between two tabs, the last save wins, and an Undo is a save too. Saving the working hours or a paste replaces whatever another tab saved for them while the dialog was open.

## The rules, and what's proved

| Rule | Proved for every input | Only tested |
|-|-|-|
| Moving between two statuses inside a branch never counts as leaving it | Each unbroken spell in a branch makes one visit, if it has an open status. The visit has that spell's hours and no other's. No visit leaves for a status inside its branch. | |
| Closed hours never lengthen a visit, and reopening is never a bounce | A visit's time is that of its open statuses, and it runs from the first of those to the last. Every bounce or handoff is a change from an open status straight to another. | Drawing a lead's history. |
| A visit went on, bounced back, was won or was lost | That follows from the change that ended it: won or lost by the closing status, and otherwise on or back by the outline's rows. Each team, stage and status has one row, in the order that you gave it. A branch has one bounce for each change in the period from an open status in it to an open one further up, outside it. | That ungrouping keeps the rows' order, and where *Belongs to* puts a row, whether it's picked directly or stepped to. |
| The map counts handoffs and bounces | Two branches have one count for each direction in which leads went, and it's the number of changes in the period from an open status in one to an open status in the other. | Which cards are shown, and that a count is drawn as a bounce just when its visits bounced. |
| Returns and the age on arrival come from each lead's own visits | All of a lead's visits but its very first are returns, and count if they began in the period. Its age is the working time from its first change to its arrival, and a branch shows the median over the first visits that began in the period. | |
| Each branch's median comes from its own complete visits | It's worked out from those visits alone, and is the middle one, or halfway between the middle two, to the second. "9 in 10" is the shortest time that nine in ten of them didn't exceed. | The histogram. |
| Leads still waiting are shown separately | A visit is waiting just when its lead has neither left nor been closed, and it's never in the median visit. Every visit is counted in one way. Each lead is counted once in its last status: as waiting if that's an open one, and otherwise as closed, unless its last change was before the period. A closing status lists just the leads that it counts, each with the start of its last stay. | The order of that list. |
| Every hour of a history belongs to exactly one status | Each change up to the report's time begins one stay in a status. Each second is in exactly one stay, and their working times add up to the whole. Of changes at the very same moment, the last in the export's order gets the hours. What you pick in *Rows run* is used for every lead. If you don't pick, the guess is right when all the leads' rows run the same way, and some lead has changes at two different times. | Reading the dates, and that a date and a time read the same in two columns as in one. That an export gives the same histories whichever way round it's listed. The guess at *Rows run* in other cases. |
| A guess never overrules what you picked | Fitting the order of day and month to new rows leaves one that you picked as it is, and never changes the columns or the direction. | That the page marks the order as picked, and keeps your picks until the first line changes. That a guessed order follows the rows. |
| An export that's pasted twice over gives the same figures | No lead is left with the same change twice. Dropping repeats loses no change, and invents none, where rows with the same lead, moment and status are one change. | That the figures are the same: reading two spellings as one, and guessing the columns and the direction of a doubled export. The count of repeats. |
| Dropping repeats doesn't reorder a day, unless it shows a trip out and back (see the limits) | Changes that a lead has just once keep their order. If its rows are in order of time, the last copy of each change is kept, in its place. If some exports stop partway through a day, the day has the order of the fullest, wherever that's pasted. That last is proved only where the lead has a row of another time between one export's day and the next's. | The same export twice over. A day on which one export ends and the next begins. |
| From never shortens or splits a visit, or makes a return look like a first visit | A branch's visits are those of the histories up to the report's time, unchanged, less the complete ones that ended before From. A From that's no later than a lead's first change leaves out none of its visits or arrivals. | That such a From leaves every other figure as it is with none. |
| A period has just its own days, leads and hours | It runs from the first second of From to the last of To. It's refused just when From is after the report's day. Setting it changes nothing else, so a trial stays open, and pasting clears it. The top line's leads are those with a change in it, or waiting at its end. A status's hours for the headline are those of its open stays, from the period's start. | Picking the slowest status, and its share. |
| The parts of a period add up to the whole | | All of it, on drawn histories that are split at a drawn midnight. |
| Over time has the outline's figures for each week or month | There are at most 26 lines, and each ends the day before the next begins. They go back to the first change unless there are 26, and the last has no To. | The figures, which are worked out separately for speed, and are compared with the outline's on drawn histories. That weeks begin on Mondays, and months on the 1st. |
| A status is held to the nearest deadline | It's held to its own, whatever any stage or team has. Without one, an open status is held to that of the nearest group above it that has one, and that's the group that's named. A closing status takes none from a group, and loses its own when it's made to close leads. Setting or clearing a group's deadline moves nothing, and changes no other deadline that you typed. | What the field accepts, and the words beside a status's. |
| A stage's or a team's deadline counts as if it were typed on each status | A status's misses, and how late they are, depend on the deadline that it's held to, and not on where that was typed. With none on any stage or team, the deadlines that are counted are exactly the statuses' own. | That Over time counts by the same deadlines. |
| Pasting keeps your work, and none of the example's deadlines | Pasting over the example leaves no deadline on any status or group, even one that you typed, and a paste never adds one. Pasting over your own work keeps every group with its deadline, and every status that's grouped, has a deadline, means won or lost, or is waiting though its name would be guessed otherwise. | That the page takes your first paste for your own work, and no longer for the example. That the rows keep their order, and new statuses get one. |
| Only working hours count | A second counts just when it's in opening hours, on a workday that isn't a holiday. No wait is negative, or longer than by the wall clock. | Moving a time to the device's zone. |
| A move shows which misses would be someone else's | The misses are exactly the visits whose deadline passed in the period, each once. One changes hands just when it's a miss both before and after the move, and its team differs. One that's a miss only before would no longer count, and one only after would be new, which only happens if its status's deadline changed. These three explain the whole change in the count of each team that's still there. Moving a row changes the team of no status outside it, and moving or ungrouping loses no other row. | How late a miss is. That the trial's counts from before the move are those that the outline showed then. |
| Regrouping never adds, removes or hands over a miss without a trial | After a move or an ungrouping, either a trial is open, or every status is held to the hours that it was, and is with the same team if it has a deadline. If a trial was open, that's compared with the outline from before it. | That regrouping leaves the hours of a status's own visits as they were, and that the panel lists what the trial found. |
| A trial is compared with the outline from before its first move | Each move that the outline allows is made. After a move, ungrouping or a change of deadline, there's a trial just when some status is held to other hours than in its old place, or has a deadline and has changed team. So clearing the last such deadline ends the trial, and keeps its moves. While a status is on trial, no change to the outline, a deadline or a meaning alters the team that it's said to come from. A group's deadline is set both before and after the move. Putting back restores the remembered outline, and keeping changes no row. | A trial across Undo, a reload, or a saved row that becomes readable. |

The proofs start from changes that have been read, and end at the figures. So it's only tested that each pasted row becomes the right change or is reported, and that the page hands the counting the right histories, deadlines and period. So are the guess at a status's meaning, the warning of future dates, saving, opening older work, Undo and everything that's drawn. Nor do the proofs rule out a count that stops with an error. Two things have only been tried by hand: that pasting keeps your working hours, and that a closing status can't be given a deadline of its own.

Two rules are checked as the page runs. A saved outline is checked for its nesting when it's read. A status that has its own deadline, or that a lead is handed to or from, has to be in the outline, or the count stops with an error.

The page's tests read its figures back for a few leads, whose answers were worked out by hand, starting from site/src/page_tests/helpers. Visits, periods, repeats, the map's counts, the closed leads and trials are also compared with slow models, on drawn histories and moves. So is Undo, on drawn steps in two tabs, and drawn walks through *Belongs to* are compared with direct picks. The map's labels are measured against its arcs for up to four cards, and for five where leads only go to a neighbor. Otherwise an arc can pass behind another's label. The tips that explain the outline's columns, and the full labels of narrow bands in a lead's history, need a pointer.

## The code

It's written in Stet, whose pages are experimental, and has only been tried in Chromium.

    stet run --watch    # serves the page, and needs Node 22.15 or later
    stet test           # runs the tests, and needs Chromium too
    stet prove          # proves the claims

In site/src, rules/ has the counting and its claims, input/ reads a paste, workspace.stet is what's saved, timeline.stet keeps it for Undo, state.stet derives the rest, and views/ draws it. The claims are in rules/, input/ and workspace.stet. Those about a trial are on each way of changing the workspace, so a new way needs its own.

With 30,000 leads and 165,000 changes, regrouping took 0.3 to 0.4 s in Chromium, which is up to a quarter longer than without Over time. That always reads the whole paste, so it's a larger share when To is early. Changing a team's deadline took 0.3 s, and a move that started a trial between two teams' deadlines took 0.45 s.

The outline, the tables, the dialogs, the tabs, the toasts, the tooltips, the shortcuts, the file chooser and Undo are Stet's own parts. Two that might have fitted were left. extra/panes fills a parent of fixed size, while this page scrolls, and stacks on a phone. widgets/menus' Select is for options with markup, and these are plain text. The outline is extra/tree_view and not extra/data_table, since its rows nest three deep and are dragged.
