# Where Leads Sit Waiting

Marketing says that it passes leads on within a day, and Sales says that they arrive a week old. This page shows where the time goes. You paste your leads' status changes, and group the statuses under stages and teams. It then counts how long leads wait in each, how often they're sent back, and whose response deadlines were missed. Move a status to another team, and it shows which of those misses would go with it.

The page has no server, and keeps your work in the browser.

## Starting it

You need Stet, and Node 22.15 or later. Run this in the project's folder, and open the address that it prints:

    stet run --watch

The page opens on an invented company. It has only been tried in Chromium.

## A first example

1. Press *Paste histories*, paste these rows, and press *Use these histories*. Each row says that a lead entered a status. 2 November 2026 is a Monday, and only weekdays from 9 to 5 count.

   ```
   Lead,Changed,Status
   Acme,2026-11-02 09:00,New
   Acme,2026-11-02 10:00,Queue
   Acme,2026-11-03 11:00,Called
   Acme,2026-11-03 13:00,Won
   Bolt,2026-11-02 09:00,New
   Bolt,2026-11-02 12:00,Queue
   Bolt,2026-11-02 14:00,Called
   Bolt,2026-11-03 10:00,Lost
   Cog,2026-11-02 11:00,New
   Cog,2026-11-02 13:00,Queue
   ```

2. The outline now has your statuses, and two empty teams. Select New, and set *Belongs to* to Marketing. Put Queue and then Called under Sales in the same way.

3. Select Queue, type 4 in *Deadline in hours*, and press Enter. The outline has these figures, among others:

   | Row | Complete visits | Median visit | Went on | Missed deadlines | Still waiting |
   |-|-|-|-|-|-|
   | **Marketing** | 3 | 2 h | 100% | 0 | 0 |
   | New | 3 | 2 h | 100% | 0 | 0 |
   | **Sales** | 2 | 8.5 h | 50% | 2 | 1 |
   | Queue | 2 | 5.5 h | 100% | 2 | 1 |
   | Called | 2 | 3 h | 50% | 0 | 0 |

   Sales had Acme for 11 hours and Bolt for 6, so its median is 8.5. Cog is still waiting, so it isn't in that median. Acme spent 9 hours in Queue, and Cog has been there for 8, so both missed the deadline.

4. Beside *Try it under*, press *Marketing*. That moves Queue as a trial, and the page says "2 missed deadlines would change hands". Marketing's misses go from 0 to 2, and its median from 2 h to 7.5 h. Sales' misses go from 2 to 0, and its median from 8.5 h to 3 h. Press *Keep* or *Put back*.

The rest of this file gives the rules, then the [limits](#limits), [what's proved](#whats-proved-and-whats-only-tested), and a guide to [the code](#the-code).

## Pasting histories

Paste rows or open a CSV file in UTF-8, with up to 200 different statuses. Statuses match in any case, but leads don't. The page guesses the columns, whether the day or the month comes first, and which way the rows run, so check those. The preview reports the rows that it can't read, which are left out. It also warns of changes that are dated after today on your device, though those still count.

**What you pick** is saved with the paste, and lasts until its first line changes. A picked order of day and month holds even with another date column, and rows that can't be read that way are reported. An order that isn't recorded as picked is guessed again as the rows change.

**Dates.** A date alone means the start of that day, and a time that names its zone is moved to your device's. A *Time column* replaces any time or zone in the date's cell, unless it's blank in that row. If no date has a time, the page guesses the first column in which more than half of the rows have one.

**Order.** Changes go by their moments, even a fraction of a second apart, or in the hour that the clocks repeat. Those at the same moment keep the export's order, and *Rows run* says which way that is for the whole paste. Until you pick, the page goes by the way that most steps go within each lead's rows, or else takes the oldest to be first. That's often wrong for daily exports that are pasted together.

**Repeats.** Exports may overlap. Rows with the same lead, moment and status are one change, however the date is written. The last in the lead's history is kept, and the preview counts the others as repeats. An export that was taken partway through a day doesn't reorder that day, wherever it's pasted. A row that repeats the header cell for cell is skipped without a report, and doesn't mark a new export.

**What a paste keeps.** Every paste replaces the histories, clears the period and keeps the working hours. The first drops the example's outline and all its deadlines. Later ones keep your groups and deadlines. A status that the new rows lack stays if it's grouped, has a deadline, means won or lost, or means waiting though its name would be guessed otherwise.

**Won and lost.** The page guesses what a new status means from the first of these words in its name, in any case:

- "Won", "closedwon" and "converted" mean won.
- "Lost", "closedlost", "disqualified", "unqualified" and "junk" mean lost.
- Straight after "not", "never" or "non", a word for won means lost, and a word for lost means waiting.
- Straight after "yet", either means waiting, and so does a name with none of these words.

Any punctuation but an apostrophe separates words, so "Closed (Won)" is won and "Won't buy" is waiting. A name such as "Almost won" fools the guess, so check *A lead here is*. Statuses that you already have keep their meanings.

## Arranging the outline

Teams hold stages and statuses, and stages hold statuses. Any of the three, with all that's under it, is a **branch**. Put the rows in the order in which leads should pass through them, since a lead that moves up the outline has bounced.

Drag a row, or use *Belongs to*, which takes the place that changes the order least. Until you leave that field or change something else, it goes by where the row was before your first pick. So stepping through it with the arrow keys ends as a direct pick does.

A group's name is trimmed, and a blank one is ignored. *Ungroup* removes a group and leaves its rows in its place. A status can only be removed if no history has it.

## What the figures mean

All times are **working hours**. Those are weekdays from 9 to 5, unless you change them or add holidays in *Working hours*, and at least one day has to be a working day.

A status is **closing** if it means won or lost, and otherwise **open**. A lead's history runs from its first change until it's closed, or else to the **report's time**, which is the end of the period's To, or else the latest change. Every hour of it belongs to exactly one status.

- A **visit** is a lead's unbroken spell in a branch, so moving between two statuses inside the branch doesn't end it. Its time is that of its open statuses, and a spell with no open status is no visit.
- A visit is **complete** once the lead has left its last open status. Until then, the lead is **still waiting**.
- A complete visit was won or lost if the lead left for a closing status, whatever follows. Otherwise it **went on** if the lead moved down the outline, and **bounced back** if it moved up. A win counts as going on.
- The **median** comes from the branch's own complete visits, and is halfway between the middle two if there's an even number. **9 in 10** is the shortest time that nine in ten of them didn't exceed.
- A lead **arrives** when a visit's first open status begins. Any visit after its first is a **return**. **Age on arrival** is the median, over first visits, of all the working time since the lead's first change, closed or not.
- The **map** counts the changes from an open status in one branch straight to an open status in another, as handoffs or bounces. So reopening a closed lead is neither.

*Hoist* a team or a stage to see the delays and handoffs inside it. Five of the map's cards fit a window of 1280 px, and it says when you need to scroll sideways for more.

Select a row to list the leads behind its figures, and a lead to see its history, which includes any hours that it spent closed. A closing status has no histogram or figures. It counts the leads that stand closed in it at the report's time, and lists them by their last change, latest first.

## Deadlines

Give a status its own *Deadline in hours*, or give a stage or a team a *Deadline for each status*. An open status is held to its own, or else its stage's, or else its team's, whether that's longer or shorter. If it's a group's, the status's field stays blank, with "8 h, from Sales" beside it. A group's deadline stays with the group when a status leaves, and goes when the group is ungrouped.

A deadline applies to each visit to a status, and never to a whole visit to a stage or a team. A lead that's still waiting has missed it as soon as it has passed. The miss belongs to the team that holds the status.

A closing status has no deadline. Making a status mean won or lost drops its own, even if you only pass that choice with the arrow keys. Undo brings it back.

## Trials

Moving or ungrouping starts a **trial** if it changes the hours that any status is held to, including to or from no deadline, or changes the team of a status that has a deadline. Typing a deadline never starts one. Further moves join the same trial, and are compared with the outline from before the first.

A miss **changes hands** if its visit is a miss in both outlines, and its team differs. It's listed as late as it would be after the move. The trial also says how many misses would no longer count, and how many would be new.

*Keep* ends the trial with its moves. So does a paste, and so does any change that leaves none of those differences, even clearing a deadline. *Put back* undoes the moves, and brings back any group that you ungrouped, with its deadline. It leaves new names, new groups and deadlines that you typed, and doesn't bring back a status that you removed.

## Periods

Type *From* and *To*, and press *Apply*. Both days are included, either may be blank, and *All time* clears both. A From that's after the report's time is refused. The period is saved, and changing it doesn't end a trial. Dates that you haven't applied are forgotten at the next change, Undo or Redo.

*To* cuts the histories short, but *From* never shortens or splits a visit, or makes a return look like a first visit. If it's no later than the first change, it leaves nothing out. Otherwise it decides what's counted, in the outline, the map, the histogram, the lists and both sides of a trial:

- A complete visit counts if it ended in the period, with all its hours, its outcome, and its handoff or bounce. A lead that's waiting at the report's time counts whenever it arrived.
- Returns and ages come from arrivals in the period, though a lead's age still runs from its first change.
- A miss counts in the period in which its deadline passed, and is as late as it would be with no From.
- A closing status counts only the leads whose last change was in the period.
- The headline's slowest status and its share use only the hours inside the period.
- The top line counts the leads that changed in the period, or are waiting at its end.

If you split a period at a midnight, the parts' misses, bounces, returns and handoffs add up to the whole's. So do their complete visits, unless a lead was closed and reopened without leaving the branch. That's one visit, which can be complete in both parts.

## Over time

This table shows whether waits are getting shorter. It has a line for each week, from Monday to Sunday, or for each calendar month, with exactly what the outline would show for the selected row in that period. It covers the whole paste, whatever the period, and shows the latest 26 lines. The last stops at the latest change, and says "so far". Select a line to make it the period, with To blank for the last. A line is marked when the period has just its dates.

## Saving and Undo

Each change is saved at once, and shows in any other tab. Undo (Ctrl+Z) goes back through every change since the page was loaded, and Redo (Ctrl+Shift+Z) goes forward again. A change from another tab is one more step, and like any new change, it leaves nothing to redo.

If your saved work can't be read, the page says so and shows the example. The notice goes at the next save, which copies the unread text to "workspace.unread" in the browser's storage. The page doesn't offer it from there.

## Limits

In a paste:

- Under a title line, the lists of columns stop short. Delete the title.
- Two stray quotes swallow the rows between them, and a row with extra cells isn't reported. Check the preview's count of changes, remove stray quotes, and put quotes round any cell that has the separator in it.
- The separator is guessed, and can't be picked. If the guess is wrong, adding a header can mend it.
- A header whose date title has a digit is reported as a bad row. The other rows are still read, so ignore that, or take the digit out.
- To pick the order of day and month that's already shown, switch away and back.
- A trip out and back within one timestamp is taken for a repeat. Of Fresh, Called and Fresh, all at 10:00, the first Fresh is ignored, and any bounce with it. With dates alone, that goes for a whole day, so export the times if you can.
- That holds across exports too. A lead reads as reopened if its New and Junk are followed by an earlier export's New, with no row of another time between them.
- A paste of about 5 MB or more isn't saved, and nor is any later change. The page warns you, and works until it's reloaded. Paste fewer rows or columns.

Elsewhere:

- A deadline is from 0.01 to 100,000 hours. Anything else gets only "This isn't valid", and the old one stays.
- *All time* leaves a half-typed date, which blocks *Apply*. Finish that date or delete it.
- *Start over* removes your histories and outline, and also resets the working hours and holidays. Undo brings them all back.
- There's one calendar for everyone, and a shift can't cross midnight. Hours go by the wall clock, so an office that's open while the clocks change counts an hour too many in spring, and none of the repeated hour in autumn.
- Between two tabs, the last save wins, and an Undo is a save too. Saving the working hours or a paste replaces whatever another tab saved for them while the dialog was open.
- The tips that explain the outline's columns, and the full labels of narrow bands in a lead's history, need a pointer.
- With five or more cards on the map, an arc can pass behind another's label.

## What's proved, and what's only tested

A rule that's proved holds for every input. One that's only tested has been tried on examples, which were worked out by hand or drawn at random and compared with a slow, plain model.

The proofs start from changes that have been read, and end at the figures. It's only tested that each pasted row becomes the right change or is reported, and that the page hands the counting the right histories, deadlines and period. Saving, opening saved work, Undo and everything that's drawn are only tested too. The proofs also don't rule out a count that stops with an error.

| Rules about | Proved | Only tested |
|-|-|-|
| Picks | No guess overrules a pick, and picks are dropped just when the first line changes. | Finding that line, and that the dialog records what you pick. The guesses at the columns, the dates' order and a status's meaning. |
| Order | Changes go by their moments, and then by the export's order. The guess at *Rows run* is right if all the leads' rows run the same way, and some lead has two different times. | Reading dates, times and zones, and warning of future ones. The guess in other cases. That an export gives the same histories either way round. |
| Repeats | No change is doubled, lost or invented, and those that a lead has just once keep their order. In rows that are in order of time, the last copy is kept. A day has the order of its fullest export, if the lead has a row of another time between one export's day and the next's. | That an export gives the same figures when it's pasted twice. A day on which one export ends and the next begins. The count of repeats. |
| What a paste keeps | Your groups, deadlines and meanings stay, and the period is cleared. None of the example's deadlines is left, and a paste adds none. | That your first paste then counts as your own work. That the working hours and the rows' order stay, and new statuses get rows. |
| The outline | Each team, stage and status has one row, in your order. Moving or ungrouping loses no other row, and a move changes the team of no status outside the row that moved. | Where *Belongs to* puts a row, directly or by steps. That ungrouping keeps the rows' order. |
| Hours | Only working hours count, and no wait is negative or longer than by the wall clock. Each second of a history is in exactly one status. | |
| The figures | Visits, outcomes, medians, 9 in 10, returns, ages, leads still waiting, closed leads and the map's counts are all as described above. | The histogram, the order of lists, and which cards the map shows. That it draws a count as a bounce just when its visits bounced. |
| Deadlines | A status is held to the nearest, and it makes no difference where that was typed. Setting a group's changes no other. A closing status takes none from a group, and loses its own. The misses are exactly the visits whose deadline passed in the period, each once. | How late a miss is. What the fields accept, and that a closing status's is disabled. |
| When there's a trial | After a move, an ungrouping or a change of deadline, there's one just when some status has other hours than in its old place, or has a deadline and another team. Each move that the outline allows is made. With none open, regrouping has changed no status's hours, nor the team of one that has a deadline. No edit alters the team that a status is said to come from. *Keep* changes no row, and *Put back* restores the remembered outline. | That regrouping leaves a status's own visits as long as they were. A trial across Undo, a reload, or a saved row that becomes readable. |
| What a trial says | The misses that change hands, no longer count or are new are as described above. They explain the whole change in the count of each team that's still there. | That its counts from before the move are those that the outline showed then. |
| Periods | Which days a period has, when it's refused, and what it counts are as described above. From never shortens or splits a visit, or hides a return. | That the parts add up to the whole. Picking the slowest status, and its share. That a From before all the changes alters no figure. |
| Over time | There are at most 26 lines, with no gap or overlap, and they go back to the first change unless there are 26. | That its figures are the outline's, since they're worked out separately for speed. That weeks begin on Mondays, and months on the 1st. |

Two rules are checked as the page runs. A saved outline's nesting is checked when it's read. A status that has its own deadline, or that a lead is handed to or from, has to be in the outline, or the count stops with an error.

## The code

The page is written in Stet, whose pages are experimental.

    stet test     # runs the tests, which takes about five minutes and needs Chromium
    stet prove    # proves the claims

| In site/src | What's there |
|-|-|
| input/ | This reads a paste: its cells, dates, picks, rows, their order, and each status's likely meaning. |
| rules/ | This does the counting, on plain values. |
| workspace.stet, workspace/ | This is the value that's saved, and each way of changing it. |
| timeline.stet | This keeps the earlier workspaces for Undo. |
| state.stet | This derives all that the page shows, and every change goes through it. |
| app.stet, views/ | These draw the page. |
| page_tests/ | These are the tests that span several views, and readme.tests runs the example above. helpers/ has the steps, readings and leads that all the page's tests share. |

Other tests are beside the code that they test, and the claims are in input/, rules/ and the workspace. Keep each spec function and slow model apart from the code that it checks, however alike they look, or one slip would change both.

With 30,000 leads and 165,000 changes, a move or an Undo takes about 0.4 s in Chromium with 6 statuses, and about 2 s with 200. Reading such a paste takes several seconds.

The outline, the tables, the dialogs, the tabs, the toasts, the tooltips, the shortcuts, the file chooser and Undo are Stet's own parts. Two that might have fitted were left. extra/panes fills a parent of fixed size, while this page scrolls, and stacks on a phone. widgets/menus' Select is for options with markup, and these are plain text. The outline is extra/tree_view and not extra/data_table, since its rows nest three deep and are dragged.
