# Where Leads Sit Waiting

Marketing says that it passes leads on within a day. Sales says that they arrive a week old. This page shows where the time goes, from the leads' own histories, and counts it all again whenever you regroup the statuses. It has no server, and keeps your work in the browser.

## Using it

It opens on an invented company. Press **Try it under Marketing** to see the idea, and then:

1. **Paste histories**, or open a CSV file, with one row for each change: the lead, the date and the status that it entered. The page guesses the columns, and reports the rows that it can't read, and how many are repeats. A paste can have up to 200 different statuses. Pasting again replaces the histories, and keeps what you've grouped.
2. **Nest the statuses** under stages and teams, by dragging or with *Belongs to*, in the order in which leads should pass through them. Give a status a response deadline, or say that it means won or lost.
3. **Hoist** a team or a stage to see the delays and handoffs inside it. The map says when it has more cards than fit, and scrolls sideways.
4. **Move a status** that has a deadline to another team. The page shows which misses would change hands, until you keep the move or put it back.

Select a row to list the leads behind its figures, and a lead to see its history. Undo takes back any change until the page is reloaded.

## How it counts

- A status is **closing** if it means won or lost, and otherwise **open**. Hours in a closing status show under that status in the lead's history, but are in no visit's time. Its row says how many leads stand closed in it at the report's time.
- A **visit** is an unbroken spell in a status, a stage or a team, and its time is that of its open statuses. A spell with no open status is no visit, so a lead that enters a branch only by being closed isn't in its median.
- A lead **arrives** when the visit's first open status begins. Its age then is all the working time since its first change, closed or not.
- A visit is **complete** once the lead has left its last open status. It was won or lost if that was for a closing status, whatever follows. Otherwise it **went on** if the lead moved down the outline, and **bounced back** if it moved up. Won visits count as going on. Leaving a closing status is never a bounce or a handoff. Any visit after a lead's first is a **return**.
- A **deadline** belongs to a status, and its misses to the team that holds that status. A lead that's still waiting has missed it as soon as it has passed.
- All times are **working hours**: weekdays from 9 to 5, unless you change that or add holidays. There's one calendar for everyone, and a shift can't cross midnight. A time that names its zone is moved to the device's, and a date alone means the start of that day.
- A history runs from the lead's first change until it's closed, or else to the latest change in the paste, or to a date that you choose. Changes with the same time keep the order of the export, whichever way that runs.
- Rows with the same lead, moment and status are one change, however the date or the status's case is written, so exports may overlap. The last in the lead's history is kept, and the others are **repeats**. A real trip out and back within one timestamp can't be told from a repeat, and is treated as one: of Fresh, Called and Fresh, all at 10:00, the first Fresh is ignored. With dates alone, that goes for a whole day. A second export's header is reported as a row that can't be read, and changes no figure.

## The rules, and what's proved

| Rule | Proved for every input | Only tested |
|-|-|-|
| Moving between two statuses inside a branch never counts as leaving it | Consecutive stays in a branch are joined for as long as they last, and no visit leaves for a status inside its branch. | Whether a visit went on, bounced, was won or was lost. The counts of returns and handoffs, and the age on arrival. |
| Closed hours never lengthen a visit, and reopening is never a bounce | A branch's visits add up to just the time spent in its open statuses, and each begins with one of those. Every bounce or handoff is a change from an open status straight to another. | That no bounce or handoff is missed. Counting the leads that stand closed, and drawing a lead's history. |
| Each branch's median comes from its own complete visits | It's worked out from those visits alone, and at most half of them lie on either side of it. | Taking the midpoint of the middle two, and the "9 in 10" figure. |
| Leads still waiting are shown separately | A visit is waiting just when its lead has neither left nor been closed, and it's never in the median visit. Every visit is counted in one way, and a lead is closed just when its last status is a closing one. | |
| Every hour of a history belongs to exactly one status | Each second is in exactly one stay. Each stay begins at a real change, no other change interrupts it, and their working times add up to the whole. | Which of several changes with the same time came last. |
| An export that's pasted twice over gives the same figures | No lead is left with the same change twice, and the step that drops repeats loses no other change and invents none. | That the figures are the same: reading two spellings as one, keeping the last copy, and guessing the columns and the export's direction. The count of repeats. |
| Only working hours count | A second counts just when it's in opening hours, on a workday that isn't a holiday. No wait is negative, or longer than on the calendar. | |
| A move shows which misses would be someone else's | A status's misses are exactly its visits that ran over. Those that change hands are exactly the ones whose team differs, and a status that didn't move keeps its team. Moving or ungrouping loses no other row of the outline. | Gathering the misses of all the statuses, and remembering the outline from before the move. |

The proofs cover calls that return. The rest of reading a paste, saving, Undo and everything that's drawn are only tested. The page's tests read its figures back for a few leads, whose answers were worked out by hand, starting from site/src/office.tests. Visits and repeats are also compared with slow models, on drawn histories. The map's labels are measured against its arcs for up to four cards. With more, an arc can pass behind another's label.

## The code

It's written in Stet, whose pages are experimental, and has only been tried in Chromium.

    stet run --watch    # serves the page, and needs Node 22.15 or later
    stet test           # runs the tests, and needs Chromium too
    stet prove          # proves the claims

In site/src, rules/ has the counting and its claims, input/ reads a paste, workspace.stet is what's saved, state.stet derives the rest, and views/ draws it.

The outline, the tables, the dialogs, the tabs, the toasts, the tooltips, the shortcuts, the file chooser and Undo are Stet's own parts. Two that might have fitted were left. extra/panes fills a parent of fixed size, while this page scrolls, and stacks on a phone. widgets/menus' Select is for options with markup, and these are plain text. The outline is extra/tree_view and not extra/data_table, since its rows nest three deep and are dragged.
