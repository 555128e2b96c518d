# Reviews

## 9 January 2027, at 8ec2b35

I tried the built page in Chromium, with a real pointer and keys.

- **The counting.** I wrote a separate model from README.md, and compared it with the page after each of 1,360 random steps: moves, all three kinds of deadline, meanings, new groups, ungrouping, periods, working hours, Undo and reloads. The outline, Over time and the trial's counts of misses always agreed. A trial was open at 383 of those steps.
- **Deadlines.** Odd numbers, and one that's typed and then left for another row, a drag or Undo.
- **Pastes.** Some 50 spellings of a date, the years 0 and 9999, byte order marks, mixed line ends, quotes, title lines, odd names, and the same export twice.
- **Saved work.** Replacing it and getting it back, two tabs, 165,000 changes, and 200 statuses. No step took as long as 5 s.

### Bugs

**1. A picked order of day and month is overruled by a later edit, with no warning.** Paste these rows, in which the last date is mistyped, pick *Day first*, and use them:

    Lead,Changed,Status
    Acme,02/11/2026 09:00,New
    Acme,03/11/2026 09:00,Called
    Bolt,11/13/2026 09:00,New

Line 4 is reported, and New's median is 8 h. Now open *Paste histories* again, add `Acme,04/11/2026 09:00,Won` at the end, and use that.

- Right: it's still *Day first*, and New and Called each have a median of 8 h. README.md says that what you pick "lasts until its first line changes". That line is the same, and the new row says nothing about the order.
- Seen: the field goes back to *Month first*, and the warning about line 4 goes. Acme's dates become 11 February, 11 March and 11 April, so New's median is 160 h and Called's is 184 h. Only the field and the preview's range of dates show it. It takes an export whose other days are all 12 or less.

**2. Under a title line, the right column can't be picked.** Paste this:

    Lead history report
    Owner,Changed,Status,Lead
    Jo,2026-11-02,New,Acme
    Jo,2026-11-03,Won,Acme
    Jo,2026-11-03,New,Bolt

- Right: each list offers all four columns, since README.md says to check the guessed ones. With column 4 for the lead and 3 for the status, that's two leads, and one is won.
- Seen: the page guesses column 1 for the lead, and *Lead column* offers nothing but "1: Lead history report". So the most that can be had is one lead, Jo, and "0 leads closed as won". Likewise, with a title above `Lead,Changed,Source,Status` and 180 rows, it takes Source for the status, and doesn't offer column 4. The way out is to delete the title, which nothing suggests.

### For the owner to decide

I saw each of these. They look deliberate, or README.md names them, but they could hurt.

- **Clearing a deadline can end a trial, and keep its move.** With TICKET.md's rows, give Sales 3 hours and move Queue to Marketing. Clear Sales' deadline, press Enter, and then give it 4. The trial and *Put back* are gone, and Queue stays in Marketing, though nobody pressed *Keep*. Clearing a status's own does the same. Undo brings it back, but "Using it" says that a trial lasts "until you keep the move or put it back".
- **A move within a team changes its misses with no trial.** Give Sales 3 hours and a stage in it 100, and move Queue into that stage. Sales goes from 6 misses to 2, and nothing says so.
- **A paste of the size that README.md times may not be saved.** 165,000 changes to 30,000 leads, with short ids, came to 5.4 MB, which is more than the browser keeps. The page says "Your changes couldn't be saved on this device", but not why, and saves no later grouping or deadline either. A reload shows the paste from before. The limits don't mention a size.
- **With dates alone, exports that are pasted together can reopen a lead.** `A,2026-11-02,New` and `A,2026-11-02,Junk`, followed by an earlier export's `A,2026-11-02,New`, leave A waiting in New. So do two daily exports that each run newest first, until *Rows run* is corrected: Called and New on the 2nd, and then Lost and Demo on the 3rd, leave it waiting in Demo.
- **With dates alone, a trip out and back within a day is lost.** Fresh, Called and Fresh on one day read as Called and then Fresh, with "1 repeat", and no bounce or return.
- **Holidays can go unannounced.** *Start over* removes them, though it names only the histories and the outline. Saving *Working hours* in one tab removes a holiday that another tab added while the dialog was open.

## 9 January 2027, at 436dff8

The code is the same as above, so I tried what that review left out, again in Chromium.

- **The rest of the page.** A separate model agreed with the map, the headline, the top line, the histogram and the lists of waiting, bounced and complete visits after each of 640 random steps: drags, moves, periods and hoists. So did 161 leads' histories.
- **Using it.** The keyboard, drops at the edges of rows and inside a hoisted branch, paging and search, a dialog over a dialog, a German browser, and a phone's width.
- **Saved work.** Builds of b902d2b, b13adf1 and 10dedd7 each saved a trial and a holiday, which opened in this one with the same figures. I also tried the ends of Undo.
- **Pastes.** Separators inside cells, stray quotes, headers, 60 columns, and 100,000 changes that were taken for 3 leads. No step took as long as 7 s.

### Bugs

**1. Undo is lost without a reload, and replaced work with it.** Paste TICKET.md's rows and group them, and open the page in a second tab. In the first, press *Start over* and confirm. In the second, select a line in *Over time*.

- Right: Undo in the first tab still reaches the histories and the outline. README.md says that "Undo takes back any change until the page is reloaded", and its limit on two tabs says nothing of Undo.
- Seen: the first tab's Undo is disabled, and the second's goes back only to the example. The work is gone, with no notice.
- It happens in one tab too. Paste over your histories, and then make 100 changes, such as *Move down* and *Move up* in turn. Undo stops after those 100, and the earlier histories can't be had. A paste may have 200 statuses to group, at one step or more each.

**2. Picking *Belongs to* with the arrow keys reorders the outline, and invents bounces.** On the example, select Routing queue, put the focus on *Belongs to* without opening it, and press Up four times, to reach "Marketing".

- Right: what picking "Marketing" directly gives. Routing queue goes after Qualify, and Qualify and Scoring have 0 bounces. README.md says that *Belongs to* "takes the place that changes that order least".
- Seen: it goes between Capture and Qualify. Qualify and Scoring each have 228 bounces, and Scoring's *Went on* falls from 100% to 8%. The trial's panel is the same either way.
- Pressing Down and then Up, which ends on the value that it began with, leaves Routing queue below Assigned to rep. All 222 of its complete visits are then bounces, and there's no trial to put back. Undo mends both, a key at a time.

**3. A header is reported as a bad row if its date's title has a digit.** Paste this twice over:

    Lead,Changed (UTC+1),Status
    Acme,2026-11-02 09:00,New
    Acme,2026-11-03 09:00,Called
    Bolt,2026-11-03 09:00,New

- Right: no row is reported. README.md says that a row that repeats the header "is skipped and isn't reported".
- Seen: "2 rows will be left out", which are lines 1 and 5. The three changes are read.

**4. *All time* doesn't clear a date that's half typed.** Type just a month and a day in *To*, and press *All time*. Then type a whole date in *From*, and press *Apply*.

- Right: To is blank, since "*All time* clears both", and the period starts at From.
- Seen: To keeps the month and the day, so the browser refuses *Apply* for an incomplete date.

### For the owner to decide

- **Two stray quotes swallow the rows between them, with no warning.** Ditto marks do it, as below, and so does a note that opens a quote with a later one that ends in `27"`. The preview has 3 changes and reports no row, and Acme is waiting in Called instead of won. It's valid CSV for a cell of two lines, but nothing says that a cell took in a row.

      Lead,Changed,Status,Owner
      Acme,2026-11-02 09:00,New,Jo
      Acme,2026-11-03 09:00,Called,"
      Acme,2026-11-04 09:00,Won,"
      Bolt,2026-11-05 09:00,New,Al

- **A row with more cells than the header isn't reported.** Under `Lead,Changed,Status`, the unquoted statuses `Closed, won` and `Closed, lost` are read as one status.
- **The separator can't be picked.** With no header, tab-separated rows such as `Acme, Inc.`, `Nov 2, 2026, 9:00 AM` and `New` are split at their commas, and none can be read. A header mends it.
- **A guessed meaning isn't in the preview.** "Lost contact - retrying" is taken for lost, and "To be converted" and "Almost won" for won, so their leads leave *Still waiting*. "Closed (Won)" and "Closed/Lost" are taken for open, so theirs go on waiting. Only their rows in the outline show it.
- **Setting a status to won and straight back to waiting drops its own deadline.** Routing queue's 16 hours go, with no notice. README.md says so only in its table of proofs.
