# Reviews

## 9 January 2027, at 8ec2b35

I tried the built page in Chromium, with a real pointer and keys.

- **The counting.** I wrote a separate model from README.md, and compared it with the page after each of 1,360 random steps: moves, all three kinds of deadline, meanings, new groups, ungrouping, periods, working hours, Undo and reloads. The outline, Over time and the trial's counts of misses always agreed. A trial was open at 383 of those steps.
- **Deadlines.** Odd numbers, and one that's typed and then left for another row, a drag or Undo.
- **Pastes.** Some 50 spellings of a date, the years 0 and 9999, byte order marks, mixed line ends, quotes, title lines, odd names, and the same export twice.
- **Saved work.** Replacing it and getting it back, two tabs, 165,000 changes, and 200 statuses. No step took as long as 5 s.

### Bugs

**1. A picked order of day and month is overruled by a later edit, with no warning.** Paste these rows, in which the last date is mistyped, pick *Day first*, and use them:

    Lead,Changed,Status
    Acme,02/11/2026 09:00,New
    Acme,03/11/2026 09:00,Called
    Bolt,11/13/2026 09:00,New

Line 4 is reported, and New's median is 8 h. Now open *Paste histories* again, add `Acme,04/11/2026 09:00,Won` at the end, and use that.

- Right: it's still *Day first*, and New and Called each have a median of 8 h. README.md says that what you pick "lasts until its first line changes". That line is the same, and the new row says nothing about the order.
- Seen: the field goes back to *Month first*, and the warning about line 4 goes. Acme's dates become 11 February, 11 March and 11 April, so New's median is 160 h and Called's is 184 h. Only the field and the preview's range of dates show it. It takes an export whose other days are all 12 or less.

**2. Under a title line, the right column can't be picked.** Paste this:

    Lead history report
    Owner,Changed,Status,Lead
    Jo,2026-11-02,New,Acme
    Jo,2026-11-03,Won,Acme
    Jo,2026-11-03,New,Bolt

- Right: each list offers all four columns, since README.md says to check the guessed ones. With column 4 for the lead and 3 for the status, that's two leads, and one is won.
- Seen: the page guesses column 1 for the lead, and *Lead column* offers nothing but "1: Lead history report". So the most that can be had is one lead, Jo, and "0 leads closed as won". Likewise, with a title above `Lead,Changed,Source,Status` and 180 rows, it takes Source for the status, and doesn't offer column 4. The way out is to delete the title, which nothing suggests.

### For the owner to decide

I saw each of these. They look deliberate, or README.md names them, but they could hurt.

- **Clearing a deadline can end a trial, and keep its move.** With TICKET.md's rows, give Sales 3 hours and move Queue to Marketing. Clear Sales' deadline, press Enter, and then give it 4. The trial and *Put back* are gone, and Queue stays in Marketing, though nobody pressed *Keep*. Clearing a status's own does the same. Undo brings it back, but "Using it" says that a trial lasts "until you keep the move or put it back".
- **A move within a team changes its misses with no trial.** Give Sales 3 hours and a stage in it 100, and move Queue into that stage. Sales goes from 6 misses to 2, and nothing says so.
- **A paste of the size that README.md times may not be saved.** 165,000 changes to 30,000 leads, with short ids, came to 5.4 MB, which is more than the browser keeps. The page says "Your changes couldn't be saved on this device", but not why, and saves no later grouping or deadline either. A reload shows the paste from before. The limits don't mention a size.
- **With dates alone, exports that are pasted together can reopen a lead.** `A,2026-11-02,New` and `A,2026-11-02,Junk`, followed by an earlier export's `A,2026-11-02,New`, leave A waiting in New. So do two daily exports that each run newest first, until *Rows run* is corrected: Called and New on the 2nd, and then Lost and Demo on the 3rd, leave it waiting in Demo.
- **With dates alone, a trip out and back within a day is lost.** Fresh, Called and Fresh on one day read as Called and then Fresh, with "1 repeat", and no bounce or return.
- **Holidays can go unannounced.** *Start over* removes them, though it names only the histories and the outline. Saving *Working hours* in one tab removes a holiday that another tab added while the dialog was open.
