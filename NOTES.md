# Notes

## Rules that must always hold
1. I pay for each sheet that a printer confirmed, once, and for nothing else, even if the worker or the printer restarts.
2. Credit that was reserved and not used comes back to me, and I can never spend more than I was given.
3. Every copy has each page that I asked for exactly once, in order, with the right back on each front, and a folded booklet reads in order. After a jam or a restart it goes on from the first sheet that wasn't confirmed.
4. Nobody else's sheets land in the middle of my copy: none comes between one of its sheets and the next at a printer, whatever happens to the config. But a printer is known only by its name, so each needs its own, and renaming is sure to be safe only between copies.
5. A long job doesn't hold me up: at a printer that can do my job, each other member gets at most one turn before mine.
6. My job only goes to a printer that has its paper, its color, its two sides and its layout.
7. I'm told every tray that holds my work, and what it cost.
8. If my job fails, I pay only for confirmed sheets, the rest comes back, and no more of it is sent.
9. Members who wait never keep a printer from connecting.
10. I pay the color price for just the confirmed sides that were sent as color, and the mono price for the other printed ones.
11. A finished job costs just what it would have been quoted when it was accepted.
12. Pausing and resuming never change which pages I get, or what they cost.
13. Once my job is `paused`, none of it is sent to a printer until I resume it.
14. A job whose first sheet never comes out doesn't keep me from my turn. But a printer keeps only one count of lost sheets, so two members' always-jamming jobs can keep me waiting for as long as two printers keep swapping them.
15. The log names every printer that's held, and whose job it's held for.

## Other rules

### Orders
- Page ranges have to go upward without overlapping. Selected pages fill their places in order, even across a gap, and each copy starts on a new sheet.
- A job with any color side needs a color printer for every sheet. One with none is a black and white job, even if it names color pages. A booklet needs a two-sided printer, even if it has a single page.
- With a true `color`, any `color_pages` are a `color_conflict`, even if they're badly written.
- A quote is refused as a `print` would be for its pages, its options or lack of a suitable printer. It doesn't hold the price for a later `print`.
- A key belongs to one member, and is kept for good. Using it for a different request is refused, and a refused request doesn't use it up. Another layout or other color pages make a different request, even if those pages aren't selected, but a booklet's `two_sided` doesn't. Pages are compared range by range, so `1-2` isn't `1,2`.

### Turns and trays
- Each printer keeps its own order of members, and a member's own jobs take turns too. Printers that are free at the same moment are offered work in the config's order, so list the plain ones first.
- A job's copies may be spread over several printers. Consecutive jobs go round a printer's output trays. When a paper tray runs out, printing goes on from another with the same paper.
- A member keeps their turn if a copy leaves a printer before any of it is out, unless that was for the third lost sheet in a row. If any of it is out, the turn counts.

### Sheets that don't come out
- A sheet that a printer hasn't answered for stays with that printer, however long it's silent or offline, so that it's never printed twice. The member can cancel and send the job again. Only retiring or renaming the printer writes the sheet off. It's then free, and is printed again even if it had come out.
- A printer's count of lost sheets is for a member, so it goes on from one of their jobs to the next, and the log names the last. It begins again after the third, after a confirmed sheet, when another member's sheet is sent there, and when the worker starts. An `empty`, an `unprintable` or a `jammed` with no ticket neither adds to it nor ends it.
- After a cancel or a failure, a sheet that was already sent stays reserved, and the job is `canceling` or `failing`, until its printer answers or says hello again. It ends as `canceled` or `failed` even if that sheet was its last. A printer that says `unprintable` goes on to other work at once.

### Changes of config
- A copy that its printer can no longer do moves on once that printer has answered for its sheet. A job that no printer suits waits until one does, or until it's canceled.
- A printer is held from when a config takes its half-printed copy away until it gets that copy back, another printer confirms a later sheet of it, or its job is canceled or fails. That lasts through restarts, retirement and pauses. Meanwhile it does no other work, not even another held printer's copy, so swapping two printers' abilities in mid-copy holds both. It gets the copy back, ahead of any other work, once the config lets it finish, no other printer has the copy, and the job has no pause. The log names each held printer in the config once for each copy in each run of the worker.
- A copy may return to a printer that has gone on to other work, if a sheet of it came out elsewhere meanwhile. That tray then has two parts of the copy.
- A retired printer has *left* a copy if it confirmed that copy's latest sheet. Of those that a new printer could take when it's free, it takes the lowest-numbered copy of the lowest-numbered job, and otherwise it chooses as any printer does. That counts as the member's turn there. It gives nobody two turns in a row while someone else waits, even if the first printed nothing.

### Reports and waits
- A `waiting` job's holdups are the printers in the config that suit it or are held for it, in the config's order. Each one's trouble is the first that applies of `offline`, `jammed`, `held` and `out_of_paper`. The last means that every tray with this job's paper is empty, or that the printer has stopped partway through another copy for lack of paper. Being busy is no trouble, and nor is being held for this job if the printer can go on with it at once. A job in any other state names the trouble at the printers that have its copies.
- A `print` or a `resume` is answered before any printer takes the job up, so its answer may say `waiting` beside a free printer.
- A connection counts once toward the limit on waits, however many it has, until it's closed or they're all answered. A `wait` for a job that has ended is always answered, however old the job is.
- After a `too_many_waits`, the client can still read the refusal and all earlier answers. Its writes are ignored for up to two seconds, and then fail. In a crowd they fail sooner, since only an eighth of the worker's connections may linger like that. Other refusals keep their connection.

### The folder
- If the folder already exists and is open to others, the worker logs a warning and starts.
- The journal keeps every entry for good, and all of it is read at startup. If it's cut short inside a record, or its last record is damaged, that looks like a crash, so the worker logs it and goes on from the last whole record. Damage before that stops it from starting.
- An earlier release's journal opens. If that release gave a held printer other work, the printer gives it up once it has answered for its sheet, unless some of it came out, in which case the printer is no longer held.
- An earlier release refuses a folder that has used something that it lacks: a turn that was ended by lost sheets, a copy that a new printer took over, or a pause. Those from before layouts refuse it once this release has accepted a job.

### Sizes
- Names are 1 to 100 of a-z, 0-9, `-`, `_`, `.` and `@`. A document's name is 1 to 4,096 bytes of UTF-8.
- The limits are a million pages, a million copies, 1,000 credits a side, 10^15 credits ever given to an account, and 1 MiB in a line. A client that leaves 16 MiB of answers unread, or reads none for a minute, is dropped.
