# Notes

## Rules that must always hold
1. I pay for each sheet that a printer confirmed, once, and for nothing else, even if the worker or the printer restarts.
2. Credit that was reserved and not used comes back to me, and I can never spend more than I was given.
3. Every copy has each page that I asked for exactly once, in order, with the right back on each front, and a folded booklet reads in order. After a jam or a restart it goes on from the first sheet that wasn't confirmed.
4. Nobody else's sheets land in the middle of my copy: none comes between one of its sheets and the next at a printer, whatever happens to the config. But a printer is known only by its name, so each needs its own, and renaming is sure to be safe only between copies.
5. A long job doesn't hold me up: at a printer that can do my job, each other member gets at most one turn before mine.
6. My job only goes to a printer that has its paper, its color, its two sides and its layout.
7. I'm told every tray that holds my work, and what it cost.
8. If my job fails, I pay only for confirmed sheets, the rest comes back, and no more of it is sent.
9. Members who wait never keep a printer from connecting.
10. I pay the color price for just the confirmed sides that were sent as color, and the mono price for the other printed ones.
11. A finished job costs just what it would have been quoted when it was accepted.
12. Pausing and resuming never change which pages I get, or what they cost.
13. Once my job is `paused`, none of it is sent to a printer until I resume it.
14. A job whose first sheet never comes out doesn't keep me from my turn. But a printer keeps only one count of lost sheets, so two members' always-jamming jobs can keep me waiting for as long as two printers keep swapping them.
15. The log names every printer that's held, and whose job it's held for.

## Other rules
- There's no sign-in. Members are meant to reach the worker through a kiosk or a portal that knows who they are. If its folder already exists and is open to others, the worker logs a warning and starts.
- Each real printer needs an adapter for README.md's protocol. The worker never opens a document. It passes on the document's name, and takes the member's word for its length.
- A printed side costs its paper's color or mono price once, however many pages it holds, and a blank back is free. A side is in color if its job has `color`, or any page on it is a color page.
- A job with any color side needs a color printer for every sheet. One with none is a black and white job, even if it names color pages.
- A booklet is two-sided whatever `two_sided` says, so even one of a single page needs a two-sided printer.
- Page ranges have to go upward without overlapping. Selected pages fill their places in order, even across a gap, and each copy starts on a new sheet.
- A job is refused unless some printer in the config could do it, and its member can pay for all of it. It keeps both prices that it was accepted at.
- A quote is refused as a `print` would be for its pages, its options or lack of a suitable printer. It doesn't hold the price for a later `print`.
- A command exits with 2 for an unknown `--layout`, as for any mistyped option. In a message it's `malformed`.
- With a true `color`, any `color_pages` are a `color_conflict`, even if they're badly written.
- A member's first `credit` opens their account. Names are 1 to 100 of a-z, 0-9, `-`, `_`, `.` and `@`. A document's name is 1 to 4,096 bytes of UTF-8.
- Each printer keeps its own order of members, and a member's own jobs take turns too. Printers that are free at the same moment are offered work in the config's order, so list the plain ones first.
- A job's copies may be spread over several printers. It keeps to one output tray at each, unless a new config takes that tray away. Consecutive jobs go round a printer's trays.
- When a tray runs out, printing goes on from another with the same paper.
- If a jam or an empty tray stops a copy before its first sheet is out, any suitable printer may take it, and its member keeps their turn, unless that was the third lost sheet in a row.
- A printer's count of lost sheets is for a member, so it goes on from one of their jobs to the next, and the log names the last. Another member's sheet ends it just by being sent. An `unprintable`, or a `jammed` with no ticket, leaves it as it is.
- A half-printed copy waits out a jam or an empty tray, so that it ends up in one piece. It moves only if the config retires its printer, or takes away an ability that it needs.
- A sheet that a printer hasn't answered for stays with that printer, however long it's silent or offline, so that it's never printed twice. The member can cancel and send the job again.
- Tickets go upward, and skip the one that a printer's hello named. So a printer that was used with an earlier folder needn't be reset.
- A cancel can stop a copy partway. A sheet that was already sent stays reserved, and the job is `canceling`, until its printer answers or says hello again. It ends as `canceled` even if that sheet was its last.
- A job with a pause begins no copy. It's `pausing` while any printer has a copy of it, even a printer that's jammed, out of paper or offline. If a copy's first sheet doesn't come out, it isn't sent again until the job is resumed, and its member keeps their turn as after a jam.
- If the config takes a half-printed copy from its printer, no printer takes it up while its job has a pause.
- A sheet that's `unprintable` is free, and its printer goes on to other work at once. Its job stops at every printer just as on a cancel, but is `failing` and then `failed`, and its report has the printer and the reason. The first cancel or failure stands.
- A `resume`, like a `print`, is answered before any printer takes the job up, so its answer may say `waiting` beside a free printer.
- A `waiting` job's holdups are about the printers in the config that suit it or are held for it. If all of those have trouble, it names them all in the config's order, and otherwise none. Being busy is no trouble, and nor is being held for this job if the printer can go on with it at once, as after a resume. A job in any other state names the trouble at the printers that have its copies.
- For a `waiting` job, a printer's trouble is the first that applies of `offline`, `jammed`, `held` and `out_of_paper`. The last means that every tray with this job's paper is empty, or that it has stopped partway through another copy for lack of paper.
- To retire a printer, take it out of the config and restart. Its unanswered sheet is free, and another printer goes on from that sheet. A job that no remaining printer suits waits until one does, or until it's canceled.
- A retired printer has *left* a copy if it confirmed that copy's latest sheet. A new printer that can't take the copy when it's free, as when the job has a pause, chooses as any other does. Of one job's copies it takes the lowest-numbered. It gives nobody two turns in a row while someone else waits, even if the first turn printed nothing.
- If a new config leaves a printer without the paper, color, sides or layouts for its copy, the copy moves on once that printer has answered for its sheet. If any of it is out, that counts as its member's turn there.
- A printer whose latest confirmed sheet belongs to an unfinished copy gets no other work until that copy is finished there, a later sheet of it is confirmed at another printer, or its job is canceled or fails. That lasts through restarts and retirement. If it no longer has the copy, it's *held*, and the log names the printer, job and member, once in each run of the worker for that printer and copy. A retired printer isn't logged.
- A held printer doesn't finish another's copy either. So if a config swaps two printers' abilities in mid-copy, both stay held until the config changes again or a job is canceled.
- A copy may return to a printer that has gone on to other work, if a sheet of it came out elsewhere meanwhile. That tray then has two parts of the copy.
- If an earlier release gave a held printer other work, it gives that up once it has answered for its sheet. But if any of that work came out, the copy was already interrupted, and the printer isn't held for it.
- If a printer is put back in the config, or gets the ability back, its half-printed copy is its own again and goes on first, unless another printer has it or has printed more of it. If its job has a pause, the printer stays held until the resume. A sheet that was written off is printed again, even if it had come out.
- A key belongs to one member, and is kept for good. Using it for a different request is refused, and a refused request doesn't use it up. Another layout or other color pages make a different request, even if those pages aren't selected. Both lists of pages are compared range by range, so `1-2` isn't `1,2`. A booklet's `two_sided` makes no difference.
- After a `too_many_waits`, the client's writes are ignored for up to two seconds, and then fail. In a crowd they fail sooner, since only an eighth of the worker's connections may linger like that.
- `status` lists a member's open jobs and their latest 20. `wait` gives the receipt of any job.
- The journal keeps every entry for good, and all of it is read at startup. If it's cut short or its last record is damaged, that looks like a crash, so the worker logs it and goes on from the last whole record. Damage before that stops it from starting. An earlier release's journal opens, but once lost sheets have cost a member a turn, or a new printer has taken a copy over, every earlier release refuses the folder. Those from before pauses refuse it once a job has been paused, and those from before layouts once this one has accepted a job.
- The sizes are generous: a million pages, a million copies, 1,000 credits a side, 10^15 credits ever given to an account, 1 MiB in a line and 4,096 connections. A client that leaves 16 MiB of answers unread, or reads none for a minute, is dropped.
