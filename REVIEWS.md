# Reviews

## 2027-01-07, at 9726563
One small bug, in the log. I found no wrong page, wrong charge, interrupted copy or panic.

### Bug: the log can leave out a held printer
In a fresh folder, with the example config:
1. Give Ann and Bo 100 credits each, and run `print ann a.pdf --document-pages 8 --paper a4 --two-sided`.
2. Desk says hello, confirms ticket 1, and is sent ticket 2.
3. Restart with desk's `two_sided` false. Desk says hello with `last_printed` 1. Hall says hello with 0, and is sent sheet 2 as ticket 3.
4. Restart with hall's `two_sided` false too. Desk says hello with `last_printed` 1, and hall with 3.

**The right answer:** desk is now free and hall is held, so the log should say `printer hall is held for an unfinished copy of job 1 by ann`. NOTES.md says that for a held printer "the log names the printer, job and member, once in each run of the worker".

**What it did:** this is the whole log of that run.

```text
ready
printer desk is held for an unfinished copy of job 1 by ann
printer desk is online
printer hall is online
```

So the operator is pointed at desk, which takes new work, while the only color printer stands idle. Bo's color job says `hall is held for an unfinished copy`, but not whose. Random days with changes of config also left held printers out of the log.

### For the owner to decide
I saw each of these. They look deliberate or follow from NOTES.md, but could hurt somebody.
- **A pause doesn't stop one long copy.** Ann paused one copy of 500 pages while its first sheet was unanswered. All 500 came out, and she paid 500.
- **A paused job can keep a printer from everyone.** A config took two sides from desk in mid-copy, Ann paused, and the config was put right. Desk stayed held, and Bo's job waited. Ann's report says only `paused`, so she can't tell that she's in the way.
- **One empty tray can stop a whole printer.** Hall ran out of A3 in mid-copy, and Bo's A4 job waited beside its full A4 tray. He's told that hall is `out_of_paper`, but not of which.
- **Taking an empty tray out of the config can lock its printer out.** Its hello still has that tray in `empty_trays`, and is refused as `unknown_tray`. Members see `offline`, and nothing is logged.
- **A job that no printer suits any more gives no sign.** With hall retired, a color job is `waiting` with no holdups, just like one that's next in line. Its credit stays reserved, and nothing is logged.
- **An offline printer keeps its unanswered sheet,** even beside an idle printer. After a cancel, that sheet's credit stays reserved until the printer is back or retired. If it's retired and the sheet had come out, the receipt doesn't name its tray.
- **Waits can still keep a printer from connecting,** against rule 9. It took 300 under a hard `ulimit -n` of 256. At the usual limits it took 4,095 clients that stayed connected, most of them after a refused `wait`.
- **A journal can lose its end without a warning.** If it's cut exactly between records, or zeroed from there on, the worker starts with the older balances and logs nothing. A cut inside a record is logged, as NOTES.md says. If both journal files are gone, it starts with no accounts.
- **A kiosk that asks ahead can be dropped before it can read.** With 20,000 open jobs, four `status` lines in one write passed the 16 MiB limit, and none was answered.

### What else I tried
- **2,800 random days through the built worker,** about 175,000 sheets, against a model of my own. They had every layout, color pages, jams, empty trays, lost connections, pauses, cancels, failures, kills and changes of config. Pages, colors, charges and trays matched, and every job ended once all was put right. They didn't check turns.
- **Odd input:** page ranges, numbers, names and keys on the command line, and JSON that's malformed, doubled, deeply nested or too long.
- **Callers:** 30 at once with one key, 30 racing for one balance, a stranger's job and ticket, a repeated ticket, and a printer that connects twice.
- **The folder:** a journal damaged or cut at every byte, or replaced, overwritten or removed while in use; a write that fails; a second worker, also through a link; signals; bad configs; and the folders of two earlier releases, in mid-copy.
- **Size:** 100,000 copies took 13 s, 20,000 queued jobs 13 s, and a booklet of 75,000 ranges 6 s. Restarts after them took under 0.1 s. A status of 21 MB arrived whole.

### What the claims permit
In a scratch copy, `stet prove` passed with these four slips at once. I didn't run the tests on them. The program has none of them.
- A copy with no sheet out never leaves a jammed or empty printer.
- Holdups are worked out as if a connected printer were offline.
- A right `printed` is refused before it reaches the code that's proved to accept it.
- A `print` is answered with another of that member's jobs.
