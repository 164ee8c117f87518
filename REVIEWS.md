# Reviews

## 2027-01-07, at 9726563
One small bug, in the log. I found no wrong page, wrong charge, interrupted copy or panic.

### Bug: the log can leave out a held printer
In a fresh folder, with the example config:
1. Give Ann and Bo 100 credits each, and run `print ann a.pdf --document-pages 8 --paper a4 --two-sided`.
2. Desk says hello, confirms ticket 1, and is sent ticket 2.
3. Restart with desk's `two_sided` false. Desk says hello with `last_printed` 1. Hall says hello with 0, and is sent sheet 2 as ticket 3.
4. Restart with hall's `two_sided` false too. Desk says hello with `last_printed` 1, and hall with 3.

**The right answer:** desk is now free and hall is held, so the log should say `printer hall is held for an unfinished copy of job 1 by ann`. NOTES.md says that for a held printer "the log names the printer, job and member, once in each run of the worker".

**What it did:** this is the whole log of that run.

```text
ready
printer desk is held for an unfinished copy of job 1 by ann
printer desk is online
printer hall is online
```

So the operator is pointed at desk, which takes new work, while the only color printer stands idle. Bo's color job says `hall is held for an unfinished copy`, but not whose. Random days with changes of config also left held printers out of the log.

### For the owner to decide
I saw each of these. They look deliberate or follow from NOTES.md, but could hurt somebody.
- **A pause doesn't stop one long copy.** Ann paused one copy of 500 pages while its first sheet was unanswered. All 500 came out, and she paid 500.
- **A paused job can keep a printer from everyone.** A config took two sides from desk in mid-copy, Ann paused, and the config was put right. Desk stayed held, and Bo's job waited. Ann's report says only `paused`, so she can't tell that she's in the way.
- **One empty tray can stop a whole printer.** Hall ran out of A3 in mid-copy, and Bo's A4 job waited beside its full A4 tray. He's told that hall is `out_of_paper`, but not of which.
- **Taking an empty tray out of the config can lock its printer out.** Its hello still has that tray in `empty_trays`, and is refused as `unknown_tray`. Members see `offline`, and nothing is logged.
- **A job that no printer suits any more gives no sign.** With hall retired, a color job is `waiting` with no holdups, just like one that's next in line. Its credit stays reserved, and nothing is logged.
- **An offline printer keeps its unanswered sheet,** even beside an idle printer. After a cancel, that sheet's credit stays reserved until the printer is back or retired. If it's retired and the sheet had come out, the receipt doesn't name its tray.
- **Waits can still keep a printer from connecting,** against rule 9. It took 300 under a hard `ulimit -n` of 256. At the usual limits it took 4,095 clients that stayed connected, most of them after a refused `wait`.
- **A journal can lose its end without a warning.** If it's cut exactly between records, or zeroed from there on, the worker starts with the older balances and logs nothing. A cut inside a record is logged, as NOTES.md says. If both journal files are gone, it starts with no accounts.
- **A kiosk that asks ahead can be dropped before it can read.** With 20,000 open jobs, four `status` lines in one write passed the 16 MiB limit, and none was answered.

### What else I tried
- **2,800 random days through the built worker,** about 175,000 sheets, against a model of my own. They had every layout, color pages, jams, empty trays, lost connections, pauses, cancels, failures, kills and changes of config. Pages, colors, charges and trays matched, and every job ended once all was put right. They didn't check turns.
- **Odd input:** page ranges, numbers, names and keys on the command line, and JSON that's malformed, doubled, deeply nested or too long.
- **Callers:** 30 at once with one key, 30 racing for one balance, a stranger's job and ticket, a repeated ticket, and a printer that connects twice.
- **The folder:** a journal damaged or cut at every byte, or replaced, overwritten or removed while in use; a write that fails; a second worker, also through a link; signals; bad configs; and the folders of two earlier releases, in mid-copy.
- **Size:** 100,000 copies took 13 s, 20,000 queued jobs 13 s, and a booklet of 75,000 ranges 6 s. Restarts after them took under 0.1 s. A status of 21 MB arrived whole.

### What the claims permit
In a scratch copy, `stet prove` passed with these four slips at once. I didn't run the tests on them. The program has none of them.
- A copy with no sheet out never leaves a jammed or empty printer.
- Holdups are worked out as if a connected printer were offline.
- A right `printed` is refused before it reaches the code that's proved to accept it.
- A `print` is answered with another of that member's jobs.

## 2027-01-07, second review, at 6cdf129
No new bug. The code is the same as in the review above, so its bug is still open. I looked where that one didn't: turns, holdups, every earlier release, slow clients and faulty adapters.

### For the owner to decide
I saw each of these, with the example config. They follow from NOTES.md or README.md, but could hurt somebody. The worst come first.
- **A job that always jams keeps its printer from everyone.** Desk jammed on Ann's first sheet and was cleared, 1,000 times. She kept her turn each time, and Bo's page was never sent. It's the same if her document makes the adapter crash and reconnect. Only a request in her name ends it, and the log doesn't say whose job it is.
- **One broken adapter can fail the whole queue.** Desk answered every sheet with `unprintable`, as it might if it couldn't reach the documents. While hall worked on one job, the other 99 failed within a second. Nothing was charged, but all have to be ordered again, and no failure is logged.
- **Renaming a printer can break rule 4,** since the worker takes it for a new one. Desk had confirmed page 1 of Ann's 3, and printed page 2 without answering. After a restart with desk renamed to `front`, it was sent Bo's page, and then Ann's page 2 again. Her receipt lists the one tray under both names.
- **A printer's refused answer stalls it without a sign.** Desk said `unprintable` with a reason of 201 bytes, which is `malformed`. Its sheet stayed unanswered, and it got no more work. Ann's job was `printing` and Bo's `waiting`, both with no holdups, and nothing was logged.
- **Two adapters with one name split a copy between them.** Two of examples/printer.py, both named desk, kept replacing each other. Each printed 110 sheets of one copy of 200 pages. The receipt says that 200 are in desk's tray, and the log says only `online` and `offline`.
- **A repeated option silently replaces the first.** `--pages 1-3 --pages 7` orders only page 7.
- **A command can do its work and exit with 101,** which README.md doesn't list. That happens if its output can't be written, as on a full disk. A script that retries a `credit` with no key then adds it twice.

### What I tried
- **2,100 random days through the built worker,** about 210,000 sheets and 128,000 turns, against a model of my own. It predicted whose copy each printer takes, when a printer stands idle, holdups, statuses, and the answers to waits and repeated keys. The days had jams, empty trays, reconnections, pauses, cancels, failures, kills and changes of config. All matched, and nobody got two turns ahead of a member whom that printer could serve.
- **1,500 upgrades from all five earlier releases,** through up to three of them in a row, with unanswered sheets and held printers. Balances, keys and pages carried over, and this release interrupted no copy. Going back is refused just when NOTES.md says, and does the folder no harm.
- **Everything at once:** 12 members running commands with keys, three example adapters that jam, and 157 stops by four signals. All 4,148 sheets came out once, in whole copies, and the balances were right.
- **Real time:** a `wait` and a printer that were silent for over two minutes, a 4 MB status read at 1 KB a second or after a half-close, readers that stall for 50 and 70 s, and a frozen worker. Each did as the documents say.
- **The command line:** README.md's example, unusual characters in documents' names, values that look like options, and odd folders. The worker won't start in a relative `--dir` that begins with `@` or has about 100 bytes or more, though the absolute path works.
- **Size:** each message costs time for every waiting job at every idle printer. Queuing and printing 20,000 jobs took 14 s, 32 s with a `wait` on each, and 126 s beside ten idle printers that didn't suit them. That's still about 3 ms a message, and 5,000 jobs took 7 s, so I don't count it as a bug.
