# printq

A worker that shares unlike printers among coworking members. It lays each job's pages out on sheets, reserves its cost, and feeds all the suitable printers at once. Members take turns a copy at a time, so five hundred brochures don't hold up a boarding pass. After a jam or a restart it goes on from the first unconfirmed sheet, and it charges only for sheets that came out.

## Try it
Build it with `stet build`, which writes tmp/main. This starts the worker and a pretend printer that jams on every fifth sheet, and prints two jobs:

```sh
printq="tmp/main --dir tmp/queue"
$printq serve --config examples/site.json &
python3 examples/printer.py tmp/queue hall 5 > tmp/hall.txt &
sleep 1

$printq credit ann 2000
$printq credit bo 10
$printq print ann brochure.pdf --document-pages 8 --pages 1-2,8 --paper a4 --two-sided --copies 500
$printq print bo pass.pdf --document-pages 1 --paper a4 --color
$printq wait bo 2
$printq cancel ann 1
$printq status ann
kill %1 %2
```

`wait` prints Bo's receipt:

```text
job 2, pass.pdf: done, 1 of 1 copy
  credits: 4 charged, 0 reserved, 0 returned
  hall, tray right: 1 sheet
```

### Layouts, color pages and quotes
`--layout` is `1up`, which is the default, `2up`, `4up` or `booklet`. A booklet is always two-sided, is padded at its end to a multiple of four pages, and reads in order once it's folded. Any layout but `1up` needs a printer with `"layouts": true` in the config.

`--color` prints every side in color, and `--color-pages` only the sides that have one of those pages. They're written like `--pages`, by the document's own numbers. A printed side costs its paper's color or mono price once, however many pages it holds.

`quote` takes the options of `print`, apart from `--key`, and changes nothing. `$printq quote --document-pages 40 --paper a4 --two-sided --color-pages 3,18` prints:

```text
46 credits for 20 sheets
  sides: 38 black and white, 2 color
```

### Pausing
`pause ann 1` stops a job so that its printers go on to other work, and `resume ann 1` lets it go on from where it stopped. The job is `pausing` while a printer still has a copy of it, and then `paused`, or `done` if nothing is left. It stays open for as long as it's paused, through restarts too, and keeps its prices and its reserved credit.

**A pause takes effect between copies.** A printer first finishes a copy that has any sheet out, and those sheets are charged, since nothing else may land in the middle of it. Only `cancel` stops a copy partway.

### Trouble, the config and exit codes
A job's report names its `holdups`, each a printer that's `offline`, `jammed`, `held` or `out_of_paper`. A `waiting` job has them only if every printer that it could go to has trouble. A printer is held if a change of config took a half-printed copy from it. It does nothing else until that copy comes back, goes on at another printer, or is canceled or fails. A pause doesn't free it, and the copy then waits for the resume.

If a printer can't print a document at all, its job stops as on a cancel. It's `failing` while another printer has a sheet of it to answer for, and then `failed`. Its report has `"failure":{"printer":…,"reason":…}`, and its last line is like `desk can't print it: it has only 1 page`.

The config, such as examples/site.json, lists each printer's abilities and trays, and the mono and color prices of a printed side. It's read at startup. The worker keeps its journal and its socket in `--dir`, logs jams, empty trays and held printers to standard error, and can be stopped at any moment by any signal. **Whoever can open that folder can act for any member or printer.**

A command exits with 1 if the worker refused it, 2 if it's mistyped or there's no worker, and 3 if no answer came. Give `credit` and `print` a `--key` of your choosing, and they're safe to repeat after a 3. The worker exits with 2 if it can't start or can't save.

## The protocol
Clients connect to the Unix socket `DIR/socket`, and send one JSON object on each line, whose `type` says what it is. src/protocol.stet has every field. Any message may get `{"type":"refused","reason":…,"message":…}`, and then it has changed nothing.

| A kiosk sends | With | And gets |
|-|-|-|
| `credit` | `member`, `credits`, and optionally `key` | `account` |
| `print` | `member`, `document`, `document_pages`, `paper`, and optionally `pages`, `copies`, `color` or `color_pages`, `two_sided`, `layout`, `key` | `job` |
| `quote` | The same, without `member`, `document` and `key` | `quote`, with `sheets`, `mono_sides`, `color_sides` and `credits` for all the copies |
| `status` | `member` | `account` |
| `cancel`, `pause`, `resume` | `member`, `job` | `job` |
| `wait` | `member`, `job` | `job`, once it has ended. Keep the connection open both ways until then |

At most 500 connections may have a `wait` open, however many each has, which leaves room for printers. A `wait` on a further connection is refused as `too_many_waits`, unless its job has already ended. A connection stops counting once it's closed or all its waits are answered.

A printer is sent one `sheet` at a time, with a `ticket`, the `document`, the `front` page, any `back` page, `color`, a `paper_tray` and an `output_tray`. It has to answer each once, by its ticket, on the same connection. examples/printer.py is a small adapter.
- With any layout but `1up`, a sheet has `layout`, `front_pages` and `back_pages` instead of `front` and `back`. They list the page in each place, left to right and then downward, with 0 for an empty one. A back with no page is left out.
- `color` is true if either side is in color. If the other side is printed in black and white, `color_side` says whether the `front` or the `back` is the color one.

| A printer sends | With | To say |
|-|-|-|
| `hello` | `printer`, `last_printed`, and optionally `jammed`, `empty_trays` | It's here, with no sheet in motion, and this is the ticket of the last one that came out, or 0. It gets `welcome` |
| `printed` | `ticket` | That sheet is in its output tray |
| `unprintable` | `ticket`, and a `reason` of 1 to 200 bytes | That sheet didn't come out and never could, so its job fails |
| `jammed` | optionally `ticket` | It's jammed, and that sheet didn't come out |
| `empty` | `tray`, and optionally `ticket` | That paper tray is empty, and that sheet didn't come out |
| `cleared` | | The jam is cleared |
| `refilled` | `tray` | That tray has paper again |

## What's proved
**Pages and copies**
- In every layout, each sheet has the right pages of the selected ranges in each place on its front and back. Each selected page has exactly one place in a copy, and no sheet is blank. The ranges go upward, and stay inside the document.
- A side is sent as color just if its job has `color`, or one of its job's color pages is on it.
- While a copy is at a printer, it moves on by one sheet at each confirmation and never otherwise. No printer has copies of two jobs at once.
- Once a printer has confirmed a sheet of a copy, it's sent no sheet of any other until that copy is finished, goes on at another printer, or is canceled or fails. That holds for any config.
- Short of a cancel or a failure, an unfinished copy leaves its printer only if the config no longer lets that printer do it, if none of it is out and either the printer can't go on or its job has a pause, or if the printer is held for another copy. It keeps its number and its place, and no two of a job's unfinished copies have the same number.
- If a half-printed copy is waiting, and is the last thing that a free printer printed, that printer gets it back before any copy is begun anywhere, as long as the config lets it finish it and its job has no pause.
- At each printer, a job's sheets go to the output tray of its last one there, as long as the config has that tray.
- A copy counts as finished when its last sheet is confirmed, and a job is done when all its copies are.

**Money**
- A member is charged only when a printer names the ticket that it has yet to answer for, in a `printed` on its own connection or in a `hello`. The charge is the color price for each of that sheet's sides that was sent as color, and the mono price for any other printed one. The sheet then waits no longer. Such a `printed` is never refused.
- The message that a printer is sent has the very sheet that its confirmation is charged for. Its ticket is higher than all before it, and isn't the one that the printer's hello named.
- A sheet is written off only if its printer says that it didn't come out, or has been retired.
- Credit is added, and a job is queued or canceled, only as a request for that member says, and one message does so at most once. A job gets the config's two prices for its paper, and keeps them. A refused request changes nothing.
- A job fails only when a printer says `unprintable` of the sheet of it that it has yet to answer for, and it keeps that printer and reason. That sheet is free, and the job is stopped. The first cancel or failure stands, and no sheet of the job is sent after it.
- A `quote` changes nothing. Its sheets, sides and credits are those of any job that would be accepted at that moment with the same options.
- A job never costs more than its quote, and one that's done costs exactly that. A job that has ended holds no credit. An account's spent and reserved credits are the totals of its own jobs', and are never more than it was given.

**Pauses**
- A pause begins and ends only when the job's own member asks. Neither changes anything else about the job, so all of the above holds through them.
- The answer to a `pause` is never `waiting` or `printing`, and the answer to a `resume` is never `pausing` or `paused`.
- While a job has a pause, no printer takes a copy of it, and the only sheets of it that are sent are the rest of a half-printed copy.
- Once a job is `paused`, none of it is sent or charged for until it's resumed. It names no holdups, and hasn't ended.

**Printers and turns**
- A sheet goes only to a printer that has its job's sides and layout, has color if any side of the job does, and isn't known to be jammed, from a tray that has its paper and isn't known to be empty.
- A printer never begins a member's copy while it could do one, of a job with no pause, for somebody whom it served longer ago. Beginning a copy sends its member to the back at that printer. They return to the front only if it's handed back with no sheet out.
- After each message and at startup, no connected printer is without a sheet that it could print and that no pause keeps back, unless it's held. No copy stays at a printer that has been retired. Nor does it stay at one that has answered for its sheet, if that printer no longer suits it or is held, or if its job has a pause and none of it is out.
- At most 500 connections have a `wait` open.

**What a member is told**
- An answer goes to whoever asked, and is about the member that they named. A `wait` is never given its receipt before the job has ended.
- A job's report has its true state, copies, credits and failure, and each tray that holds its sheets, with their count. Unless it's `waiting`, it names no holdup at a printer that has none of its copies.
- A `waiting` job has no holdups while some printer could begin it or take its copy back, or could begin it but for being busy. Otherwise they name just the printers that suit it or are held for it.
- An account's report has its true balance and all its open jobs, and nobody else's.

The proofs begin once a line has been decoded, and end at the messages and entries that are handed to the worker's loop. Of that loop, it's proved just that it saves those entries before it sends those messages. src/rules.stet says what may be entered and sent.

The proofs don't rule out a panic. That a job is ready for each step that the spooler takes is checked on every call, and the worker stops if it isn't.

## What's only tested
- Reading the text of page ranges, the command line, the JSON and sockets, and the wording of messages and receipts.
- That a booklet's places read in order once its sheets are folded.
- That a million pages are quoted or accepted within a second.
- Keeping track of each printer's jams, empty trays and lost connections, and so which trouble a holdup names. The order of holdups, and what's logged.
- That a valid request is carried out or quoted, the reason that any other is refused for, that a key is remembered, that everyone who waits is answered, and that a printer can still connect beside 500 waits.
- The order of a member's own jobs, the choice of a job's first output tray, and a status's latest 20 jobs.
- Restoring the books, with their pauses, after a crash or from an earlier release's journal, refusing a damaged journal, and making the folder private.

The tests play random days of jobs in every layout, with jams, empty trays, lost connections, cancels, pauses, unprintable sheets and restarts. On some days printers are retired and put back, or change their abilities or output trays, and prices change. They compare each quote, each sheet, each turn and members' statuses with a model of the paper that comes out. They also kill the worker, cut its power and fail its disk as it writes.

It all relies on each printer reporting truthfully, and remembering `last_printed`.
