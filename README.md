# printq

A worker that shares unlike printers among coworking members. It lays each job's pages out on sheets, reserves its cost, and feeds all the suitable printers at once. Members take turns a copy at a time, so five hundred brochures don't hold up a boarding pass. After a jam or a restart it goes on from the first unconfirmed sheet, and it charges only for sheets that came out.

## Try it
Build it with `stet build`, which writes tmp/main. This starts the worker and a pretend printer that jams on every fifth sheet, and prints two jobs:

```sh
printq="tmp/main --dir tmp/queue"
$printq serve --config examples/site.json &
python3 examples/printer.py tmp/queue hall 5 > tmp/hall.txt &
sleep 1

$printq credit ann 2000
$printq credit bo 10
$printq print ann brochure.pdf --document-pages 8 --pages 1-2,8 --paper a4 --two-sided --copies 500
$printq print bo pass.pdf --document-pages 1 --paper a4 --color
$printq wait bo 2
$printq cancel ann 1
$printq status ann
kill %1 %2
```

`wait` prints Bo's receipt:

```text
job 2, pass.pdf: done, 1 of 1 copy
  credits: 4 charged, 0 reserved, 0 returned
  hall, tray right: 1 sheet
```

### Layouts, color pages and quotes
`--layout` is `1up`, which is the default, `2up`, `4up` or `booklet`. A booklet is always two-sided, is padded at its end to a multiple of four pages, and reads in order once it's folded. Any layout but `1up` needs a printer with `"layouts": true` in the config.

`--color` prints every side in color, and `--color-pages` only the sides that have one of those pages. They're written like `--pages`, by the document's own numbers. A printed side costs its paper's color or mono price once, however many pages it holds.

`quote` takes the options of `print`, apart from `--key`, and changes nothing. `$printq quote --document-pages 40 --paper a4 --two-sided --color-pages 3,18` prints:

```text
46 credits for 20 sheets
  sides: 38 black and white, 2 color
```

### Pausing
`pause ann 1` stops a job so that its printers go on to other work, and `resume ann 1` lets it go on from where it stopped. The job is `pausing` while a printer still has a copy of it, and then `paused`, or `done` if nothing is left. It stays open for as long as it's paused, through restarts too, and keeps its prices and its reserved credit.

**A pause takes effect between copies.** A printer first finishes a copy that has any sheet out, and those sheets are charged, since nothing else may land in the middle of it. Only `cancel` stops a copy partway.

### Trouble, the config and exit codes
A job's report names its `holdups`, each a printer that's `offline`, `jammed`, `held` or `out_of_paper`. A `waiting` job has them only if every printer that it could go to has trouble. A printer is held if a change of config took a half-printed copy from it. It does nothing else until that copy comes back, goes on at another printer, or is canceled or fails. A pause doesn't free it, and the copy then waits for the resume.

A sheet is *lost* when its printer says, by `jammed` or `hello`, that it didn't come out. When a printer loses three of one member's sheets in a row, the log names the printer, job and member. If none of that copy is out, it also leaves the printer, and counts as the member's turn there. Its job stays open. A half-printed copy stays where it is. The count begins again after the third, after a confirmed sheet or another member's sheet at that printer, and when the worker starts. An `empty` leaves it as it is.

If a printer can't print a document at all, its job stops as on a cancel. It's `failing` while another printer has a sheet of it to answer for, and then `failed`. Its report has `"failure":{"printer":…,"reason":…}`, and its last line is like `desk can't print it: it has only 1 page`.

The config, such as examples/site.json, lists each printer's abilities and trays, and the mono and color prices of a printed side. It's read at startup. The worker keeps its journal and its socket in `--dir`, logs jams, empty trays, runs of lost sheets and held printers to standard error, and can be stopped at any moment by any signal. **Whoever can open that folder can act for any member or printer.**

**A printer is known only by its name, so each needs its own, and renaming is sure to be safe only between copies.** To the worker, a renamed printer is one that's retired and one that's new. So a printer that has never confirmed a sheet in this folder first takes a half-printed copy that a retired printer left, if it could take that copy now. Of several, it takes one of the lowest-numbered job. That counts as the member's turn there, and never gives them a second one ahead of somebody else. A sheet that the old name never answered for is printed again.

A command exits with 1 if the worker refused it, 2 if it's mistyped or there's no worker, and 3 if no answer came. An option that takes a value is mistyped if it's given twice, even with the same value. Give `credit` and `print` a `--key` of your choosing, and they're safe to repeat after a 3. The worker exits with 2 if it can't start or can't save.

## The protocol
Clients connect to the Unix socket `DIR/socket`, and send one JSON object on each line, whose `type` says what it is. src/protocol.stet has every field. Any message may get `{"type":"refused","reason":…,"message":…}`, and then it has changed nothing.

| A kiosk sends | With | And gets |
|-|-|-|
| `credit` | `member`, `credits`, and optionally `key` | `account` |
| `print` | `member`, `document`, `document_pages`, `paper`, and optionally `pages`, `copies`, `color` or `color_pages`, `two_sided`, `layout`, `key` | `job` |
| `quote` | The same, without `member`, `document` and `key` | `quote`, with `sheets`, `mono_sides`, `color_sides` and `credits` for all the copies |
| `status` | `member` | `account` |
| `cancel`, `pause`, `resume` | `member`, `job` | `job` |
| `wait` | `member`, `job` | `job`, once it has ended. Keep the connection open both ways until then |

The connections with a `wait` open may number 500, or half the worker's limit on open files (`ulimit -Hn`) if that's fewer, however many waits each has. That leaves room for printers. A connection stops counting once it's closed or all its waits are answered. A `wait` on a further connection is refused as `too_many_waits`, unless its job has already ended. The worker then closes that connection, unless it's a printer's. The client can still read the refusal and all earlier answers, and its later lines aren't acted on. Other refusals keep their connection.

**Idle connections can still use up the rest,** and then no printer can connect. The worker has 4,096 connections in all, or fewer if its limit on open files is lower, and needs about a dozen files for itself.

A printer is sent one `sheet` at a time, with a `ticket`, the `document`, the `front` page, any `back` page, `color`, a `paper_tray` and an `output_tray`. It has to answer each once, by its ticket, on the same connection. examples/printer.py is a small adapter.
- With any layout but `1up`, a sheet has `layout`, `front_pages` and `back_pages` instead of `front` and `back`. They list the page in each place, left to right and then downward, with 0 for an empty one. A back with no page is left out.
- `color` is true if either side is in color. If the other side is printed in black and white, `color_side` says whether the `front` or the `back` is the color one.

| A printer sends | With | To say |
|-|-|-|
| `hello` | `printer`, `last_printed`, and optionally `jammed`, `empty_trays` | It's here, with no sheet in motion, and this is the ticket of the last one that came out, or 0. It gets `welcome` |
| `printed` | `ticket` | That sheet is in its output tray |
| `unprintable` | `ticket`, and a `reason` of 1 to 200 bytes | That sheet didn't come out and never could, so its job fails |
| `jammed` | optionally `ticket` | It's jammed, and that sheet didn't come out |
| `empty` | `tray`, and optionally `ticket` | That paper tray is empty, and that sheet didn't come out |
| `cleared` | | The jam is cleared |
| `refilled` | `tray` | That tray has paper again |

## What's proved
**Pages and copies**
- In every layout, each sheet has the right pages in the right places on its front and back. Each selected page has exactly one place in a copy, and no sheet is blank. The ranges go upward, and stay inside the document.
- A side is sent as color just when its job has `color`, or one of the job's color pages is on it.
- A copy moves on by one sheet at each confirmation, and never otherwise. It's finished when its last sheet is confirmed, and a job is done when all its copies are.
- No printer has copies of two jobs at once. Once it has confirmed a sheet of a copy, it's sent no other work until that copy is finished, goes on at another printer, or is canceled or fails. That holds for any config, with each name taken as a separate printer.
- Apart from a cancel or a failure, an unfinished copy leaves its printer for only three reasons:
  - The config no longer lets that printer do it.
  - The printer is held for another copy.
  - None of the copy is out, and the printer can't go on, the job has a pause, or the printer's count of that member's lost sheets has reached three.
- A copy that moves keeps its number, and goes on from the same sheet. No two of a job's unfinished copies have the same number.
- A held printer gets its half-printed copy back before any copy is begun anywhere. That's provided the printer is free, the config lets it finish the copy, no other printer has that copy, and the job has no pause.
- At each printer, a job keeps to one output tray, as long as the config has that tray.

**Money**
- A member is charged only when a printer confirms the sheet that it was sent, by naming its ticket in a `printed` on its own connection or in a `hello`. Confirming it again costs nothing.
- The charge is for the very sheet that was sent: the color price for each side that was sent as color, and the mono price for any other printed side.
- Each sheet's ticket is higher than all before it, and isn't the one that the printer's hello named.
- The worker gives up on a sheet that it sent only if the printer says that it didn't come out, or has been retired.
- Credit is added, and a job is queued or canceled, only as a request for that member says, and at most once for each message. A refused request changes nothing, and nor does a `quote`.
- A job fails only when a printer answers one of its sheets with `unprintable`. That sheet is free, and the job records the printer and the reason. The first cancel or failure stands, and no sheet of the job is sent after it.
- A quote's sheets, sides and credits are those of a job that's accepted at that moment with the same options.
- A job keeps the prices that the config had when it was accepted. It never costs more than it would have been quoted then, and one that's done costs exactly that.
- A job that has ended holds no credit. An account's spent and reserved credits are the totals of its own jobs', and together are never more than it was given.

**Pauses**

A job *has a pause* from a `pause` until a `resume`.
- Only a request that names the job's own member begins or ends a pause. Neither changes anything else about the job, so all of the above holds through them.
- The answer to a `pause` is never `waiting` or `printing`, and the answer to a `resume` is never `pausing` or `paused`.
- While a job has a pause, no printer takes a copy of it. Only the rest of a half-printed copy is still sent.
- Once a job is `paused`, none of it is sent or charged for until it's resumed. It names no holdups, and hasn't ended.

**Printers and turns**
- A sheet goes only to a printer that has the sides, layout and color that its job needs, and isn't known to be jammed. It's drawn from a tray that has its paper, and isn't known to be empty.
- Of the members with a copy that a printer could begin now, it takes the one whom it served longest ago. That member then goes to the back at that printer. They return to the front only if the copy leaves it with no sheet out. The one exception to that order is that a new printer may pick up the very copy that it last took over.
- When a printer's count of a member's lost sheets reaches three, a copy with no sheet out leaves it, and nobody moves up its line. Keeping that count is only tested.
- A printer that has never confirmed a sheet begins nothing else while it could take over a copy that a retired printer left, for a member who is behind nobody there. It takes one of the lowest-numbered such job.
- After each message and at startup, a connected printer that has a copy and can go on with it has been sent a sheet. So has one with no copy, if it isn't held and could begin one. A printer that's stopped partway through a copy stands idle, even if it has paper for other jobs.
- No copy stays at a retired printer. Once its sheet is answered for, a copy also leaves a printer that no longer suits it or is held. So does a copy with no sheet out, if its job has a pause.
- At most 500 connections have a `wait` open, and at most half the limit on open files. Reading that limit is only tested.

**What a member is told**
- An answer goes to whoever asked, and is about the member that they named. A `wait` is never given its receipt before the job has ended.
- A job's report has its true state, copies, credits and failure, and each tray that holds its confirmed sheets, with their count. Unless it's `waiting`, its holdups name only printers that have its copies.
- An account's report has its true balance and all its open jobs, and nobody else's.

The proofs cover what the worker decides, from a decoded message to the entries that it saves and the messages that it sends. It's also proved that those entries are saved before those messages are sent. src/rules.stet says what may be saved and sent.

The proofs don't rule out a panic. That a job is ready for each of its steps is checked on every call, and the worker stops if it isn't.

## What's only tested
- That a valid message is acted on and answered, whether it's a member's request or a printer's confirmation. The reason that any other is refused for, and that a key is remembered.
- That a `print` or a `cancel` is answered with the right one of its member's jobs.
- That a copy with no sheet out leaves a jammed or empty printer, so that another can take it.
- Keeping track of each printer's jams, empty trays and lost connections.
- That a report names the right holdups. The rule that picks a `waiting` job's printers is proved, but not that it's given their true condition, or that its answer reaches the report.
- That other members' jobs finish beside one whose first sheet never comes out.
- That everyone who waits is answered, that a connection is closed after `too_many_waits`, and that a printer can still connect beside a crowd of waits, with as few as 40 open files.
- Restoring the accounts, jobs and pauses after a crash or from an earlier release's journal, refusing a damaged journal, and making the folder private.
- Reading the text of page ranges, the command line, the JSON and sockets. The wording of messages and receipts, and what's logged, which includes every held printer.
- That a booklet reads in order once its sheets are folded.
- That a million pages are quoted or accepted within a second.
- The order of a member's own jobs, the choice of a job's first output tray, and a status's latest 20 jobs.

The tests play random days of jobs in every layout, with jams, empty trays, lost connections, runs of lost sheets, cancels, pauses, unprintable sheets and restarts. On some days printers are renamed, are retired and put back, or change their abilities or output trays, and prices change. They compare each quote, each sheet, each turn, members' statuses and the log's lines about jobs with a model of the paper that comes out. They also kill the worker, cut its power and fail its disk as it writes.

It all relies on each printer reporting truthfully, and remembering `last_printed`.
