# printq

printq shares a coworking space's printers among its members. A member sends a job, and the worker lays its pages out on sheets, reserves its cost from the member's credits, and feeds it to any printers that can do it. Members take turns a copy at a time, so five hundred brochures don't hold up a boarding pass, and nobody's sheets land in the middle of another's copy. After a jam or a restart, printing goes on from the first sheet that wasn't confirmed. A member pays only for the sheets that came out, and is told which trays hold them.

## Try it
Run `stet build`, which writes tmp/main, and then run this in the same folder. It writes a small config, and starts the worker and a pretend printer that jams on every fifth sheet. Ann orders five hundred brochures, and Bo's boarding pass comes out without waiting for them.

```sh
cat > tmp/site.json <<'END'
{
  "prices": {"a4": {"mono": 1, "color": 4}},
  "printers": {
    "hall": {
      "color": true,
      "two_sided": true,
      "paper_trays": {"1": "a4"},
      "output_trays": ["left", "right"]
    }
  }
}
END

rm -rf tmp/demo
tmp/main --dir tmp/demo serve --config tmp/site.json &
worker=$!
python3 examples/printer.py tmp/demo hall 5 > tmp/hall.txt &
printer=$!
until [ -S tmp/demo/socket ]; do sleep 0.1; done

printq() { tmp/main --dir tmp/demo "$@"; }
printq credit ann 2000
printq credit bo 10
printq quote --document-pages 40 --paper a4 --two-sided --color-pages 3,18
printq print ann brochure.pdf --document-pages 8 --pages 1-2,8 --paper a4 --two-sided --copies 500
printq print bo pass.pdf --document-pages 1 --paper a4 --color
printq wait bo 2
printq cancel ann 1
printq status ann

kill $worker $printer
```

`quote` says what a job would cost, without ordering it:

```text
46 credits for 20 sheets
  sides: 38 black and white, 2 color
```

`wait` prints Bo's receipt once his job has ended:

```text
job 2, pass.pdf: done, 1 of 1 copy
  credits: 4 charged, 0 reserved, 0 returned
  hall, tray right: 1 sheet
```

tmp/hall.txt then lists the sheets in the order that they came out.

## Printing
`credit` adds to a member's credits, and opens their account the first time. `print` queues a job and reserves its whole cost. It's refused unless some printer in the config could do the job and the member can pay for all of it. `status` shows a member's credits, their open jobs and their latest 20. `cancel` stops a job, and returns the credit for the sheets that didn't come out.

**Layouts.** `--layout` is `1up`, which is the default, `2up`, `4up` or `booklet`. A booklet is always two-sided, is padded at its end to a multiple of four pages, and reads in order once it's folded.

**Color and prices.** `--color` prints every side in color, and `--color-pages` only the sides that have one of those pages. They're written like `--pages`, by the document's own numbers. A printed side costs its paper's color or mono price once, however many pages it holds, and a blank back is free. A job keeps the prices that it was accepted at. `quote` takes the options of `print`, apart from `--key`.

**Pausing.** `pause ann 1` sets a job aside so that its printers go on to other work, and `resume ann 1` lets it go on from where it stopped. A pause takes effect between copies, so a printer first finishes a copy that has any sheet out, and those sheets are charged. Only `cancel` stops a copy partway. The job is `pausing` while a printer still has a copy of it, and then `paused`, or `done` if nothing is left. A paused job stays open and keeps its reserved credit, even through a restart.

**Exit codes.** A command exits with 1 if the worker refused it, 2 if it's mistyped or there's no worker, and 3 if no answer came. An option that takes a value is mistyped if it's given twice. If you give `credit` or `print` a `--key` of your choosing, it's safe to repeat after a 3.

## Running the worker
The config gives the price of one printed side of each paper, and lists the printers. Each printer has the paper size in each of its `paper_trays`, and the names of its `output_trays`. Say `"color": true`, `"two_sided": true` or `"layouts": true` for what it can do. Any layout but `1up` needs the last of those. examples/site.json has three unlike printers. The config is read at startup, so restart the worker to change it.

The worker keeps its journal and its socket in `--dir`, and can be stopped at any moment by any signal. It logs printers' comings, goings and troubles to standard error. It exits with 2 if it can't start or can't save.

**There's no sign-in, so whoever can open that folder can act for any member or printer.** Members are meant to reach the worker through a kiosk or a portal that knows who they are. Each real printer needs an adapter that speaks the protocol below, as examples/printer.py does. The worker never opens a document. It passes on the document's name, and takes the member's word for its length.

## When something goes wrong
A job's report names its *holdups*, which are the printers that are `offline`, `jammed`, `held` or `out_of_paper`. A `waiting` job has them only if every printer that it could go to has trouble.

**A printer jams or runs out of paper.** A half-printed copy waits for it, so that the copy ends up in one piece. A copy with no sheet out may go to another printer.

**A job keeps jamming.** A sheet is *lost* when its printer says, by `jammed` or `hello`, that it didn't come out. When a printer loses three of one member's sheets in a row, the log says whose they were. If none of that copy is out, the member's turn there ends, and the job waits for its next.

**A printer can't print a document at all.** The job stops as on a cancel, and its report gives the printer and the reason. It's `failing` while another printer has a sheet of it to answer for, and then `failed`.

**The config changes in the middle of a copy.** If the printer is *retired*, by being taken out of the config, or loses an ability that the copy needs, another printer may finish the copy. Until the copy comes back, goes on elsewhere, or is canceled or fails, the first printer is *held* and does nothing else, since its work would land inside that copy.

**A printer is renamed.** A printer is known only by its name, so each needs its own, and renaming is sure to be safe only between copies. To the worker, one printer has been retired and another is *new*, which means that it has never confirmed a sheet in this folder. So a new printer first takes over a half-printed copy that a retired one left, if it can.

NOTES.md has the finer rules.

### Known limits
- A printer keeps only one count of lost sheets. So two members' always-jamming jobs can keep others waiting for as long as two printers keep swapping them.
- A printer's refused message isn't logged, and can leave the printer offline or stalled.
- An adapter that answers everything with `unprintable` can fail the whole queue, and failures aren't logged.
- A job that no printer suits any more waits with no holdups.
- A command that can't write its output exits with 101, though its work is done.
- A journal that's put back to an earlier state opens with no warning.
- Idle connections can use up all the room, and then no printer can connect. The worker has 4,096 connections, or fewer if its limit on open files (`ulimit -Hn`) is lower, and needs about a dozen files for itself.

## The protocol
Clients connect to the Unix socket `DIR/socket`, and send one JSON object on each line, whose `type` says what it is. src/protocol.stet has every field. Any message may get `{"type":"refused","reason":…,"message":…}`, and then it has changed nothing.

| A kiosk sends | With | And gets |
|-|-|-|
| `credit` | `member`, `credits`, and optionally `key` | `account` |
| `print` | `member`, `document`, `document_pages`, `paper`, and optionally `pages`, `copies`, `color` or `color_pages`, `two_sided`, `layout`, `key` | `job` |
| `quote` | The same, without `member`, `document` and `key` | `quote`, with `sheets`, `mono_sides`, `color_sides` and `credits` for all the copies |
| `status` | `member` | `account` |
| `cancel`, `pause`, `resume` | `member`, `job` | `job` |
| `wait` | `member`, `job` | `job`, once it has ended. Keep the connection open both ways until then |

The report of a job that's failing or has failed also has `"failure":{"printer":…,"reason":…}`.

To leave room for printers, only 500 connections may have a `wait` open, or half the worker's limit on open files if that's fewer. A `wait` on a further connection is refused as `too_many_waits`, and the worker then closes that connection, unless it's a printer's.

A printer is sent one `sheet` at a time, with a `ticket`, the `document`, the `front` page, any `back` page, `color`, a `paper_tray` and an `output_tray`. It has to answer each once, by its ticket, on the same connection.
- With any layout but `1up`, a sheet has `layout`, `front_pages` and `back_pages` instead of `front` and `back`. They list the page in each place, left to right and then downward, with 0 for an empty one. A back with no page is left out.
- `color` is true if either side is in color. If the other side is printed in black and white, `color_side` says whether the `front` or the `back` is the color one.

| A printer sends | With | To say |
|-|-|-|
| `hello` | `printer`, `last_printed`, and optionally `jammed`, `empty_trays` | It's here, with no sheet in motion, and this is the ticket of the last one that came out, or 0. It gets `welcome` |
| `printed` | `ticket` | That sheet is in its output tray |
| `unprintable` | `ticket`, and a `reason` of 1 to 200 bytes | That sheet didn't come out and never could, so its job fails |
| `jammed` | optionally `ticket` | It's jammed, and that sheet didn't come out |
| `empty` | `tray`, and optionally `ticket` | That paper tray is empty, and that sheet didn't come out |
| `cleared` | | The jam is cleared |
| `refilled` | `tray` | That tray has paper again |

## What's proved
The compiler proves these rules for every message, config and order of events.

**Pages and copies**
- In every layout, each sheet has the right pages in the right places on its front and back. Each selected page has exactly one place in a copy, and no sheet is blank. The ranges go upward, and stay inside the document.
- A side is sent as color just when its job has `color`, or one of the job's color pages is on it.
- A copy moves on by one sheet at each confirmation, and never otherwise. It's finished when its last sheet is confirmed, and a job is done when all its copies are.
- No printer has copies of two jobs at once. Once it has confirmed a sheet of a copy, it's sent no other work until that copy is finished, goes on at another printer, or is canceled or fails. That holds for any config, with each name taken as a separate printer.
- Apart from a cancel or a failure, an unfinished copy leaves its printer for only three reasons:
  - The config no longer lets that printer do it.
  - The printer is held for another copy.
  - None of the copy is out, and the printer can't go on, the job has a pause, or the printer's count of that member's lost sheets has reached three.
- A copy that moves keeps its number, and goes on from the same sheet. No two of a job's unfinished copies have the same number.
- A held printer gets its half-printed copy back before any copy is begun anywhere. That's provided the printer is free, the config lets it finish the copy, no other printer has that copy, and the job has no pause.
- At each printer, a job keeps to one output tray, as long as the config has that tray.

**Money**
- A member is charged only when a printer confirms the sheet that it was sent, by naming its ticket in a `printed` on its own connection or in a `hello`. Confirming it again costs nothing.
- The charge is for the very sheet that was sent: the color price for each side that was sent as color, and the mono price for any other printed side.
- Each sheet's ticket is higher than all before it, and isn't the one that the printer's hello named.
- The worker gives up on a sheet that it sent only if the printer says that it didn't come out, or has been retired.
- Credit is added, and a job is queued or canceled, only as a request for that member says, and at most once for each message. A refused request changes nothing, and nor does a `quote`.
- A job fails only when a printer answers one of its sheets with `unprintable`. That sheet is free, and the job records the printer and the reason. The first cancel or failure stands, and no sheet of the job is sent after it.
- A quote's sheets, sides and credits are those of a job that's accepted at that moment with the same options.
- A job keeps the prices that the config had when it was accepted. It never costs more than it would have been quoted then, and one that's done costs exactly that.
- A job that has ended holds no credit. An account's spent and reserved credits are the totals of its own jobs', and together are never more than it was given.

**Pauses**

A job *has a pause* from a `pause` until a `resume`.
- Only a request that names the job's own member begins or ends a pause. Neither changes anything else about the job, so all of the above holds through them.
- The answer to a `pause` is never `waiting` or `printing`, and the answer to a `resume` is never `pausing` or `paused`.
- While a job has a pause, no printer takes a copy of it. Only the rest of a half-printed copy is still sent.
- Once a job is `paused`, none of it is sent or charged for until it's resumed. It names no holdups, and hasn't ended.

**Printers and turns**
- A sheet goes only to a printer that has the sides, layout and color that its job needs, and isn't known to be jammed. It's drawn from a tray that has its paper, and isn't known to be empty.
- Of the members with a copy that a printer could begin now, it takes the one whom it served longest ago. That member then goes to the back at that printer. They return to the front only if the copy leaves it with no sheet out. The one exception to that order is that a new printer may pick up the very copy that it last took over.
- When a printer's count of a member's lost sheets reaches three, a copy with no sheet out leaves it, and nobody moves up its line. Keeping that count is only tested.
- A printer that has never confirmed a sheet begins nothing else while it could take over a copy that a retired printer left, for a member who is behind nobody there. It takes one of the lowest-numbered such job.
- After each message and at startup, a connected printer that has a copy and can go on with it has been sent a sheet. So has one with no copy, if it isn't held and could begin one. A printer that's stopped partway through a copy stands idle, even if it has paper for other jobs.
- No copy stays at a retired printer. Once its sheet is answered for, a copy also leaves a printer that no longer suits it or is held. So does a copy with no sheet out, if its job has a pause.
- At most 500 connections have a `wait` open, and at most half the limit on open files. Reading that limit is only tested.

**What a member is told**
- An answer goes to whoever asked, and is about the member that they named. A `wait` is never given its receipt before the job has ended.
- A job's report has its true state, copies, credits and failure, and each tray that holds its confirmed sheets, with their count. Unless it's `waiting`, its holdups name only printers that have its copies.
- An account's report has its true balance and all its open jobs, and nobody else's.

The proofs cover what the worker decides, from a decoded message to the entries that it saves and the messages that it sends. It's also proved that those entries are saved before those messages are sent. src/rules.stet says what may be saved and sent.

The proofs don't rule out a panic. That a job is ready for each of its steps is checked on every call, and the worker stops if it isn't.

## What's only tested
- A valid request or confirmation is acted on and answered, and any other is refused for the right reason. A key is remembered.
- A `print` or a `cancel` is answered with the right one of its member's jobs.
- The worker keeps track of each printer's jams, empty trays and connection. A copy with no sheet out leaves a jammed or empty printer, so that another can take it.
- A report names the right holdups. The rule that picks a `waiting` job's printers is proved, but not that it's given their true condition, or that its answer reaches the report.
- Other members' jobs finish beside one whose first sheet never comes out.
- Everyone who waits is answered, and a connection is closed after `too_many_waits`. A printer can still connect beside a crowd of waits, with as few as 40 open files.
- The accounts, jobs and pauses are restored after a crash, and from an earlier release's journal. A damaged journal is refused, and a new folder is private.
- Page ranges, command lines, JSON and sockets are read correctly. Messages, receipts and the log say what they should, and the log names every held printer.
- A booklet reads in order once its sheets are folded.
- A million pages are quoted or accepted within a second.
- A member's own jobs take turns, jobs go round a printer's output trays, and a status has the latest 20 jobs.

`stet test --scripts` runs the tests, and `stet prove` checks the proofs. The tests in src/ are in a file for each subject, such as jams.tests and pauses.tests. src/office.tests plays random days with every kind of job, trouble and change of config. It compares each quote, sheet, turn and status, and the log's lines about jobs, with a model of the paper that comes out. src/main.tests also kills the worker, cuts its power and fails its disk as it writes.

It all relies on each printer reporting truthfully, and remembering `last_printed`.
