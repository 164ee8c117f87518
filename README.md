# printq

A worker that shares unlike printers among coworking members. It lays each job's pages out on sheets, reserves its cost, and feeds all the suitable printers at once. Members take turns a copy at a time, so five hundred brochures don't hold up a boarding pass. After a jam or a restart it goes on from the first unconfirmed sheet, and it charges only for sheets that came out.

## Try it
Build it with `stet build`, which writes tmp/main. This starts the worker and a pretend printer that jams on every fifth sheet, and prints two jobs:

```sh
printq="tmp/main --dir tmp/queue"
$printq serve --config examples/site.json &
python3 examples/printer.py tmp/queue hall 5 > tmp/hall.txt &
sleep 1

$printq credit ann 2000
$printq credit bo 10
$printq print ann brochure.pdf --document-pages 8 --pages 1-2,8 --paper a4 --two-sided --copies 500
$printq print bo pass.pdf --document-pages 1 --paper a4 --color
$printq wait bo 2
$printq cancel ann 1
$printq status ann
kill %1 %2
```

`wait` prints Bo's receipt:

```text
job 2, pass.pdf: done, 1 of 1 copy
  credits: 4 charged, 0 reserved, 0 returned
  hall, tray right: 1 sheet
```

The config, such as examples/site.json, lists each printer's abilities and trays, and the price of a printed side. It's read at startup. The worker keeps its journal and its socket in `--dir`, logs jams and empty trays to standard error, and can be stopped at any moment by any signal. **Whoever can open that folder can act for any member or printer.**

A command exits with 1 if the worker refused it, 2 if it's mistyped or there's no worker, and 3 if no answer came. Give `credit` and `print` a `--key` of your choosing, and they're safe to repeat after a 3. The worker exits with 2 if it can't start or can't save.

## The protocol
Clients connect to the Unix socket `DIR/socket`, and send one JSON object on each line, whose `type` says what it is. src/protocol.stet has every field. Any message may get `{"type":"refused","reason":…,"message":…}`, and then it has changed nothing.

| A kiosk sends | With | And gets |
|-|-|-|
| `credit` | `member`, `credits`, and optionally `key` | `account` |
| `print` | `member`, `document`, `document_pages`, `paper`, and optionally `pages`, `copies`, `color`, `two_sided`, `key` | `job` |
| `status` | `member` | `account` |
| `cancel` | `member`, `job` | `job` |
| `wait` | `member`, `job` | `job`, once it has ended. Keep the connection open both ways until then |

A printer is sent one `sheet` at a time, with a `ticket`, the `document`, the `front` page, any `back` page, `color`, a `paper_tray` and an `output_tray`. It has to answer each once, by its ticket, on the same connection. examples/printer.py is a small adapter.

| A printer sends | With | To say |
|-|-|-|
| `hello` | `printer`, `last_printed`, and optionally `jammed`, `empty_trays` | It's here, with no sheet in motion, and this is the ticket of the last one that came out, or 0. It gets `welcome` |
| `printed` | `ticket` | That sheet is in its output tray |
| `jammed` | optionally `ticket` | It's jammed, and that sheet didn't come out |
| `empty` | `tray`, and optionally `ticket` | That paper tray is empty, and that sheet didn't come out |
| `cleared` | | The jam is cleared |
| `refilled` | `tray` | That tray has paper again |

## What's proved
- Each sheet has the right pages of the selected ranges on its front and back, and a copy has no sheet too many or too few.
- While a copy is at a printer, it moves on by one sheet at each confirmation and never otherwise. No printer has copies of two jobs at once.
- A job is charged only at a confirmation, for the pages on that sheet, and the sheet is counted in the tray that it was sent to. A job never costs more than its quote, and one that ends uncanceled costs exactly that.
- A job that has ended holds no credit. An account's spent and reserved credits are the totals of its own jobs', and are never more than it was given.
- The job that's picked for a free printer is one that it can print now. One is picked whenever there is one, and no member is passed over for another whose last recorded turn there was later.
- The tray that's picked for a sheet has the job's paper and isn't known to be empty, and its printer has the job's color and sides.

## What's only tested
Reading page ranges, looking up prices, matching a printer's reports to tickets, recording turns, sending what was picked, deciding when a copy may leave its printer, keys, the wording of messages and receipts, and restoring the books after a crash. The tests play random days of jams, empty trays, lost connections, cancels and restarts, and compare the books with the paper that came out. They also kill the worker, cut its power and fail its disk as it writes.

It all relies on each printer reporting truthfully, and remembering `last_printed`.
