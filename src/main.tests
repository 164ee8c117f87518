// These tests run the real main on a simulated machine, and talk to it through its socket.
import json
import net
import streams { LineReader }
import tasks
import server/scenarios { CommandResult, HostProcess, becomes_true, run_command, start_command }
import ./lines { about_job, cleared, credit, hello, jammed, print, printed, status, unprintable }
import ./protocol { Outgoing }
import ./samples

// Helpers for the worker and its commands

const serve_line = "-d queue serve --config site.json"

fn with_site(scene: fn()) {
  scenarios.run(main, autostart: false, files: [("site.json", samples.config)], scene)
}

fn start_worker() -> HostProcess {
  process = start_command(serve_line)
  expect becomes_true(10s, () => process.stderr().contains("ready"))
  process
}

// Cuts the power, and starts the worker again with this config, or else with the same one.
fn restart_worker(config: [u8]? = none) -> HostProcess {
  scenarios.power_loss()
  if config is some(changed) { scenarios.write_file("site.json", changed) }
  start_worker()
}

fn dearer_config() -> List<u8> {
  samples.config.replace(`"mono": 1, "color": 4`, `"mono": 2, "color": 10`)
}

fn printq(arguments: Str) -> CommandResult { run_command("-d queue {arguments}") }

// Ann has ordered three pages, and then Bo one.
fn queue_ann_and_bo() {
  for member in ["ann", "bo"] { _ = printq("credit {member} 100") }
  _ = printq("print ann a.pdf --document-pages 3 --paper a4")
  _ = printq("print bo b.pdf --document-pages 1 --paper a4")
}

// Helpers for kiosks and printers

type Peer { socket: net.Conn, lines: LineReader = LineReader.new(1 << 20) }

fn connect() -> Peer { Peer { socket: net.connect_at("queue/socket") } }

fn Peer.say(self, line: Str) { @socket.add("{line}\n") }

// None once the worker has closed the connection.
fn Peer.hear(edit self) -> Outgoing? {
  if not tasks.limit_waits(1m, () => @socket.next_line(edit @lines)) { return none }
  json.decode<Outgoing>(@lines.line())
}

fn Peer.ask(edit self, line: Str) -> Outgoing? {
  @say(line)
  @hear()
}

// A wait that's accepted gets no answer yet, so the next one is the status's.
fn Peer.start_waiting(edit self) {
  @say(about_job("wait", "ann", 1))
  expect @ask(status("ann")) is some(:account(_))
}

fn connect_waiter() -> Peer {
  var waiter = connect()
  waiter.start_waiting()
  waiter
}

fn connect_printer(name: Str, last_printed: Int = 0) -> Peer {
  var printer = connect()
  expect printer.ask(hello(name, last_printed)) == :welcome
  printer
}

fn Peer.next_sheet(edit self) -> protocol.Sheet {
  some(:sheet(sheet)) = @hear() else panic("expected a sheet")
  sheet
}

fn Peer.confirm(self, sheet: protocol.Sheet) { @say(printed(sheet.ticket)) }

fn Peer.jam_on(self, sheet: protocol.Sheet) { @say(jammed(sheet.ticket)) }

// Confirms the next sheets, which have to be these pages of these jobs.
fn Peer.expect_to_print(edit self, pages: [(Int, Int)]) {
  for (job, page) in pages {
    sheet = @next_sheet()
    expect sheet.job == job and sheet.front == page
    @confirm(sheet)
  }
}

// Jams on the next sheet, which has to be this job's page, and waits until the worker has heard.
fn Peer.expect_to_jam_on(edit self, page: (Int, Int)) {
  sheet = @next_sheet()
  expect sheet.job == page.0 and sheet.front == page.1
  @jam_on(sheet)
  @expect_no_sheet()
}

// Fails unless the worker has nothing to send before its answer to a status.
fn Peer.expect_no_sheet(edit self) { expect @ask(status("ann")) is some(:account(_)) }

// Prints whatever the worker sends, until the worker goes quiet or away. The second sheet jams
// once.
fn run_desk(edit output: List<protocol.Sheet>, edit has_jammed: Bool) {
  var desk = connect()
  desk.say(hello("desk", last_printed: output.last()?.ticket else 0))
  while desk.hear() is some(message) {
    :sheet(sheet) = message else continue
    if output.size == 1 and not replace(edit has_jammed, true) {
      desk.jam_on(sheet)
      desk.say(cleared())
    } else {
      output.push(sheet)
      desk.confirm(sheet)
    }
  }
}

// Commands

test "a member's commands, from credit to receipt" with scenarios {
  with_site(() => {
    _ = start_worker()
    expect printq("credit ann 50")
      == CommandResult { stdout: "ann: 50 available, 0 reserved, 0 spent\n" }
    expect printq(
      "print ann menu.pdf --document-pages 9 --pages 2,8- --paper a3 --color --two-sided --copies 2"
    ).stdout
      == "job 1, menu.pdf: waiting, 0 of 2 copies\n  credits: 0 charged, 48 reserved, 0 returned\n"
        + "  hall is offline\n"

    waiting = start_command("-d queue wait ann 1")
    var hall = connect_printer("hall")
    sheet = hall.next_sheet()
    expect (sheet.front, sheet.back, sheet.color, sheet.paper_tray) == (2, 8, true, "2")
    expect printq("cancel ann 1").stdout.contains("canceling")
    expect waiting.wait_for_exit(5m) is none

    hall.confirm(sheet)
    receipt = "job 1, menu.pdf: canceled, 0 of 2 copies\n"
      + "  credits: 16 charged, 0 reserved, 32 returned\n  hall, tray left: 1 sheet\n"
    expect waiting.wait_for_exit(1m) == 0 and waiting.stdout() == receipt
    expect printq("status ann").stdout == "ann: 34 available, 0 reserved, 16 spent\n{receipt}"
  })
}

test "a quote's command shows the credits, the sheets and the sides" with scenarios {
  with_site(() => {
    _ = start_worker()
    expect printq("quote --document-pages 40 --paper a4 --two-sided --color-pages 3,18")
      == CommandResult {
        stdout: "46 credits for 20 sheets\n  sides: 38 black and white, 2 color\n",
      }

    expect printq("quote --document-pages 4 --paper a4 --layout 4up").stdout
      == "1 credit for 1 sheet\n  sides: 1 black and white, 0 color\n"
    expect printq("quote --document-pages 4 --paper a4 --color --color-pages 1").exit_code == 1
    expect printq("quote --document-pages 4 --paper a4 --layout 3up").exit_code == 2
  })
}

test "the help of print has all the options of quote, in the same words" with scenarios {
  with_site(() => {
    (print_help, quote_help) = (printq("print --help").stdout, printq("quote --help").stdout)
    options = quote_help.lines().filter(line => line.trim().starts_with("--"))
    expect options.size >= 8 and options.all(line => print_help.contains(line))
  })
}

test "an option that's given twice is refused by name, and nothing is ordered" with scenarios {
  with_site(() => {
    _ = start_worker()
    _ = printq("credit ann 100")
    (option, line) = each(
      ("--pages", "print ann a.pdf --document-pages 8 --paper a4 --pages 1-3 --pages 7"),
      ("--color-pages", "quote --document-pages 8 --paper a4 --color-pages 1 --color-pages=8"),
      ("--key", "credit ann 5 --key k --key k"),
      ("--layout", "print ann a.pdf --document-pages 8 --paper a4 --layout 2up --layout 4up"),
      ("--dir", "credit ann 5 --dir queue"),
      ("--config", "serve --config site.json --config site.json"),
    )
    result = printq(line)
    expect result.exit_code == 2 and result.stderr.contains(option) and result.stdout == ""
    expect printq("status ann").stdout == "ann: 100 available, 0 reserved, 0 spent\n"
    expect printq("quote --document-pages 8 --paper a4 --pages 1-3,7").stdout
      .starts_with("4 credits for 4 sheets\n")
  })
}

test "a flag may be given twice, since it has no value to lose" with scenarios {
  with_site(() => {
    _ = start_worker()
    expect printq(
      "quote --document-pages 2 --paper a4 --color --two-sided --color --two-sided"
    ).stdout.starts_with("8 credits for 1 sheet\n")
  })
}

test "the exit code tells a refusal, no worker and no answer apart" with scenarios {
  with_site(() => {
    expect printq("status ann").exit_code == 2
    _ = start_worker()
    expect printq("status ann")
      == CommandResult { exit_code: 1, stderr: "printq: that member has no account\n" }
    scenarios.set_disk_fault(:full)
    expect printq("credit ann 5").exit_code == 3
  })
}

test "jobs that are sent at the same time can't overdraw an account" with scenarios {
  with_site(() => {
    _ = start_worker()
    _ = printq("credit ann 10")
    codes = simulate(
      only: [],
      () => tasks.map_index(4, _ => printq("print ann d --document-pages 4 --paper a4").exit_code),
    )
    expect codes.sorted() == [0, 0, 1, 1]
  })
}

// Connections

test "lines may come in pieces, and one that's too long is refused alone" with scenarios {
  with_site(() => {
    _ = start_worker()
    var kiosk = connect(), other = connect()
    line = credit("ann", 100)
    kiosk.socket.add(line[..9])
    expect other.ask(status("ann")) is some(:refused(_))
    expect kiosk.ask(line[9..]) is some(:account(_))
    expect kiosk.ask("x".repeat(2 << 20)) is some(:refused(refused))
      and refused.message.contains("1 MiB")
    expect kiosk.ask(status("ann")) is some(:account(_))
  })
}

test "a printer's new connection ends its old one" with scenarios {
  with_site(() => {
    _ = start_worker()
    var first = connect_printer("desk")
    _second = connect_printer("desk")
    expect (first.hear() catch _ { none }) is none
  })
}

test "only 500 connections may wait, and a printer still gets in to end their job" with scenarios {
  with_site(() => {
    _ = start_worker()
    _ = printq("credit ann 100")
    _ = printq("print ann d --document-pages 1 --paper a4")
    var waiters = List<Peer>()
    for _ in 0..500 { waiters.push(connect_waiter()) }
    waiters[0].start_waiting()

    expect start_command("-d queue wait ann 1").wait_for_exit(1m) == 1
    expect printq("status ann").exit_code == 0
    _ = waiters.pop()
    _ = tasks.sleep(1s)
    waiters.push(connect_waiter())

    var desk = connect_printer("desk")
    desk.confirm(desk.next_sheet())
    for edit waiter in waiters {
      expect waiter.hear() is some(:job(job)) and job.state is :done
    }

    expect waiters[0].hear() is some(:job(job)) and job.state is :done
  })
}

test "a refused wait ends its connection after the answers so far, unless it's a printer's"
    with scenarios {
  with_site(() => {
    _ = start_worker()
    _ = printq("credit ann 100")
    _ = printq("print ann d --document-pages 1 --paper a4")
    var waiters = List<Peer>()
    for _ in 0..500 { waiters.push(connect_waiter()) }

    var late = connect()
    (bad_wait, good_wait) = (about_job("wait", "ann", 9), about_job("wait", "ann", 1))
    late.say([bad_wait, status("ann"), good_wait, credit("ann", 100)].join("\n"))
    expect late.hear() is some(:refused(refused)) and refused.reason is :unknown_job
    expect late.hear() is some(:account(_))
    expect late.hear() is some(:refused(refused)) and refused.reason is :too_many_waits
    expect late.hear() is none

    var desk = connect_printer("desk")
    sheet = desk.next_sheet()
    expect desk.ask(about_job("wait", "ann", 1)) is some(:refused(refused))
      and refused.reason is :too_many_waits
    desk.confirm(sheet)
    expect waiters[0].hear() is some(:job(job)) and job.state is :done
    expect printq("status ann").stdout.starts_with("ann: 99 available")
  })
}

// Jams and failures

test "two printers share a job, and one's jam doesn't stop the other" with scenarios {
  with_site(() => {
    process = start_worker()
    var kiosk = connect(), desk = connect_printer("desk"), hall = connect_printer("hall")
    _ = kiosk.ask(credit("ann", 100))
    _ = kiosk.ask(print("ann", 3, `"two_sided":true,"copies":2`))

    desk.confirm(desk.next_sheet())
    desk.jam_on(desk.next_sheet())
    for _ in 0..2 { hall.confirm(hall.next_sheet()) }
    desk.say(cleared())
    last = desk.next_sheet()
    expect last.front == 3 and last.back is none
    desk.confirm(last)

    expect kiosk.ask(about_job("wait", "ann", 1)) is some(:job(job)) and job.state is :done
    expect process.stderr().contains("printer desk is jammed")
    some(:account(account)) = kiosk.ask(status("ann")) else panic("expected an account")
    expect (account.available, account.reserved, account.spent) == (94, 0, 6)
    expect account.jobs[0].trays
        .map(pile => "{pile.printer} {pile.tray} {pile.sheets}")
        .sorted()
        .join(", ")
      == "desk top 2, hall left 2"
  })
}

test "a member sees that their printer is jammed, and then that it has gone away" with scenarios {
  with_site(() => {
    _ = start_worker()
    _ = printq("credit ann 50")
    _ = printq("print ann d --document-pages 2 --paper a4")
    var desk = connect_printer("desk")
    desk.confirm(desk.next_sheet())
    desk.jam_on(desk.next_sheet())
    expect becomes_true(10s, () => printq("status ann").stdout.ends_with("  desk is jammed\n"))

    _ = take desk
    expect becomes_true(10s, () => printq("status ann").stdout.ends_with("  desk is offline\n"))
  })
}

test "a job that jams three times is logged and makes way, even after a restart" with scenarios {
  with_site(() => {
    process = start_worker()
    queue_ann_and_bo()
    var desk = connect_printer("desk")
    for jams in 1..=3 {
      desk.expect_to_jam_on((1, 1))
      expect process.stderr().contains("job 1 by ann") == (jams == 3)
      if jams < 3 { desk.say(cleared()) }
    }

    expect process.stderr()
      .contains("printer desk lost 3 sheets in a row, the last of job 1 by ann")
    expect printq("status ann").stdout
      .contains("waiting, 0 of 1 copy\n  credits: 0 charged, 3 reserved")

    if each(true, false) {
      desk.say(cleared())
    } else {
      _ = restart_worker()
      desk = connect_printer("desk")
    }

    desk.expect_to_print([(2, 1), (1, 1), (1, 2), (1, 3)])
    expect printq("wait ann 1").stdout.contains(" 3 charged")
    expect printq("wait bo 2").stdout.contains(" 1 charged")
  })
}

test "a count of lost sheets begins again when the worker starts" with scenarios {
  with_site(() => {
    _ = start_worker()
    queue_ann_and_bo()
    var desk = connect_printer("desk")
    desk.expect_to_jam_on((1, 1))
    desk.say(cleared())
    desk.expect_to_jam_on((1, 1))

    _ = restart_worker()
    desk = connect_printer("desk", last_printed: 0)
    for page in [(1, 1), (1, 1), (1, 1), (2, 1)] {
      desk.expect_to_jam_on(page)
      desk.say(cleared())
    }
  })
}

test "a job that can't be printed makes way, and its receipt says why for good" with scenarios {
  with_site(() => {
    _ = start_worker()
    for member in ["ann", "bo"] { _ = printq("credit {member} 100") }
    _ = printq("print ann typo.pdf --document-pages 3 --paper a4")
    _ = printq("print bo d --document-pages 1 --paper a4")
    waiting = start_command("-d queue wait ann 1")
    var desk = connect_printer("desk")
    desk.confirm(desk.next_sheet())
    desk.say(unprintable(desk.next_sheet().ticket, "it has only 1 page"))
    expect desk.next_sheet().job == 2

    receipt = """
      job 1, typo.pdf: failed, 0 of 1 copy
        credits: 1 charged, 0 reserved, 2 returned
        desk, tray top: 1 sheet
        desk can't print it: it has only 1 page

      """
    expect waiting.wait_for_exit(1m) == 0 and waiting.stdout() == receipt
    _ = restart_worker()
    expect printq("wait ann 1") == CommandResult { stdout: receipt }
  })
}

test "a failure is a job's last line, whole, and has no control characters" with scenarios {
  with_site(() => {
    _ = start_worker()
    _ = printq("credit ann 100")
    _ = printq("print ann d --document-pages 1 --paper a4 --copies 2")
    var desk = connect_printer("desk"), hall = connect_printer("hall")
    _ = hall.next_sheet()
    _ = take hall
    desk.say(unprintable(desk.next_sheet().ticket, "a\nb\u{1B}[2J "))
    ending = "  hall is offline\n  desk can't print it: a\u{FFFD}b\u{FFFD}[2J \n"
    expect becomes_true(10s, () => printq("status ann").stdout.ends_with(ending))
  })
}

// Pauses

test "a member pauses a job, and nothing is printed until they resume it" with scenarios {
  with_site(() => {
    _ = start_worker()
    _ = printq("credit ann 100")
    _ = printq("print ann a.pdf --document-pages 3 --paper a4")
    report = "job 1, a.pdf: paused, 0 of 1 copy\n  credits: 0 charged, 3 reserved, 0 returned\n"
    expect printq("pause ann 1") == CommandResult { stdout: report }
    expect printq("status ann").stdout == "ann: 97 available, 3 reserved, 0 spent\n{report}"
    expect printq("pause bo 1").exit_code == 1 and printq("resume ann 9").exit_code == 1

    var desk = connect_printer("desk")
    desk.expect_no_sheet()
    expect printq("resume ann 1").exit_code == 0
    desk.expect_to_print([(1, 1), (1, 2), (1, 3)])
    expect printq("wait ann 1").stdout.contains(" 3 charged, 0 reserved, 0 returned")
  })
}

test "a pause lasts through a restart, and its job keeps its prices" with scenarios {
  with_site(() => {
    _ = start_worker()
    _ = printq("credit ann 100")
    options = "--document-pages 4 --paper a4 --layout booklet --color-pages 1 --copies 2"
    expect printq("print ann d {options}").stdout.contains(" 10 reserved")
    _ = printq("pause ann 1")

    _ = restart_worker(dearer_config())
    var hall = connect_printer("hall")
    hall.expect_no_sheet()
    expect printq("status ann").stdout
      .ends_with("paused, 0 of 2 copies\n  credits: 0 charged, 10 reserved, 0 returned\n")

    _ = printq("resume ann 1")
    for _ in 0..2 { hall.confirm(hall.next_sheet()) }
    expect printq("wait ann 1").stdout.contains("done, 2 of 2 copies\n  credits: 10 charged,")
  })
}

test "pauses and resumes that race with a printer don't change what comes out" with scenarios {
  with_site(() => {
    _ = start_worker()
    _ = printq("credit ann 100")
    _ = connect().ask(print("ann", 3, `"two_sided":true,"copies":2`))
    outputs = simulate(only: [], () => tasks.map_index(3, task => {
      var output = List<protocol.Sheet>(), has_jammed = false
      if task == 0 {
        run_desk(edit output, edit has_jammed) catch _ {}
      } else {
        for kind in ["pause", "resume"] { expect printq("{kind} ann 1").exit_code == 0 }
      }

      output
    }))

    expect outputs[0].map(sheet => (sheet.copy_number, sheet.sheet))
      == [(1, 1), (1, 2), (2, 1), (2, 2)]
    expect printq("wait ann 1").stdout.contains(" 6 charged, 0 reserved, 0 returned")
  })
}

// Changes of config

test "a booklet keeps both its prices through a restart, and a quote has the new ones"
    with scenarios {
  with_site(() => {
    _ = start_worker()
    _ = printq("credit ann 100")
    options = "--document-pages 8 --paper a4 --layout booklet --color-pages 4-5"
    expect printq("print ann d {options}").stdout.contains(" 7 reserved")
    var hall = connect_printer("hall")
    outer = hall.next_sheet()
    expect outer.front_pages == [8, 1] and outer.back_pages == [2, 7] and not outer.color
    hall.confirm(outer)
    _ = hall.next_sheet()

    _ = restart_worker(dearer_config())
    hall = connect_printer("hall", last_printed: outer.ticket)
    inner = hall.next_sheet()
    expect inner.front_pages == [6, 3] and inner.back_pages == [4, 5] and inner.color_side == :back
    hall.confirm(inner)
    expect printq("wait ann 1").stdout.contains(" 7 charged, 0 reserved, 0 returned")
    expect printq("quote {options}").stdout
      == "16 credits for 2 sheets\n  sides: 3 black and white, 1 color\n"
  })
}

test "members and staff are told that a printer is held, until its config is restored"
    with scenarios {
  with_site(() => {
    _ = start_worker()
    for member in ["ann", "bo"] { _ = printq("credit {member} 100") }
    _ = printq("print ann d --document-pages 8 --paper a4 --two-sided")
    var desk = connect_printer("desk")
    for _ in 0..2 { desk.confirm(desk.next_sheet()) }
    _ = desk.next_sheet()

    var lesser = samples.three_printers()
    lesser.printers["desk"].two_sided = false
    process = restart_worker(json.encode(lesser))
    desk = connect_printer("desk", last_printed: 2)
    _ = printq("print bo d --document-pages 1 --paper a4")
    for member in ["ann", "bo"] {
      expect printq("status {member}").stdout
        .ends_with("  desk is held for an unfinished copy\n  hall is offline\n")
    }

    expect process.stderr().contains("printer desk is held for an unfinished copy of job 1 by ann")

    _ = restart_worker(samples.config)
    desk = connect_printer("desk", last_printed: 2)
    desk.expect_to_print([(1, 5), (1, 7), (2, 1)])
    expect printq("wait ann 1").stdout.contains("8 charged")
    expect printq("wait bo 2").stdout.contains("1 charged")
  })
}

test "a printer that's renamed in mid-copy finishes that copy first" with scenarios {
  with_site(() => {
    _ = start_worker()
    queue_ann_and_bo()
    var desk = connect_printer("desk")
    desk.expect_to_print([(1, 1)])
    expect desk.next_sheet().ticket == 2

    _ = restart_worker(samples.config.replace(`"desk"`, `"front"`))
    var front = connect_printer("front", last_printed: 2)
    front.expect_to_print([(1, 2), (1, 3), (2, 1)])
    _ = printq("wait bo 2")

    _ = restart_worker()
    expect printq("wait ann 1").stdout.ends_with(
      " 3 charged, 0 reserved, 0 returned\n  desk, tray top: 1 sheet\n  front, tray top: 2 sheets\n"
    )
  })
}

// Starting, and losing the power or the disk

test "the worker won't start with a bad config, or beside another" with scenarios {
  with_site(() => {
    scenarios.write_file("bad.json", `{"prices":{}}`)
    result = run_command("-d queue serve --config bad.json")
    expect result.exit_code == 2 and result.stderr.contains("printers")

    _ = start_worker()
    expect run_command(serve_line).exit_code == 2
    expect connect().ask(credit("ann", 100)) is some(:account(_))
  })
}

test "after a power cut, a sheet that came out meanwhile is charged once" with scenarios {
  with_site(() => {
    _ = start_worker()
    var kiosk = connect(), desk = connect_printer("desk")
    _ = kiosk.ask(credit("ann", 100))
    _ = kiosk.ask(print("ann", 3, `"two_sided":true,"copies":2`))
    desk.confirm(desk.next_sheet())
    unanswered = desk.next_sheet()

    _ = restart_worker(samples.config.replace(`"mono": 1`, `"mono": 7`))
    desk = connect_printer("desk", last_printed: unanswered.ticket)
    next = desk.next_sheet()
    expect (next.ticket, next.copy_number, next.sheet) == (unanswered.ticket + 1, 2, 1)

    // The job keeps the price that it was accepted at.
    some(:account(account)) = connect().ask(status("ann")) else panic("expected an account")
    expect (account.available, account.reserved, account.spent) == (94, 3, 3)
  })
}

test "a worker that can't save stops without answering" with scenarios {
  with_site(() => {
    process = start_worker()
    var kiosk = connect()
    scenarios.set_disk_fault(:full)
    expect (kiosk.ask(credit("ann", 100)) catch _ { none }) is none
    expect process.wait_for_exit(1m) == 2

    scenarios.set_disk_fault(:ok)
    _ = start_worker()
    expect connect().ask(status("ann")) is some(:refused(_))
  })
}

test "whenever the worker or its disk fails, each sheet is printed and paid for once"
    with scenarios {
  set_time_limit(120s)
  with_site(() => {
    var process = start_worker(), output = List<protocol.Sheet>(), has_jammed = false
    top_up = "credit ann 100 --key c"
    order = "print ann d --document-pages 3 --paper a4 --two-sided --copies 2 --key p"
    simulate(() => {
      _ = printq(top_up)
      _ = printq(order)
      run_desk(edit output, edit has_jammed) catch _ {}
    })

    // Nobody knows how far that got, so they all try again.
    process.signal(:kill)
    _ = process.wait_for_exit(1m)
    process = start_worker()
    expect printq(top_up).exit_code == 0 and printq(order).exit_code == 0
    run_desk(edit output, edit has_jammed) catch _ {}

    expect output.map(sheet => (sheet.copy_number, sheet.sheet)) == [(1, 1), (1, 2), (2, 1), (2, 2)]
    expect printq("status ann").stdout == """
      ann: 94 available, 0 reserved, 6 spent
      job 1, d: done, 2 of 2 copies
        credits: 6 charged, 0 reserved, 0 returned
        desk, tray top: 4 sheets

      """
  })
}
