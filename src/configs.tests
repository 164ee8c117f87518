// What becomes of a half-printed copy when the config changes, and of the printer that it's held
// for.
import ./bench {
  Ability, Bench, desk, funded, half_printed_at_desk, hall, kiosk, under_way, with_desk_held,
  without_ability, without_printers,
}
import ./lines { about_job, hello, print, printed, unprintable }
import ./samples
import ./site { Site }

// Ann's first job needs all of the hall printer's abilities, and one of its sheets is out.
fn half_printed_in_color() -> Bench {
  var bench = funded()
  _ = bench.say(hall, hello("hall"))
  _ = bench.say(kiosk, print("ann", 6, `"color":true,"two_sided":true`, paper: "a3"))
  expect bench.say(hall, printed(1)).sheets() == "3: #2 job 1 3/4 color"
  bench
}

// Hall has lost the ability, and desk has all that hall had.
fn with_lesser_hall(ability: Ability) -> Site {
  var config = samples.three_printers()
  config.printers["desk"] = config.printers["hall"]
  without_ability("hall", ability, config)
}

// The worker is started once with no printers, and then with the sample config again.
fn retire_and_put_back(edit bench: Bench) {
  bench.restart(without_printers(["desk", "attic", "hall"]))
  bench.restart()
}

// Retired printers

test "a printer that's taken out of the config leaves the rest of its copy to another" {
  var bench = under_way()
  _ = bench.say(desk, printed(1))

  bench.restart(without_printers(["desk"]))
  expect bench.say(hall, hello("hall")).sheets() == "3: #3 job 1 3/4"
  for ticket in 3..=7 { _ = bench.say(hall, printed(ticket)) }
  expect bench.standing(1) == (:done, 10, 0, 0)
  expect bench.report(1).trays.map(pile => pile.sheets) == [1, 5]
}

test "a printer that's put back in the config finishes its copy before anyone else's" {
  var bench = half_printed_in_color()
  _ = bench.say(kiosk, print("bo", 6, `"color":true`))

  retire_and_put_back(edit bench)
  expect bench.say(hall, hello("hall", 1)).sheets() == "3: #3 job 1 3/4 color"
}

test "printers that are put back in the config each get their own copy again" {
  var bench = under_way()
  _ = bench.say(hall, hello("hall"))
  _ = bench.say(desk, printed(1))
  for ticket in [2, 4] { _ = bench.say(hall, printed(ticket)) }

  retire_and_put_back(edit bench)
  expect bench.say(desk, hello("desk", 1)).sheets() == "2: #6 job 1 3/4"
  expect bench.say(desk, printed(6)).sheets() == "2: #7 job 1 5/-"
  expect bench.say(desk, printed(7)).sheets() == ""
  expect bench.say(hall, hello("hall", 4)).sheets() == "3: #8 job 1 copy 2 5/-"
}

test "a job that no printer suits any more waits with no holdups, until one does" {
  var bench = funded()
  _ = bench.say(kiosk, print("ann", 2, `"color":true`))
  bench.restart(without_printers(["hall"]))
  expect bench.say(desk, hello("desk")).sheets() == ""
  expect bench.standing(1) == (:waiting, 0, 8, 0) and bench.holdups(1) == "waiting: "

  bench.restart()
  expect bench.print_all(hall, hello("hall")) == ["3: #1 job 1 1/- color", "3: #2 job 1 2/- color"]
  expect bench.standing(1) == (:done, 8, 0, 0) and bench.account("ann").spent == 8
}

// Changed abilities and trays

test "a printer that no longer suits its half-printed copy leaves the rest to another" {
  var bench = half_printed_in_color()
  bench.restart(with_lesser_hall(each(:color, :two_sides, :a3_paper)))
  expect bench.say(desk, hello("desk")).sheets() == ""  // The second sheet may have come out.
  expect bench.say(hall, hello("hall", 1)).sheets() == "2: #3 job 1 3/4 color"
  expect bench.say(kiosk, print("bo", 6)).sheets() == ""
  expect bench.say(desk, printed(3)).sheets() == "2: #4 job 1 5/6 color, 3: #5 job 2 1/-"
}

test "a copy that leaves its printer with sheets out has used its member's turn there" {
  var bench = half_printed_in_color()
  _ = bench.say(kiosk, print("ann", 6))
  _ = bench.say(kiosk, print("bo", 6))

  bench.restart(with_lesser_hall(:color))
  expect bench.say(hall, hello("hall", 1)).sheets() == ""
  expect bench.say(kiosk, about_job("cancel", "ann", 1)).sheets() == "3: #3 job 3 1/-"
}

test "a printer that gets an ability back finishes its copy before anyone else's" {
  var bench = half_printed_in_color()
  bench.restart(with_lesser_hall(each(:color, :two_sides, :a3_paper)))
  expect bench.say(hall, hello("hall", 1)).sheets() == ""

  bench.restart()
  _ = bench.say(kiosk, print("bo", 6))
  expect bench.say(hall, hello("hall", 1)).sheets() == "3: #3 job 1 3/4 color"
}

test "a job needs a color printer even once its color sheets are out" {
  var bench = funded()
  _ = bench.say(kiosk, print("ann", 2, `"color_pages":"1"`))
  expect bench.say(hall, hello("hall")).sheets() == "3: #1 job 1 1/- color"
  _ = bench.say(hall, printed(1))

  bench.restart(without_ability("hall", :color))
  expect bench.say(hall, hello("hall", 1)).sheets() == ""
  expect bench.say(desk, hello("desk")).sheets() == ""
  expect bench.holdups(1) == "waiting: hall held"
}

test "a printer that loses its layouts is held for its booklet, which goes on at another" {
  var bench = funded()
  _ = bench.say(kiosk, print("ann", 8, `"layout":"booklet"`))
  expect bench.say(desk, hello("desk")).sheets() == "2: #1 job 1 booklet [8,1]/[2,7]"
  _ = bench.say(desk, printed(1))

  bench.restart(without_ability("desk", :layouts))
  expect bench.say(desk, hello("desk", 1)).sheets() == ""
  expect bench.holdups(1) == "waiting: desk held, hall offline"
  _ = bench.say(kiosk, print("bo", 6, `"pages":"1-2","layout":"2up"`, paper: "a3"))
  expect bench.holdups(2) == "waiting: hall offline"
  expect bench.say(4, hello("attic")).json() == `4 {"type":"welcome"}`
  _ = bench.say(kiosk, about_job("cancel", "bo", 2))

  expect bench.say(hall, hello("hall")).sheets() == "3: #3 job 1 booklet [6,3]/[4,5]"
  _ = bench.say(hall, printed(3))
  expect bench.standing(1) == (:done, 4, 0, 0)
}

test "a copy stays in its output tray when the config adds or reorders trays" {
  var changed = samples.three_printers()
  changed.printers["hall"].output_trays = each(["right", "left"], ["top", "left", "right"])
  var bench = half_printed_in_color()
  bench.restart(changed)
  expect bench.say(hall, hello("hall", 1)).json().contains(`"output_tray":"left"`)
}

// Held printers

test "a printer that can't finish its copy does nothing else until it can" {
  var bench = with_desk_held()
  expect bench.say(kiosk, print("bo", 1)).sheets() == ""
  for number in 1..=2 {
    expect bench.holdups(number) == "waiting: desk held, hall offline"
  }

  bench.restart()
  expect bench.say(desk, hello("desk", 2)).sheets() == "2: #4 job 1 5/6"
  expect bench.say(desk, printed(4)).sheets() == "2: #5 job 1 7/8"
  expect bench.say(desk, printed(5)).sheets() == "2: #6 job 2 1/-"
  _ = bench.say(desk, printed(6))
  expect bench.account("ann").spent == 8 and bench.account("bo").spent == 1
}

test "a held printer is free once another has confirmed its copy's next sheet" {
  var bench = with_desk_held()
  expect bench.say(hall, hello("hall")).sheets() == "3: #4 job 1 5/6"
  expect bench.say(kiosk, print("bo", 1)).sheets() == ""
  expect bench.holdups(2) == "waiting: "
  expect bench.say(hall, printed(4)).sheets() == "2: #5 job 2 1/-, 3: #6 job 1 7/8"
  _ = bench.say(hall, printed(6))
  expect bench.standing(1) == (:done, 8, 0, 0)
  expect bench.spooler.books.job(1).piles
    == Map.of_pairs([(("desk", "top"), 2), (("hall", "left"), 2)])
}

test "a held printer is free once its copy's job is canceled" {
  var bench = with_desk_held()
  expect bench.say(kiosk, print("bo", 1)).sheets() == ""
  expect bench.say(kiosk, about_job("cancel", "ann", 1)).sheets() == "2: #4 job 2 1/-"
  expect bench.standing(1) == (:canceled, 4, 0, 4)
}

test "a held printer is free once its copy's job fails at another" {
  var bench = with_desk_held()
  _ = bench.say(hall, hello("hall"))
  expect bench.say(kiosk, print("bo", 1, `"copies":2`)).sheets() == ""
  expect bench.say(hall, unprintable(4, "torn")).sheets()
    == "2: #5 job 2 1/-, 3: #6 job 2 copy 2 1/-"
  expect bench.standing(1) == (:failed, 4, 0, 4)
}

test "a printer that's put back is held while its copy is at another, which may yet give it up" {
  var bench = half_printed_at_desk()
  bench.restart(without_printers(["desk"]))
  expect bench.say(hall, hello("hall")).sheets() == "3: #4 job 1 5/6"
  _ = bench.say(kiosk, print("bo", 1))

  bench.restart()
  expect bench.say(desk, hello("desk", 2)).sheets() == ""

  retire_and_put_back(edit bench)
  expect bench.say(desk, hello("desk", 2)).sheets() == "2: #5 job 1 5/6"
}

test "two printers whose abilities are swapped in mid-copy are both held, until a cancel" {
  var bench = funded()
  _ = bench.say(kiosk, print("ann", 2, `"color":true`))
  _ = bench.say(kiosk, print("bo", 4, `"two_sided":true`))
  expect bench.say(hall, hello("hall")).sheets() == "3: #1 job 1 1/- color"
  expect bench.say(desk, hello("desk")).sheets() == "2: #2 job 2 1/2"
  _ = bench.say(hall, printed(1))
  _ = bench.say(desk, printed(2))

  var swapped = without_ability("hall", :color, without_ability("desk", :two_sides))
  swapped.printers["desk"].color = true
  bench.restart(swapped)
  expect bench.say(hall, hello("hall", 1)).sheets() == ""
  expect bench.say(desk, hello("desk", 2)).sheets() == ""
  expect bench.log.filter(notice => notice.contains("held")) == [
    "printer hall is held for an unfinished copy of job 1 by ann",
    "printer desk is held for an unfinished copy of job 2 by bo",
  ]

  expect bench.say(kiosk, about_job("cancel", "ann", 1)).sheets() == "3: #5 job 2 3/4"
  _ = bench.say(hall, printed(5))
  expect bench.standing(2) == (:done, 4, 0, 0) and bench.account("bo").spent == 4
  expect bench.report(2).trays.map(pile => "{pile.printer} {pile.tray} {pile.sheets}")
    == ["desk top 1", "hall right 1"]
}

// Earlier releases gave such a printer other work, and their journals still have to open.
test "a held printer gives up other work that it was sent and hasn't printed" {
  var books = with_desk_held().spooler.books
  books.apply(:accept(samples.order("bo", page_count: 1, copies: 1), samples.prices(1)))
  books.apply(:step(2, :begin("desk")))
  books.apply(:step(2, :feed("desk", samples.feed(4))))

  var bench = Bench.new(samples.three_printers(), books)
  expect bench.say(desk, hello("desk", 2)).sheets() == "2: #5 job 1 5/6"
  expect bench.say(hall, hello("hall")).sheets() == "3: #6 job 2 1/-"
}
