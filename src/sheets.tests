// What a printer is told about each sheet: its pages, its layout and its colors.
import ./bench { desk, funded, hall, kiosk, under_way }
import ./lines { cleared, hello, jammed, print, printed }

test "a sheet says all that its printer needs" {
  expect under_way().say(desk, printed(1)).json()
    == `2 {"type":"sheet","ticket":2,"job":1,"document":"d.pdf","copy":1,"sheet":2,"sheets":3,`
      + `"front":3,"back":4,"color":false,"paper_tray":"1","output_tray":"top"}`
}

test "a sheet with a layout lists its places instead of a front and a back" {
  var bench = funded()
  _ = bench.say(kiosk, print("ann", 5, `"layout":"2up","two_sided":true`))
  expect bench.say(desk, hello("desk"))
    .json()
    .ends_with(
      `"sheet":1,"sheets":2,"layout":"2up","front_pages":[1,2],"back_pages":[3,4],"color":false,`
        + `"paper_tray":"1","output_tray":"top"}`
    )
  expect bench.say(desk, printed(1))
    .json()
    .contains(`"layout":"2up","front_pages":[5,0],"color":false`)
}

test "a report with two color charts pays for two color sides, and all goes to a color printer" {
  var bench = funded()
  _ = bench.say(kiosk, print("ann", 40, `"two_sided":true,"color_pages":"3,18"`))
  expect bench.standing(1) == (:waiting, 0, 46, 0)
  expect bench.say(desk, hello("desk")).sheets() == ""

  var expected = List.filled_by(20, at => "3: #{at + 1} job 1 {2 * at + 1}/{2 * at + 2}")
  expected[1] = "3: #2 job 1 3/4 color front"
  expected[8] = "3: #9 job 1 17/18 color back"
  expect bench.print_all(hall, hello("hall")) == expected
  expect bench.standing(1) == (:done, 46, 0, 0)
}

test "a booklet's color sheet is sent again after a jam, and its copy is finished first" {
  var bench = funded()
  options = `"pages":"1-4,9-10","copies":2,"layout":"booklet","color_pages":"1,7,10"`
  _ = bench.say(kiosk, print("ann", 12, options, paper: "a3"))
  expect bench.standing(1) == (:waiting, 0, 40, 0)
  (outer, inner) = ("booklet [0,1]/[2,0] color front", "booklet [10,3]/[4,9] color front")
  expect bench.say(hall, hello("hall")).sheets() == "3: #1 job 1 {outer}"
  expect bench.say(hall, printed(1)).sheets() == "3: #2 job 1 {inner}"

  _ = bench.say(hall, jammed(2))
  _ = bench.say(kiosk, print("bo", 1))
  expect bench.print_all(hall, cleared()) == [
    "3: #3 job 1 {inner}",
    "3: #4 job 2 1/-",
    "3: #5 job 1 copy 2 {outer}",
    "3: #6 job 1 copy 2 {inner}",
  ]
  expect bench.standing(1) == (:done, 40, 0, 0)
  expect bench.spooler.books.job(1).piles == Map.of_pairs([(("hall", "left"), 4)])
}

test "a job whose color pages aren't selected is black and white, and a side is paid for once" {
  var bench = funded()
  options = `"pages":"2-10","two_sided":true,"layout":"4up","color_pages":"1,11"`
  _ = bench.say(kiosk, print("ann", 11, options))
  _ = bench.say(kiosk, print("ann", 3, `"layout":"2up"`))
  _ = bench.say(kiosk, print("ann", 1, `"layout":"booklet"`))
  expect bench.print_all(desk, hello("desk")) == [
    "2: #1 job 1 four_up [2,3,4,5]/[6,7,8,9]",
    "2: #2 job 1 four_up [10,0,0,0]",
    "2: #3 job 2 two_up [1,2]",
    "2: #4 job 2 two_up [3,0]",
    "2: #5 job 3 booklet [0,1]",
  ]
  expect bench.spooler.books.jobs.map((_, job) => job.charged) == [3, 2, 1]
}
