// Asking what a job would cost.
import ./bench { Bench, funded, kiosk, without_ability, without_printers }
import ./lines { print, quote }
import ./samples

test "a quote is for all the copies, needs no account and changes nothing" {
  var bench = Bench.new()
  reply = bench.say(kiosk, quote(40, `"two_sided":true,"color_pages":"3,18","copies":3`))
  expect reply.saves_nothing()
  expect reply.json()
    == `1 {"type":"quote","sheets":60,"mono_sides":114,"color_sides":6,"credits":138}`
}

test "a quote is refused as a print would be, and takes no member, document or key" {
  var bench = funded()
  expect bench.say(kiosk, quote(4, `"color":true,"color_pages":"1"`)).refusal() == :color_conflict
  for wrong in [`"color_pages":"5"`, `"color_pages":"3,2"`, `"pages":"5"`] {
    expect bench.say(kiosk, quote(4, wrong)).refusal() == :bad_pages
  }

  for wrong in [`"layout":"3up"`, `"member":"ann"`, `"document":"d"`, `"key":"k"`] {
    expect bench.say(kiosk, quote(4, wrong)).refusal() == :malformed
  }
}

test "with no printer that has layouts, only a job that was already accepted may have one" {
  var bench = funded(), plain = samples.three_printers()
  keyed = print("ann", 4, `"layout":"2up","key":"k"`)
  _ = bench.say(kiosk, keyed)
  for _, edit printer in plain.printers { printer.layouts = false }

  bench.restart(plain)
  expect bench.say(kiosk, quote(4, `"layout":"2up"`)).refusal() == :no_suitable_printer
  expect bench.say(kiosk, print("ann", 4, `"layout":"2up"`)).refusal() == :no_suitable_printer
  expect bench.say(kiosk, keyed).json().contains(`"job":1,`)
}

test "color pages conflict with color even if they're badly written" {
  expect funded().say(kiosk, quote(4, `"color":true,"color_pages":"x"`)).refusal()
    == :color_conflict
}

test "even a booklet of one page needs a two-sided printer" {
  var bench = funded()
  bench.restart(without_ability("desk", :two_sides, without_printers(["hall"])))
  expect bench.say(kiosk, quote(1, `"layout":"booklet"`)).refusal() == :no_suitable_printer
  expect bench.say(kiosk, quote(1, `"layout":"2up"`)).json()
    == `1 {"type":"quote","sheets":1,"mono_sides":1,"color_sides":0,"credits":1}`
}
