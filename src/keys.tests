// Keys, which make a request safe to send again.
import ./bench { funded, kiosk }
import ./lines { credit, print }

test "a request that's repeated with its key is done once" {
  var bench = funded()
  for _ in 0..2 {
    _ = bench.say(kiosk, credit("ann", 5, `"key":"top-up"`))
    expect bench.say(kiosk, print("ann", 6, `"key":"k"`)).json().contains(`"job":1,`)
    expect bench.say(kiosk, print("bo", 6, `"key":"k"`)).json().contains(`"job":2,`)
  }

  expect bench.account("ann").available() == 99
  other: Text = each(
    print("ann", 6, `"key":"k","copies":2`),
    print("ann", 6, `"key":"top-up"`),
    credit("ann", 6, `"key":"top-up"`),
  )
  expect bench.say(kiosk, other).refusal() == :key_reused
}

test "a refused request doesn't use up its key" {
  var bench = funded()
  line = print("ann", 6, `"copies":17,"key":"k"`)
  expect bench.say(kiosk, line).refusal() == :too_little_credit
  _ = bench.say(kiosk, credit("ann", 2))
  expect bench.say(kiosk, line).json().contains(`"reserved":102`)
}

test "to a key, a booklet is the same whatever two_sided says, and 1up is the default" {
  var bench = funded()
  for options in [`"booklet"`, `"booklet","two_sided":true`] {
    line = print("ann", 4, `"key":"k","layout":` + options)
    expect bench.say(kiosk, line).json().contains(`"job":1,`)
  }

  for options in [`"key":"j"`, `"key":"j","layout":"1up"`] {
    expect bench.say(kiosk, print("ann", 4, options)).json().contains(`"job":2,`)
  }
}

test "to a key, another layout or other color pages make another request" {
  var bench = funded()
  for _ in 0..2 {
    line = print("ann", 4, `"key":"k","layout":"2up"`)
    expect bench.say(kiosk, line).json().contains(`"job":1,`)
  }

  for other in [`"4up"`, `"2up","color_pages":"1"`] {
    line = print("ann", 4, `"key":"k","layout":` + other)
    expect bench.say(kiosk, line).refusal() == :key_reused
  }

  expect bench.account("ann").reserved == 2

  // These two would come out the same.
  options = `"key":"j","layout":"2up","color_pages":`
  _ = bench.say(kiosk, print("ann", 4, options + `"1"`))
  expect bench.say(kiosk, print("ann", 4, options + `"2"`)).refusal() == :key_reused
}

test "to a key, pages are compared range by range" {
  var bench = funded()
  as_range = print("ann", 4, `"key":"k","pages":"1-2"`)
  expect bench.say(kiosk, as_range).reports() == [(kiosk, 1)]
  expect bench.say(kiosk, print("ann", 4, `"key":"k","pages":"1,2"`)).refusal() == :key_reused
  expect bench.say(kiosk, as_range).reports() == [(kiosk, 1)]
  expect bench.account("ann").available() == 98 and bench.account("ann").reserved == 2
}
