fn sheets(ranges: Str, is_two_sided: Bool, style: Style = :one_up) -> Text {
  layout = Layout { pages: pages.parse(ranges, 12), is_two_sided, style }
  List
    .filled_by(layout.sheet_count(), index => {
      sheet = layout.sheet(index)
      front = in_words(sheet.front)
      if sheet.back is some(back) { "{front}/{in_words(back)}" } else { front }
    })
    .join(" ")
}

fn in_words(places: [Place]) -> Text { places.map(page => "{page}").join(",") }

test "one-sided sheets have blank backs" { expect sheets("1-2,5", false) == "1 2 5" }

test "two-sided sheets pair the selected pages, across ranges" {
  expect sheets("2-4,9", true) == "2/3 4/9"
}

test "an odd last page has a blank back" {
  expect sheets("1-3", true) == "1/2 3"
  expect sheets("7", true) == "7"
}

test "handouts fill the front, then the back, then the next sheet" {
  expect sheets("1-3", false, :two_up) == "1,2 3,0"
  expect sheets("1-2,5-9", true, :two_up) == "1,2/5,6 7,8/9,0"
  expect sheets("2-10", true, :four_up) == "2,3,4,5/6,7,8,9 10,0,0,0"
}

test "a booklet goes from the outside in, and is padded at its end" {
  expect sheets("1-8", true, :booklet) == "8,1/2,7 6,3/4,5"
  expect sheets("1-4,9-10", true, :booklet) == "0,1/2,0 10,3/4,9"
  expect sheets("7", true, :booklet) == "0,7"
}

test "a booklet of any length reads in order once it's folded" {
  count = each(1..=21)
  layout = Layout { pages: pages.parse("3-", count + 2), is_two_sided: true, style: :booklet }

  // Each sheet is wrapped around those that come after it.
  var read = List<Place>()
  for index in reverse 0..layout.sheet_count() {
    sheet = layout.sheet(index)
    back: List<Place> = sheet.back else [0, 0]
    read = [sheet.front[1], back[0]] + read + [back[1], sheet.front[0]]
  }

  expect read[..count] == List.filled_by(count, at => Place(at + 3))
  expect read[count..].all(page => page == 0) and read.size - count < 4
}
