fn sheets(ranges: Str, is_two_sided: Bool) -> Text {
  layout = Layout { pages: pages.parse(ranges, 10), is_two_sided }
  List
    .filled_by(layout.sheet_count(), index => {
      sheet = layout.sheet(index)
      if sheet.back is some(back) { "{sheet.front}/{back}" } else { "{sheet.front}" }
    })
    .join(" ")
}

test "one-sided sheets have blank backs" { expect sheets("1-2,5", false) == "1 2 5" }

test "two-sided sheets pair the selected pages, across ranges" {
  expect sheets("2-4,9", true) == "2/3 4/9"
}

test "an odd last page has a blank back" {
  expect sheets("1-3", true) == "1/2 3"
  expect sheets("7", true) == "7"
}
