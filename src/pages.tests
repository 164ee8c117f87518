fn selected(text: Str, document_pages: Page) -> List<Int> {
  selection = parse(text, document_pages)
  List.filled_by(selection.count, position => Int(selection.page_at(position)))
}

test "ranges, single pages and an open end" {
  expect selected("1-3, 7,9-", 10) == [1, 2, 3, 7, 9, 10]
  expect selected("1-", 1) == [1]
  expect selected("2-2,3", 3) == [2, 3]
}

test "the longest document" {
  selection = parse("1-", max_pages)
  expect selection.count == max_pages and selection.page_at(max_pages - 1) == max_pages
}

test "what isn't a list of ranges is refused" {
  expect parse(each("", ",", "1,", "-3", "a", "1-2-3", "1 2", "+1"), 9) fails :malformed
  expect parse(each("0", "10", "1-10", "10-"), 9) fails :outside
  expect parse(each("3-1", "2,1", "1,1", "1-3,3-4", "1-,9"), 9) fails :out_of_order
}

test "any set of pages reads back" (wanted: [Bool; 12]) {
  var pages = List<Int>(), parts = List<Text>(), run_start = 1
  for at, is_wanted in wanted {
    page = at + 1
    if not is_wanted {
      run_start = page + 1
      continue
    }

    pages.push(page)
    if wanted.get(at + 1) != true { parts.push("{run_start}-{page}") }
  }

  if not pages.is_empty() { expect selected(parts.join(","), 12) == pages }
}

test "no text makes the parser panic" (text: Text, document_pages: Page) {
  selection = parse(text, document_pages) catch _ { return }
  expect selection.page_at(selection.count - 1) <= document_pages
}

test "marked numbers are found again, and no others" (flags: [Bool; 12]) {
  wanted = List.filled_by(12, at => at + 1).filter(number => flags[number - 1])
  selection = marked(flags) else {
    expect wanted.is_empty()
    return
  }

  expect selection.list() == wanted and selection.count == wanted.size
  for number in -1..=14 { expect selection.has(number) == wanted.has(number) }
}
