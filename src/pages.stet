// Page ranges, such as "1-3,7,9-", and the pages that they select from a document.
import bytes { Bytes }

pub const max_pages = 1_000_000

// A page's number, counting from 1, or a number of pages.
pub type Page = Int where 1 <= it <= max_pages

pub data Range { first: Page, last: Page } where first <= last

// Some of a document's pages, or of a copy's sides. They're kept as ranges, so that a long document
// takes no more room.
pub type Selection { pub readonly ranges: List<Range>, pub readonly count: Page }
  claim @count == @ranges.sum(range => range.last - range.first + 1)
  claim every at in 1..@ranges.size { @ranges[at - 1].last < @ranges[at].first }

pub Selection is Bytes

pub table Problem | message: Str {
  malformed       | "pages must look like 1-3,7,9-"
  outside         | "a page is outside the document"
  out_of_order    | "page ranges must go upward, and can't overlap"
}

// Every page of the ranges, one by one.
pub spec fn listed(ranges: [Range]) -> [Int] {
  claim result.size == ranges.sum(range => range.last - range.first + 1)

  range = ranges.first() else return []
  range_list(range.first, range.last + 1) + listed(ranges[1..])
}

pub spec fn covers(ranges: [Range], number: Int) -> Bool {
  any range in ranges { range.first <= number <= range.last }
}

// A range with no end, such as "9-", runs to the document's last page.
pub fn parse(text: Str, document_pages: Page) -> Selection {
  // No page is outside the document, out of order or selected twice.
  claim if succeeds {
    every at, range in result.ranges {
      range.last <= document_pages and (at == 0 or result.ranges[at - 1].last < range.first)
    }
  }

  var ranges = List<Range>()
  for part in text.split(',') {
    range = parse_range(part.trim(), document_pages)
    if ranges.last() is some(previous) and range.first <= previous.last {
      fail Problem.out_of_order
    }

    ranges.push(range)
  }

  count = ranges.sum(range => range.last - range.first + 1)
  Selection { ranges, count }
}

fn parse_range(text: Str, document_pages: Page) -> Range {
  (start, end) = text.cut('-')
  first = parse_page(start, document_pages)
  last = match end {
    none => first
    some("") => document_pages
    some(digits) => parse_page(digits, document_pages)
  }

  if last < first { fail Problem.out_of_order }
  Range { first, last }
}

fn parse_page(digits: Str, document_pages: Page) -> Page {
  number = digits.parse_digits(10) else fail Problem.malformed
  if not 1 <= number <= document_pages { fail Problem.outside }
  Page(number)
}

// The page at this position among the selected ones, counting from 0.
pub fn Selection.page_at(self, position: Int) -> Page {
  require 0 <= position < @count
  claim result == listed(@ranges)[position]

  var left = position
  for at, range in @ranges {
    invariant listed(@ranges[at..])[left] == listed(@ranges)[position]

    size = range.last - range.first + 1
    if left < size { return range.first + left }
    left -= size
  }

  panic("the ranges hold `count` pages")
}

// The numbers whose flags are set, counting from 1, or none if no flag is.
pub fn marked(flags: [Bool]) -> Selection? {
  require flags.size <= max_pages
  claim match result {
    some(selection) => every number: Int {
      covers(selection.ranges, number) == (1 <= number <= flags.size and flags[number - 1])
    }
    none => every flag in flags { not flag }
  }

  var ranges = List<Range>()
  for at, is_set in flags {
    if not is_set { continue }
    first = if ranges.last()?.last == at { ranges.remove(ranges.size - 1).first } else { at + 1 }
    ranges.push(Range { first, last: at + 1 })
  }

  if ranges.is_empty() { return none }
  count = ranges.sum(range => range.last - range.first + 1)
  Selection { ranges, count }
}

pub fn Selection.has(self, number: Int) -> Bool {
  claim result == covers(@ranges, number)

  at = @ranges.partition_point(range => range.last < number)
  @ranges.get(at) is some(range) and range.first <= number
}

pub fn Selection.list(self) -> List<Int> {
  claim result == listed(@ranges)

  var all = List<Int>()
  for at, range in @ranges {
    invariant all + listed(@ranges[at..]) == listed(@ranges)

    all.extend(List.filled_by(range.last - range.first + 1, offset => range.first + offset))
  }

  all
}

// Ranges that go upward cover as many numbers as their sizes add up to.
pub proof fn covered_count(ranges: [Range], limit: Int) {
  require every at in 1..ranges.size { ranges[at - 1].last < ranges[at].first }
  require limit >= 0, if ranges.last() is some(top) { top.last <= limit }
  claim range_list(1, limit + 1).count(number => covers(ranges, number))
    == ranges.sum(range => range.last - range.first + 1)

  top = ranges.last() else return
  rest = ranges[..ranges.size - 1]
  prove every range in rest { range.last < top.first }
  covered_count(rest, top.first - 1)
  range_list_join(1, top.first, limit + 1)
  range_list_join(top.first, top.last + 1, limit + 1)
  count_same(
    range_list(1, top.first),
    number => covers(ranges, number),
    number => covers(rest, number),
  )
  prove range_list(top.first, top.last + 1).count(number => covers(ranges, number))
    == top.last - top.first + 1
}
