// Which pages go on each side of each sheet of one copy.
//
// A sheet is worked out from its index alone. So wherever printing resumes, fronts and backs are
// paired as they would have been without the break.
import bytes { Bytes }
import ./pages { Page, Selection, listed }

pub data Layout { pages: Selection, is_two_sided: Bool }
pub Layout is Bytes

pub data Sheet { front: Page, back: Page? }

pub spec fn Sheet.page_count(self) -> Int {
  if @back is none { 1 } else { 2 }
}

pub fn Layout.sheet_count(self) -> Page {
  // There's room for every page, and no sheet is blank.
  claim @pages_before(result) == @pages.count and @pages_before(result - 1) < @pages.count

  if @is_two_sided { (@pages.count + 1) / 2 } else { @pages.count }
}

// How many pages are on the sheets before this one.
pub fn Layout.pages_before(self, index: Int) -> Int {
  min(if @is_two_sided { index * 2 } else { index }, @pages.count)
}

pub fn Layout.pages_on(self, index: Int) -> Int { @pages_before(index + 1) - @pages_before(index) }

pub fn Layout.sheet(self, index: Int) -> Sheet {
  require 0 <= index < @sheet_count()
  spec wanted = listed(@pages.ranges)
  claim if not @is_two_sided { result.front == wanted[index] and result.back is none }
  claim if @is_two_sided {
    result.front == wanted[2 * index] and match result.back {
      some(back) => 2 * index + 1 < wanted.size and back == wanted[2 * index + 1]
      none => 2 * index + 1 == wanted.size
    }
  }

  // No page is skipped or repeated between this sheet and the next.
  claim result.page_count() == @pages_on(index)

  position = @pages_before(index)
  has_back = @is_two_sided and position + 1 < @pages.count
  Sheet {
    front: @pages.page_at(position),
    back: if has_back { @pages.page_at(position + 1) } else { none },
  }
}
