// Which pages go on each side of each sheet of one copy.
//
// A sheet is worked out from its index alone. So wherever printing resumes, fronts and backs are
// paired as they would have been without the break.
//
// A copy's printed sides are numbered from 1, in the order that they're printed. Positions among
// the selected pages count from 1 too, and the places on a side from 0.
import bytes { Bytes }
import cli
import json { Json }
import ./pages { Page, Selection, covers, listed, max_pages }

// What members call a layout, and how many places for pages it has on each side.
pub table Style | places: Int {
  one_up        | 1
  two_up        | 2
  four_up       | 4
  booklet       | 2
}

pub Style is Json, cli.Cli {
  one_up as "1up"
  two_up as "2up"
  four_up as "4up"
}

pub data Layout { pages: Selection, is_two_sided: Bool, style: Style = :one_up }
pub Layout is Bytes

// The document's page that's in a place, or 0 if it's empty.
pub type Place = Int where 0 <= it <= max_pages

// Each side's places go from left to right, and then downward. A blank back is left out.
pub data Sheet { front: List<Place>, back: List<Place>? }

// The selected page at this position, or 0 past the last.
spec fn Layout.selected(self, position: Int) -> Int {
  if 1 <= position <= @pages.count { listed(@pages.ranges)[position - 1] } else { 0 }
}

// A booklet's length, with the empty places at its end.
fn Layout.padded_count(self) -> Int {
  claim result % 4 == 0 and @pages.count <= result < @pages.count + 4

  (@pages.count + 3) / 4 * 4
}

pub fn Layout.side_count(self) -> Page {
  match @style {
    :one_up => @pages.count
    :two_up => (@pages.count + 1) / 2
    :four_up => (@pages.count + 3) / 4
    :booklet => if @pages.count == 1 { 1 } else { @padded_count() / 2 }
  }
}

pub fn Layout.sheet_count(self) -> Page {
  // There's room for every side, and no sheet is blank.
  claim @sides_before(result) == @side_count() and @sides_before(result - 1) < @side_count()
  claim if @style is :booklet and @is_two_sided { 4 * result == @padded_count() }

  if @is_two_sided { (@side_count() + 1) / 2 } else { @side_count() }
}

// How many sides are printed on the sheets before this one.
pub fn Layout.sides_before(self, index: Int) -> Int {
  min(if @is_two_sided { index * 2 } else { index }, @side_count())
}

// The numbers of a sheet's front, and of its back if that's printed.
pub fn Layout.sides_of(self, index: Int) -> (Int, Int?) {
  front = @sides_before(index) + 1
  (front, if front < @sides_before(index + 1) { front + 1 } else { none })
}

// Which of the selected pages goes in a place. It's past the last if the place is empty.
fn Layout.position_of(self, side: Int, place: Int) -> Int {
  match @style {
    :one_up => side
    :two_up => 2 * (side - 1) + place + 1
    :four_up => 4 * (side - 1) + place + 1
    // The first half is on the right of each front and the left of each back.
    :booklet => if place == side % 2 { side } else { @padded_count() + 1 - side }
  }
}

spec fn Layout.page_in(self, side: Int, place: Int) -> Int { @selected(@position_of(side, place)) }

// One of these pages is printed on the side.
pub spec fn Layout.shows_any(self, side: Int, wanted: Selection) -> Bool {
  any place in 0..@style.places { covers(wanted.ranges, @page_in(side, place)) }
}

// The sides that have any of these pages on them, or none if no side has.
pub fn Layout.sides_with(self, wanted: Selection) -> Selection? {
  claim every side: Int {
    (result is some(sides) and covers(sides.ranges, side))
      == (1 <= side <= @side_count() and @shows_any(side, wanted))
  }

  selected = @pages.list()
  var flags = List<Bool>()
  for side in 1..@side_count() + 1 {
    invariant flags.size == side - 1
    invariant every at, flag in flags { flag == @shows_any(at + 1, wanted) }

    flags.push(@has_any_on(side, selected, wanted))
  }

  pages.marked(flags)
}

fn Layout.has_any_on(self, side: Int, selected: [Int], wanted: Selection) -> Bool {
  proved require selected == listed(@pages.ranges), 1 <= side <= @side_count()
  claim result == @shows_any(side, wanted)

  for place in 0..@style.places {
    if selected.get(@position_of(side, place) - 1) is some(page) and wanted.has(page) {
      return true
    }
  }

  false
}

fn Layout.pages_on(self, side: Int) -> List<Place> {
  List.filled_by(@style.places, place => {
    position = @position_of(side, place)
    if position <= @pages.count { Place(@pages.page_at(position - 1)) } else { 0 }
  })
}

// The places hold the selected pages in order, starting after this many.
spec fn Layout.runs_on_from(self, skipped: Int, places: [Place]) -> Bool {
  places.size == @style.places and every at, page in places { page == @selected(skipped + at + 1) }
}

spec fn Layout.is_side(self, side: Int, places: [Place]) -> Bool {
  places.size == @style.places and every at, page in places { page == @page_in(side, at) }
}

spec fn Layout.is_pair(self, places: [Place], left: Int, right: Int) -> Bool {
  places.size == 2 and places[0] == @selected(left) and places[1] == @selected(right)
}

pub fn Layout.sheet(self, index: Int) -> Sheet {
  require 0 <= index < @sheet_count()
  claim if @style is not :booklet and not @is_two_sided {
    @runs_on_from(index * @style.places, result.front) and result.back is none
  }

  claim if @style is not :booklet and @is_two_sided {
    before_back = (2 * index + 1) * @style.places
    @runs_on_from(2 * index * @style.places, result.front) and match result.back {
      some(back) => before_back < @pages.count and @runs_on_from(before_back, back)
      none => before_back >= @pages.count
    }
  }

  claim if @style is :booklet and @is_two_sided {
    (n, k) = (@padded_count(), index + 1)
    @is_pair(result.front, n - 2 * k + 2, 2 * k - 1) and match result.back {
      some(back) => 2 * k <= @pages.count and @is_pair(back, 2 * k, n - 2 * k + 1)
      none => 2 * k > @pages.count and n - 2 * k + 1 > @pages.count
    }
  }

  // No sheet is blank.
  claim any page in result.front { page != 0 }

  // These are the very sides that are colored and charged for.
  claim @is_side(@sides_of(index).0, result.front)
  claim match @sides_of(index).1 {
    some(side) => result.back is some(places) and @is_side(side, places)
    none => result.back is none
  }

  (front, back) = @sides_of(index)
  Sheet { front: @pages_on(front), back: back.map(side => @pages_on(side)) }
}

// No selected page is left out of a copy, or is on it twice.
pub proof fn each_page_has_one_place(layout: Layout, position: Int) {
  require 1 <= position <= layout.pages.count

  (own_side, own_place) = (layout.home_of(position).0, layout.home_of(position).1)
  claim 1 <= own_side <= layout.side_count() and 0 <= own_place < layout.style.places
  claim every side in 1..=layout.side_count() {
    every place in 0..layout.style.places {
      (layout.position_of(side, place) == position) == (side == own_side and place == own_place)
    }
  }
}

// The side and the place that a selected page is in.
spec fn Layout.home_of(self, position: Int) -> (Int, Int) {
  if @style is :booklet {
    (min(position, @padded_count() + 1 - position), position % 2)
  } else {
    ((position - 1) / @style.places + 1, (position - 1) % @style.places)
  }
}
