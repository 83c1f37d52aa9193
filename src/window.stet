// Which of a list's items are in sight. An item can be several rows tall, and is never shown in
// part.

// The items `first..end`.
pub data Window { first: Size, end: Size }

// The items from `first` on that fit in `rows`.
pub fn window_from(heights: [Size], first: Size, rows: Size) -> Window {
  require first <= heights.size
  claim result.first == first and first <= result.end <= heights.size
  claim heights[first..result.end].sum() <= rows
  claim result.end == heights.size or heights[first..=result.end].sum() > rows

  var end = first, used = 0
  while end < heights.size and used + heights[end] <= rows {
    used += heights[end]
    end += 1
  }

  Window { first, end }
}

// The first of the items before `end` that fit in `rows`.
pub fn first_before(heights: [Size], end: Size, rows: Size) -> Size {
  require end <= heights.size
  claim result <= end and heights[result..end].sum() <= rows
  claim if end > 0 and heights[end - 1] <= rows { result < end }

  var first = end, used = 0
  while first > 0 and used + heights[first - 1] <= rows {
    first -= 1
    used += heights[first]
  }

  first
}

// Scrolls from `top` as little as it takes to show the selected item, and not past the list's end.
pub fn window_around(heights: [Size], top: Size, selected: Size, rows: Size) -> Window {
  require selected < heights.size
  claim result.first <= result.end <= heights.size
  claim heights[result.first..result.end].sum() <= rows
  claim if heights[selected] <= rows { result.first <= selected < result.end }

  lowest = min(top, first_before(heights, heights.size, rows))
  window_from(heights, min(max(lowest, first_before(heights, selected + 1, rows)), selected), rows)
}
