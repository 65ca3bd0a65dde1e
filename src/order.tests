fn sure(tick: Int) -> Event {
  Event { scope: tick, position: 0, block_end: 1, earliest: tick, latest: tick }
}

fn optional(tick: Int) -> Event { Event { ..sure(tick), latest: none } }

test "a page is ahead only if it's sure to be registered, and sooner" {
  is_live = each(false, true)
  expect is_ahead([sure(1)], [each(sure(2), optional(2))], is_live)
  expect not is_ahead([sure(2)], [each(sure(1), sure(2), optional(1), optional(2))], is_live)
  expect not is_ahead([optional(1)], [sure(2)], is_live)
}

test "lines of one block keep their order, whenever it runs" {
  first = Event { scope: 0, position: 3, block_end: 5, earliest: 0, latest: none }
  expect precedes(first, Event { ..first, position: 4 })
  expect not precedes(first, Event { ..first, position: each(2, 3, 5) })
}

test "pages of different sections go by their mounts" {
  expect is_ahead([sure(3), sure(2)], [sure(4), sure(1)], false)
  expect not is_ahead([sure(4), sure(1)], [sure(3), sure(2)], false)
  expect not is_ahead([sure(3), optional(2)], [sure(4), sure(1)], each(false, true))
}

test "pages of one section don't depend on its mount" {
  expect is_ahead([optional(3), sure(1)], [optional(3), sure(2)], false)
}

test "a page that's added after its mount only wins if mounts are live" {
  is_live = each(false, true)
  expect is_ahead([sure(1), sure(3)], [sure(2)], is_live) == is_live
  expect is_certain([sure(1), Event { ..sure(3), earliest: 0 }], is_live) == is_live
}
