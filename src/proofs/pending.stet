// Shows that the masks of pending offerings drop each course once, and only when it's been passed.
part of block

spec fn is_pending(pending: [u64], place: Int) -> Bool {
  0 <= place < page_size * pending.size and has_bit(pending[place / page_size], place % page_size)
}

// An offering is pending just if its course hasn't been dropped.
spec fn are_pending(pending: [u64], is_dropped: [Bool], plan: Plan) -> Bool {
  opaque
  every season, timetable in plan.timetables {
    every turn, course in plan.source.outline.lineups[season] {
      course < is_dropped.size
        and is_pending(pending, page_size * timetable.first_page + turn) != is_dropped[course]
    }
  }
}

proof fn pending_on_a_page(pending: [u64], is_dropped: [Bool], plan: Plan, season: Size, at: Size) {
  require are_pending(pending, is_dropped, plan),
    season < plan.timetables.size,
    plan.timetables[season].first_page <= at < pending.size

  spec lineup = plan.source.outline.lineups[season]
  spec start = page_size * (at - plan.timetables[season].first_page)
  claim every slot in 0..min(page_size, lineup.size - start) {
    lineup[start + slot] < is_dropped.size
      and has_bit(pending[at], slot) != is_dropped[lineup[start + slot]]
  }
}

proof fn all_begin_pending(pending: [u64], is_dropped: [Bool], plan: Plan) {
  require pending.size == plan.pages.size, every word in pending { word == u64.max_value() }
  require is_dropped.size == plan.course_count, not is_dropped.has(true)
  claim are_pending(pending, is_dropped, plan)
}

proof fn dropping_clears_its_places(
  before: [u64],
  after: [u64],
  is_dropped: [Bool],
  plan: Plan,
  course: Size,
  places: [u32],
) {
  require are_pending(before, is_dropped, plan), course < is_dropped.size
  require are_places_of(course, places, plan.timetables, plan.source.outline)
  require are_cleared(places, before, after)
  claim are_pending(after, is_dropped.with_item_at(course, true), plan)

  prove every season, timetable in plan.timetables {
    every turn, other in plan.source.outline.lineups[season] {
      (other == course) == any place in places { place == page_size * timetable.first_page + turn }
    }
  } by {
    each_course_has_one_turn(plan.source.outline, season)
  }
}

spec fn are_cleared(places: [u32], before: [u64], after: [u64]) -> Bool {
  before.size == after.size and every at in 0..page_size * after.size {
    is_pending(after, at) == (is_pending(before, at) and every place in places { place != at })
  }
}

// A course is only dropped once nobody has to pass it, and then nobody had to before.
spec fn drops_only_passed(
  rows_before: [Row],
  rows: [Row],
  was_dropped: [Bool],
  is_dropped: [Bool],
) -> Bool {
  was_dropped.size == is_dropped.size and every course in 0..is_dropped.size {
    every lane in 0..lanes {
      was = standing(rows_before, rows_per_course * course, lane)
      now = standing(rows, rows_per_course * course, lane)
      if is_dropped[course] == was_dropped[course] {
        now == was
      } else {
        is_dropped[course] and not was.to_pass and now == was.after_offer(false)
      }
    }
  }
}

spec fn is_within(part: u64, whole: u64) -> Bool {
  every k in 0..64 {
    if has_bit(part, k) { has_bit(whole, k) }
  }
}

spec fn are_within(parts: [u64], wholes: [u64], from: Size, to: Int) -> Bool {
  every at in from..to {
    at < min(parts.size, wholes.size) and is_within(parts[at], wholes[at])
  }
}

// Has dropped `count` courses, all from before this turn.
spec fn has_dropped(
  before: Block,
  now: Block,
  count: Int,
  plan: Plan,
  lineup: [Size],
  turn: Int,
) -> Bool {
  are_pending(now.pending, now.is_dropped, plan)
    and drops_only_passed(before.rows, now.rows, before.is_dropped, now.is_dropped)
    and count == before.is_dropped.count_of(false) - now.is_dropped.count_of(false)
    and every course in 0..min(plan.course_count, now.is_dropped.size) {
      turn_of(lineup, course) < turn or now.is_dropped[course] == before.is_dropped[course]
    }
}

spec fn has_forgotten(course: Size, before: [Row], after: [Row], course_count: Size) -> Bool {
  every other in 0..course_count {
    every lane in 0..lanes {
      was = standing(before, rows_per_course * other, lane)
      standing(after, rows_per_course * other, lane)
        == if other == course { was.after_offer(false) } else { was }
    }
  }
}
