// Offers one course to every lane, counting their credits and failures a digit at a time.
part of block

// Each number of credits, with a word of ones or zeros for each digit.
const credit_words: [[u64; 8]; 256] = spread_all()

fn spread_all() -> [[u64; 8]; 256] {
  var words = [[u64(0); 8]; 256]
  for credits in 0..256 { words[credits] = vector(place => spread(u8(credits), place)) }
  words
}

inline fn in_every_lane<digits>(credits: u8) -> [Vector; digits] {
  claim if credits < 1 << digits {
    every at in 0..512 { number_in(result, at) == credits }
  }

  var found = [[u64(0); 8]; digits]
  for place in 0..digits { found[place] = [credit_words[credits][place]; 8] }
  proof credit_words_are_right(credits)

  prove every at in 0..512 { number_in(found, at) == credits % (1 << digits) } by {
    digits_add_up(found, credits, digits, at)
  }

  found
}

// Offers one course to every student. Returns true if nobody has it left to pass.
inline fn offer<credit_digits, room_digits, watches, has_groups>(
  offering: Offering,
  edit rows: [Row],
  edit room: [[Vector; room_digits]; vectors],
  edit quotas: [Quota],
  edit busy: Row,
  edit held: [HeldBack],
) -> Bool {
  spec first = Int(offering.first_row)
  proved require offering.credits < 1 << credit_digits, has_groups == 1 or offering.group is none
  claim differ_only_from(first, old rows, rows), only_grows(old held, held)
  claim every lane in 0..lanes {
    had = room_in(old room, lane)
    is_taken = is_taking(offering, old rows, old quotas, had, lane)
    standing(rows, first, lane) == standing(old rows, first, lane).after_offer(is_taken)
      and room_in(room, lane) == (if is_taken { had - offering.credits } else { had })
      and busy.holds(lane) == ((old busy).holds(lane) or is_taken)
      and has_used_quota(offering, is_taken, old quotas, quotas, lane)
  }

  claim watches == 0 or every lane in 0..lanes {
    every need in 0..3 {
      if is_kept_out(offering, old rows, old quotas, room_in(old room, lane), lane, need) {
        is_held(held, first / rows_per_course, need, lane)
      }
    }
  }

  proof {
    row.nobody_is_empty()
    row.everyone_is_full()
  }

  var lacking = [nobody; 3]
  for need in 0..3 { lacking[need] = rows[offering.needs[need]].loaded() }
  lacking_any = lacking[0].either(lacking[1]).either(lacking[2])
  group = if has_groups == 1 { offering.group } else { none }

  // Those who skip an elective, since they've passed or are taking enough of its group.
  filled = if group is some(own) { everyone.without(quotas[own].students) } else { nobody }
  credits = in_every_lane<credit_digits>(offering.credits)

  first_row = Int(offering.first_row)
  (with_room, takers, left) = take_course<credit_digits, room_digits>(
    lacking_any.either(filled),
    credits,
    edit rows[first_row..first_row + rows_per_course],
    edit room,
    edit busy,
  )
  if group is some(own) { quotas[own].use_one(takers) }
  if watches == 1 {
    note_held_back(offering.course(), with_room.without(filled), lacking, edit held)
  }

  left.is_empty()
}

// Those who want a course, lack nothing and have room take it. Returns those who wanted it and had
// room, those who took it, and those who still have to pass it.
inline fn take_course<credit_digits, room_digits>(
  lacking: Row,
  credits: [Vector; credit_digits],
  edit own: [Row],
  edit room: [[Vector; room_digits]; vectors],
  edit busy: Row,
) -> (Row, Row, Row) {
  require own.size == rows_per_course
  claim every lane in 0..lanes {
    (was, had, cost) =
      (standing(old own, 0, lane), room_in(old room, lane), number_in(credits, lane % 512))
    is_taking = was.to_pass and cost <= had and not lacking.holds(lane)
    result.0.holds(lane) == (was.to_pass and cost <= had)
      and result.1.holds(lane) == is_taking
      and standing(own, 0, lane) == was.after_offer(is_taking)
      and room_in(room, lane) == had - (if is_taking { cost } else { 0 })
      and busy.holds(lane) == ((old busy).holds(lane) or is_taking)
  }

  var with_room = nobody, takers = nobody, left = nobody
  for v in 0..vectors {
    invariant every later in v..vectors {
      room[later] == (old room)[later]
        and busy.bits[later] == (old busy).bits[later]
        and every at in 0..rows_per_course { own[at].bits[later] == (old own)[at].bits[later] }
    }

    invariant every done in 0..v {
      every at in 0..512 {
        (was, had, cost) =
          (standing_in(old own, done, at), number_in((old room)[done], at), number_in(credits, at))
        is_taking = was.to_pass and cost <= had and not is_on(lacking.bits[done], at)
        is_on(with_room.bits[done], at) == (was.to_pass and cost <= had)
          and is_on(takers.bits[done], at) == is_taking
          and standing_in(own, done, at) == was.after_offer(is_taking)
          and number_in(room[done], at) == had - (if is_taking { cost } else { 0 })
          and is_on(busy.bits[done], at) == (is_on((old busy).bits[done], at) or is_taking)
      }
    }

    wanting = own[to_pass].bits[v]
    eligible = vector(k => wanting[k] & ~lacking.bits[v][k])
    (taking, fits) = take_room<credit_digits, room_digits>(eligible, credits, edit room[v])
    with_room.bits[v] = vector(k => wanting[k] & fits[k])
    takers.bits[v] = taking
    busy.bits[v] = vector(k => busy.bits[v][k] | taking[k])
    passing = sit_exam(taking, v, edit own)
    left.bits[v] = vector(k => wanting[k] ^ passing[k])
    own[to_pass_before].bits[v] = wanting
    own[to_pass].bits[v] = left.bits[v]
  }

  proof {
    standings_agree(old own)
    standings_agree(own)
  }

  (with_room, takers, left)
}

inline fn note_held_back(course: Size, with_room: Row, lacking: [Row; 3], edit held: [HeldBack]) {
  claim only_grows(old held, held)
  claim every lane in 0..lanes {
    every need in 0..3 {
      if with_room.holds(lane)
          and every other in 0..3 { lacking[other].holds(lane) == (other == need) } {
        is_held(held, course, need, lane)
      }
    }
  }

  edit rows = held[course]
  for need in 0..3 {
    others = lacking[(need + 1) % 3].either(lacking[(need + 2) % 3])
    rows[need] = rows[need].either(with_room.without(others).both(lacking[need]))
  }
}

// Subtracts the credits from the room of the eligible students who have enough. Returns them, and
// everyone who had enough.
inline fn take_room<credit_digits, room_digits>(
  eligible: Vector,
  credits: [Vector; credit_digits],
  edit room: [Vector; room_digits],
) -> (Vector, Vector) {
  claim every at in 0..512 {
    (had, cost) = (number_in(old room, at), number_in(credits, at))
    is_on(result.1, at) == (cost <= had)
      and is_on(result.0, at) == (is_on(eligible, at) and cost <= had)
      and number_in(room, at) == if is_on(result.0, at) { had - cost } else { had }
  }

  before = room
  var flips = credits
  var borrow = vector(k => credits[0][k] & ~before[0][k])
  for place in 1..credit_digits {
    invariant every at in 0..512 { is_on(borrow, at) == borrows(before, credits, place, at) }
    invariant every done in 0..place {
      every at in 0..512 {
        is_on(flips[done], at) == is_flipped(before, credits, done, at)
      }
    }

    flip = vector(k => credits[place][k] ^ borrow[k])
    borrow = vector(k => (flip[k] & ~before[place][k]) | (~flip[k] & credits[place][k]))
    flips[place] = flip
  }

  var fits = vector(k => ~borrow[k])
  for place in credit_digits..room_digits {
    invariant every at in 0..512 { is_on(fits, at) != borrows(before, credits, place, at) }

    fits = vector(k => fits[k] | before[place][k])
  }

  taking = vector(k => eligible[k] & fits[k])

  for place in 0..credit_digits {
    invariant every done in 0..place { is_difference(room[done], before, credits, done, taking) }

    room[place] = vector(k => before[place][k] ^ (taking[k] & flips[place][k]))
  }

  borrow = vector(k => taking[k] & borrow[k])
  for place in credit_digits..room_digits {
    invariant every done in 0..place { is_difference(room[done], before, credits, done, taking) }
    invariant every at in 0..512 {
      is_on(borrow, at) == (is_on(taking, at) and borrows(before, credits, place, at))
    }

    room[place] = vector(k => before[place][k] ^ borrow[k])
    borrow = vector(k => room[place][k] & ~before[place][k])
  }

  prove every at in 0..512 {
    (had, cost) = (number_in(before, at), number_in(credits, at))
    is_on(fits, at) == (cost <= had)
      and number_in(room, at) == if is_on(taking, at) { had - cost } else { had }
  } by {
    borrowing_subtracts(before, credits, room, is_on(taking, at), at)
  }

  (taking, fits)
}

// Takes one from the failures of those who sit the exam, and returns those who had none left.
inline fn sit_exam(taking: Vector, v: VectorIndex, edit own: [Row]) -> Vector {
  require own.size == rows_per_course
  claim every at in 0..rows_per_course {
    every other in 0..vectors {
      (at >= low_failures and other == v) or own[at].bits[other] == (old own)[at].bits[other]
    }
  }

  claim every at in 0..512 {
    had = low_digits(old own, v, at)
    is_on(result, at) == (is_on(taking, at) and had == 0)
      and low_digits(own, v, at)
        == if not is_on(taking, at) { had } else if had == 0 { 7 } else { had - 1 }
  }

  // A digit borrows from the next if it goes from 0 to 1.
  edit failures = own[low_failures..]
  (ones, twos, fours) = (failures[0].bits[v], failures[1].bits[v], failures[2].bits[v])
  new_twos = vector(k => twos[k] ^ (taking[k] & ~ones[k]))
  new_fours = vector(k => fours[k] ^ (new_twos[k] & ~twos[k]))
  failures[0].bits[v] = vector(k => ones[k] ^ taking[k])
  failures[1].bits[v] = new_twos
  failures[2].bits[v] = new_fours
  vector(k => new_fours[k] & ~fours[k])
}
