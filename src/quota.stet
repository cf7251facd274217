// Counts, in every lane, how many more of a group's electives a student may take.
import ./row { Row, everyone, lanes, nobody }

pub type Quota {
  digits: List<Row>,           // Lowest first, and as many as the group's count has.
  pub readonly students: Row,  // Those who have any left.
}
  claim every lane in 0..lanes { @students.holds(lane) == (number_in(@digits, lane) > 0) }

pub spec fn Quota.left(self, lane: Int) -> Int {
  claim result >= 0

  number_in(@digits, lane)
}

spec fn number_in(digits: [Row], lane: Int) -> Int {
  claim 0 <= result < 1 << digits.size

  highest = digits.last() else return 0
  number_in(digits[..digits.size - 1], lane) + worth(highest.holds(lane), digits.size - 1)
}

spec fn worth(is_set: Bool, place: Int) -> Int {
  if is_set and place >= 0 { 1 << place } else { 0 }
}

pub inline fn Quota.new(count: Size) -> Quota {
  claim every lane in 0..lanes { result.left(lane) == count }

  proof row.everyone_is_full()
  var digits = List<Row>(), rest = count
  while rest > 0 {
    invariant every lane in 0..lanes {
      number_in(digits, lane) + rest * (1 << digits.size) == count
    }

    digits.push(if rest % 2 == 1 { everyone } else { nobody })
    rest /= 2
  }

  Quota { digits, students: if count > 0 { everyone } else { nobody } }
}

// Takes one from each of these students who has any left.
pub inline fn Quota.use_one(edit self, students: Row) {
  claim every lane in 0..lanes {
    @left(lane) == max((old self).left(lane) - Int(students.holds(lane)), 0)
  }

  var borrow = students.both(@students), with_any = nobody
  spec using = borrow
  for place in 0..@digits.size {
    invariant every lane in 0..lanes {
      number_in(@digits[..place], lane)
        == number_in((old @digits)[..place], lane)
          - Int(using.holds(lane))
          + worth(borrow.holds(lane), place)
    }

    invariant every lane in 0..lanes {
      with_any.holds(lane) == (number_in(@digits[..place], lane) > 0)
    }

    digit = @digits[place].xor(borrow)
    @digits[place].set(digit)
    borrow = borrow.both(digit)
    with_any = with_any.either(digit)
  }

  @students.set(with_any)
}
