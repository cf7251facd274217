// Counts, in every lane, how many more of a group's electives a student may take.
import ./row { Row, everyone, nobody }

pub type Quota {
  digits: List<Row>,           // Lowest first, and as many as the group's count has.
  pub readonly students: Row,  // Those who have any left.
}

pub inline fn Quota.new(count: Size) -> Quota {
  var digits = List<Row>(), rest = count
  while rest > 0 {
    digits.push(if rest % 2 == 1 { everyone } else { nobody })
    rest /= 2
  }

  Quota { digits, students: if count > 0 { everyone } else { nobody } }
}

// Takes one from each of these students who has any left.
pub inline fn Quota.use_one(edit self, students: Row) {
  var borrow = students.both(@students), with_any = nobody
  for place in 0..@digits.size {
    digit = @digits[place].xor(borrow)
    @digits[place].set(digit)
    borrow = borrow.both(digit)
    with_any = with_any.either(digit)
  }

  @students.set(with_any)
}
