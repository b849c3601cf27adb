// A circle is a group of families whose balances cancel out. A circle of n families can settle with
// n - 1 transfers, so the shortest plan is the one with the most circles.

// The search tries every group, and so doubles with each family that isn't settled.
pub const max_searched = 12

// Gives each family the number of its circle. With too many to search, they're all in one.
pub fn find(balances: [Int]) -> List<Int> {
  var circle_of = List.filled(balances.size, 0), unsettled = List<Size>()
  for column, balance in balances {
    if balance != 0 { unsettled.push(column) }
  }

  if unsettled.size > max_searched { return circle_of }
  groups = every_group(unsettled.map(column => balances[column]))

  // Takes the whole group apart in its best order. A new circle begins whenever the rest cancels.
  var members = groups.size - 1, circle = 0
  while members != 0 {
    group = groups[members]
    if group.total == 0 { circle += 1 }
    circle_of[unsettled[group.last_member]] = circle
    members -= 1 << group.last_member
  }

  circle_of
}

// `circles` is the most that these families can make, by adding `last_member` last.
data Group { total: Int, circles: Int, last_member: Int }

// A group's position in the list has a bit set for each of its members.
fn every_group(balances: [Int]) -> List<Group> {
  var groups: List<Group> = [Group { total: 0, circles: 0, last_member: 0 }]
  for members in 1..(1 << balances.size) {
    var best = Group { total: 0, circles: -1, last_member: 0 }
    for member, balance in balances {
      if (members >> member) & 1 == 0 { continue }
      others = groups[members - (1 << member)]
      total = others.total + balance
      circles = others.circles + if total == 0 { 1 } else { 0 }
      if circles > best.circles { best = Group { total, circles, last_member: member } }
    }

    groups.push(best)
  }

  groups
}
