// How rows are counted. Each list here says, from the top down, whether a row takes room.

pub spec fn taken(rows: [Bool]) -> Int { rows.count(takes_room => takes_room) }

// The most rows, from the bottom up, that take no more than this much room.
pub spec fn fitting(rows: [Bool], room: Int) -> Int {
  require room >= 0
  claim 0 <= result <= rows.size and taken(rows[rows.size - result..]) <= room
  claim result == rows.size
    or (rows[rows.size - result - 1] and taken(rows[rows.size - result..]) == room)
  claim (result == rows.size) == (taken(rows) <= room)

  last = rows.last() else return 0
  if Int(last) > room { 0 } else { 1 + fitting(rows[..rows.size - 1], room - Int(last)) }
}

// The fewest rows, from the top down, that take this much room, or else all of them.
pub spec fn filling(rows: [Bool], room: Int) -> Int {
  claim 0 <= result <= rows.size
  claim every at in 0..rows.size { (at >= result) == (taken(rows[..at]) >= room) }

  first = rows.first() else return 0
  if room <= 0 { 0 } else { 1 + filling(rows[1..], room - Int(first)) }
}
