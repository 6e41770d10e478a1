// Divides one second of each data line among the transfers that cross it.
import ./car { LineId }

// `lines` has no repeats. `wanted` is the most that the unit can take in this second.
pub data Transfer { lines: List<LineId>, wanted: Size }

// How many bytes cross a line, if each transfer sends its share.
pub spec fn load_on(line: LineId, transfers: [Transfer], shares: [Size]) -> Int {
  require shares.size == transfers.size

  range_list(0, transfers.size)
    .sum(i => if transfers[i].lines.has(line) { Int(shares[i]) } else { 0 })
}

// Returns how many bytes each transfer may send. Each gets an equal part of its most crowded line,
// and what that leaves unused goes to the earliest transfers that can take it.
pub fn divide(capacities: [Size], transfers: [Transfer]) -> List<Size> {
  claim result.size == transfers.size
  claim every i in 0..transfers.size { result[i] <= transfers[i].wanted }

  // No line is given more than it can carry.
  claim every line in 0..capacities.size { load_on(line, transfers, result) <= capacities[line] }

  var users = List.filled(capacities.size, 0)
  for transfer in transfers {
    for line in transfer.lines { users[line] += 1 }
  }

  var free = copy capacities, shares = List.filled(transfers.size, Size(0))
  for i, transfer in transfers {
    // On every line, what's been handed out and what's still free stay within its capacity.
    invariant fits(capacities, free, transfers, shares)

    var equal_part = transfer.wanted
    for line in transfer.lines { equal_part = min(equal_part, capacities[line] / users[line]) }
    spec before = shares
    shares[i] = take_from(edit free, transfer.lines, equal_part)
    proof one_share_changes(transfers, before, shares, i)
  }

  for i, transfer in transfers {
    invariant fits(capacities, free, transfers, shares)

    spec before = shares
    shares[i] += take_from(edit free, transfer.lines, transfer.wanted - shares[i])
    proof one_share_changes(transfers, before, shares, i)
  }

  shares
}

// Takes up to `wanted` bytes from each of the lines, and returns how many it got.
fn take_from(edit free: [Size], lines: [LineId], wanted: Size) -> Size {
  claim result <= wanted
  claim every line in 0..free.size {
    free[line] + (if lines.has(line) { result } else { 0 }) <= (old free)[line]
  }

  var granted = wanted
  for line in lines { granted = min(granted, free[line]) }
  for line in lines { free[line] -= granted }

  granted
}

spec fn fits(capacities: [Size], free: [Size], transfers: [Transfer], shares: [Size]) -> Bool {
  shares.size == transfers.size and free.size == capacities.size and every line in 0..free.size {
    load_on(line, transfers, shares) + free[line] <= capacities[line]
  }
}

proof fn one_share_changes(transfers: [Transfer], before: [Size], after: [Size], at: Int) {
  require before.size == transfers.size, after.size == transfers.size, 0 <= at < transfers.size
  require every i in 0..transfers.size { i == at or after[i] == before[i] }
  claim every line: LineId {
    load_on(line, transfers, after) - load_on(line, transfers, before)
      == if transfers[at].lines.has(line) { after[at] - before[at] } else { 0 }
  }
}
