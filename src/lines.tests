fn over(lines: [LineId], wanted: Size) -> Transfer { Transfer { lines: copy lines, wanted } }

test "a line is split equally" {
  expect divide([90], [over([0], 99), over([0], 99), over([0], 99)]) == [30, 30, 30]
}

test "what one transfer can't use goes to another" {
  expect divide([90], [over([0], 10), over([0], 99)]) == [10, 80]
  expect divide([90, 5], [over([1, 0], 99), over([0], 99)]) == [5, 85]
}

test "a line with fewer bytes than transfers still carries them" {
  expect divide([2], [over([0], 1), over([0], 9), over([0], 9)]) == [1, 1, 0]
}

test "an idle car sends nothing" { expect divide([5], []) == [] }

type SmallRate = Int where 1 <= it <= 40

// The estimates in reserve rely on there being no waste.
test "no line is overloaded, and no transfer is starved or held back for nothing" (
  rates: [SmallRate; 3],
  requests: List<([Bool; 3], SmallRate)>,
) {
  capacities = rates.map(rate => Size(rate))
  transfers = requests.map(((crosses, wanted)) => {
    over([Size(0), 1, 2].filter(line => crosses[line]), wanted)
  })

  shares = divide(capacities, transfers)
  var loads = [0, 0, 0]
  for i, transfer in transfers {
    for line in transfer.lines { loads[line] += shares[i] }
  }

  for line, load in loads { expect load <= capacities[line] }
  for i, transfer in transfers {
    if shares[i] == transfer.wanted { continue }
    expect transfer.lines.any(line => loads[line] == capacities[line])
    expect transfer.lines.any(line => {
      shares[i] >= capacities[line] / transfers.count(other => other.lines.has(line))
    })
  }
}
