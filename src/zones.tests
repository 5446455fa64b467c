// `processes` has the cheapest process of each quantity from `first` on.
fn zones_of(first: Int, processes: [Size]) -> Zones {
  var zones = Zones(first)
  for at, process in processes {
    zones.add(Run { first: first + at, last: first + at, process })
  }

  zones
}

// Takes a digit for each quantity, and shows each zone as its range and its processes.
fn shown(first: Int, digits: Str) -> Text {
  zones = zones_of(first, digits.bytes.map(digit => Size(digit - '0'))).list()
  zones.map(zone => "{zone.first}-{zone.last} {zone.processes}").join(", ")
}

test "short runs in a row share a zone, and a long run has its own" {
  expect shown(20, "0000010110111111112102222")
    == "20-24 [0], 25-29 [1, 0], 30-37 [1], 38-40 [2, 1, 0], 41-44 [2]"
}

test "clean changes in a narrow range are exact" {
  expect shown(1000, "0") == "1000-1000 [0]"
  expect shown(1000, "1100") == "1000-1001 [1], 1002-1003 [0]"
  expect shown(1000, "001122") == "1000-1001 [0], 1002-1003 [1], 1004-1005 [2]"
  expect shown(1000, "0121234345")
    == "1000-1000 [0], 1001-1004 [1, 2], 1005-1008 [3, 4], 1009-1009 [5]"
}

test "endless changes take only a few zones" {
  expect zones_of(1, List.filled_by(20_000, i => Size(i % 2))).list().size == 6
}

type Process = Int where 0 <= it <= 5

test "joining two parts is the same as adding all in one" (first: u8, runs: List<(Process, u8)>) {
  processes = runs.flat_map(((process, length)) => List<Size>.filled(1 + length % 12, process))
  start = 1 + Int(first) % 40
  for cut in 1..processes.size by 5 {
    var joined = zones_of(start, processes[..cut])
    joined.append(zones_of(start + cut, processes[cut..]))
    expect joined == zones_of(start, processes)
  }
}
