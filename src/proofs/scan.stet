// Shows that a scan finds every hotel that matches.

part of scan

// Says that each result so far has its first open offer noted.
spec fn Scan.knows_cheapest(self, tester: Tester) -> Bool {
  tester.has_noted(@qualifying, none, :all, @cheapest, @cheapest)
}

proof fn finds_all(scan: Scan, tester: Tester) {
  spec outlook = tester.outlook

  require scan.knows_cheapest(tester)
  require every lane: Lane {
    if scan.qualifying.has(lane) {
      outlook.eligible.has(lane)
    } else {
      not (outlook.eligible.has(lane)
        and outlook.bound(none).hotels.has(lane)
        and tester.has_open(lane, none))
    }
  }

  claim scan.has_scanned(tester.shard, tester.demands, outlook.among)

  bound_is_right(outlook, tester.shard, tester.demands, none)
  tests_decide(outlook, tester.shard, tester.demands, none)
}
