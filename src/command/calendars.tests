// Each host's own windows, clock and blackouts.
import server/scenarios
import ./cases { Rollout, expect_plan, host }

test "a blackout goes by the host's own midnight, and one that delays a wave may blame the gap"
    with scenarios {
  rollout = Rollout {
    deadline: "2027-01-14T00:00:00Z",
    gap: "1d",
    waves: [("kernel", "1h"), ("firmware", "1h")],
    blackouts: `{"ops": ["2027-01-11"], "pay": ["2027-01-11..2027-01-12"]}`,
    hosts: [
      host("tokyo", ["Mon-Sun 00:00-24:00"], offset: "+09:00"),
      host("seattle", ["Mon-Sun 00:00-24:00"], offset: "-08:00"),
      host("mondays", ["Mon 02:00-04:00"]),
      host("frozen", ["Mon-Sun 02:00-04:00"], team: "pay"),
    ],
  }

  rows = """
    placed\ttokyo\tkernel\t2027-01-12T00:00:00+09:00\t2027-01-12T01:00:00+09:00
    placed\ttokyo\tfirmware\t2027-01-13T01:00:00+09:00\t2027-01-13T02:00:00+09:00
    placed\tseattle\tkernel\t2027-01-10T16:00:00-08:00\t2027-01-10T17:00:00-08:00
    placed\tseattle\tfirmware\t2027-01-12T00:00:00-08:00\t2027-01-12T01:00:00-08:00
    unplaced\tmondays\tkernel\tblackout\twherever a window has room, it would overlap a blackout
    unplaced\tfrozen\tfirmware\tgap\tthe gap leaves too little time for it (kernel can't end before 2027-01-13T03:00:00Z)

    """

  expect_plan(rollout.json(), rows, unplaced: "2 of 4")
}

test "windows that touch count as one, and rare hosts keep their place among usual ones"
    with scenarios {
  nine_windows = List.filled_by(6, hour => "Tue 0{hour}:00-0{hour}:20")
    + List.filled_by(3, hour => "Wed 0{hour + 1}:00-0{hour + 2}:00")
  rollout = Rollout {
    waves: [("kernel", "3h")],
    hosts: [
      host("touching", ["Mon 00:00-01:00", "Sun 22:00-24:00"]),
      host("nine", nine_windows.map(window => window[..])),
      host("short", ["Mon-Mon 01:00-03:59"], groups: []),
      host(`\u0065scaped`, ["fri-MON 05:00-08:00"]),
      host("no-groups", ["Thu 01:00-04:00"], groups: []),
      host("usual", ["Sat 22:00-04:00"], offset: "+01:00"),
    ],
  }

  rows = """
    placed\ttouching\tkernel\t2027-01-17T22:00:00Z\t2027-01-18T01:00:00Z
    placed\tnine\tkernel\t2027-01-13T01:00:00Z\t2027-01-13T04:00:00Z
    placed\tescaped\tkernel\t2027-01-11T05:00:00Z\t2027-01-11T08:00:00Z
    placed\tno-groups\tkernel\t2027-01-14T01:00:00Z\t2027-01-14T04:00:00Z
    placed\tusual\tkernel\t2027-01-16T22:00:00+01:00\t2027-01-17T01:00:00+01:00
    unplaced\tshort\tkernel\twindow\tno window that's left has room for it

    """

  expect_plan(rollout.json(), rows, unplaced: "1 of 6")
}
