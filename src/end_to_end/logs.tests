// Counts during which pallets kept moving, as --movements tells.
import server/scenarios { CommandResult }
import ../main { one_beam, run_count }

test "proper movements during a count leave nothing to do" with scenarios {
  result = run_count(
    slot_rows: one_beam([1200, 1200, 1200, 1200, 1200]),
    booked: """
      P1,S2,1200,500
      P3,S4,1200,500
      P5,S5,1200,500
      """,
    scan: """
      slot,pallet,time
      S1,P1,2027-01-06 09:00:00
      S2,EMPTY,2027-01-06 09:01:00
      S3,P2,2027-01-06 09:02:00
      S4,EMPTY,2027-01-06 09:03:00
      S5,P5,2027-01-06 09:04:00
      """,
    log: """
      2027-01-06 09:50:00,P3,,S4
      2027-01-06 09:30:00,P1,S1,S2
      2027-01-06T09:40:00,P2,S3,
      2027-01-06 08:00:00,P5,,S5
      """,
  )

  expect result == CommandResult {
    exit_code: 0,
    stdout: """
      The scan shows what is in 1 of 5 slots.
      Movements overtook the scan of 4 slots.
      To do: 0 moves, 0 corrections, 0 slots to block, 0 checks.

      """,
  }
}

test "a pallet that was put in the wrong slot during the count is rebooked" with scenarios {
  result = run_count(
    slot_rows: one_beam([1200, 1200, 1200, 1200]),
    booked: "P1,S2,1200,500",
    scan: """
      slot,pallet,time
      S1,P1,2027-01-06 09:00:00
      S2,EMPTY,2027-01-06 09:20:00
      S3,P1,2027-01-06 09:21:00
      S4,,
      """,
    log: "2027-01-06 09:10:00,P1,S1,S2",
  )

  expect result == CommandResult {
    exit_code: 1,
    stdout: """
      The scan shows what is in 2 of 4 slots.
      Movements overtook the scan of 1 slot.
      To do: 0 moves, 1 correction, 0 slots to block, 0 checks.

      WHAT HAPPENED
        Next bay  P1  booked in S2  found in S3

      OFFICE: post these corrections together, after any moves
        P1  from S2  to S3

      """,
  }
}

test "a driver isn't sent to a slot that was filled in the second that it was read" with scenarios {
  result = run_count(
    slot_rows: one_beam([600, 1200, 1200, 1200, 1200]),
    booked: """
      P1,S1,1200,900
      P2,S2,1200,500
      """,
    scan: """
      slot,pallet,time
      S1,P1,2027-01-06 09:00:00
      S2,EMPTY,2027-01-06 09:01:00
      S3,P3,2027-01-06 09:02:00
      S4,EMPTY,2027-01-06 09:03:00
      S5,EMPTY,2027-01-06 09:04:00
      """,
    log: """
      2027-01-06 09:01:00,P2,,S2
      2027-01-06 09:30:00,P3,S3,
      2027-01-06 09:02:59,P4,S4,
      """,
  )

  expect result == CommandResult {
    exit_code: 1,
    stdout: """
      The scan shows what is in 3 of 5 slots.
      Movements overtook the scan of 2 slots.
      To do: 1 move, 1 correction, 0 slots to block, 0 checks.

      DRIVERS: make these moves, in this order
        1.  P1  from S1  to S4  too heavy (900 kg, limit 600 kg)

      OFFICE: post these corrections together, after any moves
        P1  from S1  to S4  once it has been moved

      """,
  }
}

test "a slot is rescanned if the wrong pallet may have been shipped from it" with scenarios {
  result = run_count(
    slot_rows: one_beam([1200, 1200, 1200]),
    booked: """
      P2,S2,1200,500
      P3,S3,1200,500
      """,
    scan: """
      slot,pallet,time
      S1,P2,2027-01-06 09:00:00
      S2,P1,2027-01-06 09:01:00
      S3,P3,2027-01-06 09:02:00
      """,
    options: "--show office",
    log: """
      2027-01-06 09:45:00,P1,,
      2027-01-06 09:30:00,P1,S1,
      """,
  )

  expect result == CommandResult {
    exit_code: 1,
    stdout: """
      The scan shows what is in 1 of 3 slots.
      Movements overtook the scan of 2 slots.
      To do: 0 moves, 0 corrections, 1 slot to block, 2 checks.

      OFFICE: block these slots until they have been checked
        S1  isn't known to be empty

      CHECK: go and look
        Rescan S1  it was read as P2 before P1 moved at 2027-01-06 09:30:00
        Rescan S2  it was read as P1 before P1 moved at 2027-01-06 09:30:00

      """,
  }
}

test "a later movement doesn't settle a pallet that was read in two slots" with scenarios {
  result = run_count(
    slot_rows: one_beam([1200, 1200, 1200, 1200]),
    booked: """
      P1,S2,1200,500
      P2,S3,1200,500
      """,
    scan: """
      slot,pallet,time
      S1,EMPTY,2027-01-06 09:00:00
      S2,P1,2027-01-06 09:01:00
      S3,P1,2027-01-06 09:02:00
      S4,EMPTY,2027-01-06 09:03:00
      """,
    log: "2027-01-06 09:30:00,P2,,S3",
  )

  expect result == CommandResult {
    exit_code: 1,
    stdout: """
      The scan shows what is in 2 of 4 slots.
      Movements overtook the scan of 0 slots.
      To do: 0 moves, 0 corrections, 0 slots to block, 2 checks.

      CHECK: go and look
        Rescan S2  P1 was read here and in another slot
        Rescan S3  P1 was read here and in another slot

      """,
  }
}

test "movements to and from the dock are judged as those with a blank are" with scenarios {
  result = run_count(
    slot_rows: one_beam([1200, 1200, 1200, 1200]),
    booked: """
      P1,STAGE-1,1200,500
      P2,S2,1200,500
      P3,DOCK,1200,500
      P4,S4,1200,500
      """,
    scan: """
      slot,pallet,time
      S1,P1,2027-01-06 09:00:00
      S2,EMPTY,2027-01-06 09:01:00
      S3,P9,2027-01-06 09:02:00
      S4,P4,2027-01-06 09:03:00
      """,
    options: "--outside DOCK --outside STAGE-1",
    log: """
      2027-01-06 09:20:00,P1,S1,DOCK
      2027-01-06 09:30:00,P1,DOCK,STAGE-1
      2027-01-06 09:40:00,P2,DOCK,S2
      2027-01-06 09:50:00,P3,S3,DOCK
      """,
  )

  expect result == CommandResult {
    exit_code: 1,
    stdout: """
      The scan shows what is in 1 of 4 slots.
      Movements overtook the scan of 3 slots.
      To do: 0 moves, 0 corrections, 1 slot to block, 1 check.

      OFFICE: block these slots until they have been checked
        S3  isn't known to be empty

      CHECK: go and look
        Rescan S3  it was read as P9 before P3 moved at 2027-01-06 09:50:00

      """,
  }
}

test "without --movements, a scan's times are ignored" with scenarios {
  result = run_count(slot_rows: one_beam([1200, 1200]), booked: "P1,S2,1200,500", scan: """
    slot,pallet,time
    S1,P1,2027-01-06 09:00:00
    S2,EMPTY,morning
    """)

  expect result == CommandResult {
    exit_code: 1,
    stdout: """
      The scan shows what is in 2 of 2 slots.
      To do: 0 moves, 1 correction, 0 slots to block, 0 checks.

      WHAT HAPPENED
        Next bay  P1  booked in S2  found in S1

      OFFICE: post these corrections together, after any moves
        P1  from S2  to S1

      """,
  }
}
