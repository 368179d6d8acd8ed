// Bookings at the places that --outside names.
import server/scenarios { CommandResult }
import ../main { one_beam, run_count }

test "pallets that are booked outside the racks leave nothing to do" with scenarios {
  result = run_count(
    slot_rows: one_beam([1200, 1200, 1200]),
    booked: """
      P1,S1,1200,500
      P2,DOCK,1200,500
      P3,DOCK,2600,1800
      P4, STAGE-1 ,,
      P5,S3,1200,500
      """,
    scan: """
      slot,pallet
      S1,P1
      S2,EMPTY
      """,
    options: "--outside DOCK --outside STAGE-1 --outside QUARANTINE --outside DOCK",
  )

  expect result == CommandResult {
    exit_code: 0,
    stdout: """
      The scan shows what is in 2 of 3 slots.
      To do: 0 moves, 0 corrections, 0 slots to block, 0 checks.

      """,
  }
}

test "a pallet with no room goes to the floor, and a missing one isn't booked at the dock"
    with scenarios {
  result = run_count(
    slot_rows: one_beam([600, 600, 600]),
    booked: """
      P1,S1,1200,900
      P2,DOCK,1200,500
      P3,S2,1200,500
      P4,S3,1200,500
      P5,DOCK,1200,500
      """,
    scan: """
      slot,pallet
      S1,P1
      S2,EMPTY
      S3,P3
      """,
    options: "--outside DOCK",
  )

  expect result == CommandResult {
    exit_code: 1,
    stdout: """
      The scan shows what is in 3 of 3 slots.
      To do: 1 move, 3 corrections, 0 slots to block, 1 check.

      WHAT HAPPENED
        Next bay  P3  booked in S2  found in S3

      DRIVERS: make these moves, in this order
        1.  P1  from S1  to the floor  too heavy (900 kg, limit 600 kg); no free slot is known to hold it

      OFFICE: post these corrections together, after any moves
        P1  from S1  to no location  once it has been moved
        P3  from S2  to S3
        P4  from S3  to no location

      CHECK: go and look
        Find P4  it was booked in S3

      """,
  }
}

test "a pallet that's booked at the dock, but found in the racks, is rebooked" with scenarios {
  result = run_count(
    slot_rows: one_beam([1200, 1200]),
    booked: """
      P1,DOCK,1200,500
      P2,DOCK,1200,500
      """,
    scan: "slot,pallet,time\nS1,P1,",
    options: "--outside DOCK",
  )

  expect result == CommandResult {
    exit_code: 1,
    stdout: """
      The scan shows what is in 1 of 2 slots.
      To do: 0 moves, 1 correction, 0 slots to block, 0 checks.

      WHAT HAPPENED
        Elsewhere  P1  booked in DOCK  found in S1

      OFFICE: post these corrections together, after any moves
        P1  from DOCK  to S1

      """,
  }
}

test "a pallet that isn't found keeps one booking outside the racks, but not two" with scenarios {
  result = run_count(
    slot_rows: one_beam([1200, 1200, 1200]),
    booked: """
      P1,DOCK,1200,500
      P1,S1,1200,500
      P2,DOCK,1200,500
      P2,STAGE-1,1200,500
      P3,DOCK,1200,500
      """,
    scan: "slot,pallet\nS2,P3\nS3,EMPTY",
    options: "--outside DOCK --outside STAGE-1",
  )

  expect result == CommandResult {
    exit_code: 1,
    stdout: """
      The scan shows what is in 2 of 3 slots.
      To do: 0 moves, 3 corrections, 1 slot to block, 2 checks.

      WHAT HAPPENED
        Elsewhere  P3  booked in DOCK  found in S2

      OFFICE: block these slots until they have been checked
        S1  isn't known to be empty

      OFFICE: post these corrections together, after any moves
        P1  from DOCK and S1       to DOCK
        P2  from DOCK and STAGE-1  to no location
        P3  from DOCK              to S2

      CHECK: go and look
        Scan S1  it loses a booking, but wasn't scanned
        Find P2  it was booked in DOCK and STAGE-1

      """,
  }
}
