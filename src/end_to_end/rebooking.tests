// Counts with no options, in which the records and the scan disagree.
import server/scenarios { CommandResult, run_command }
import ../main { one_beam, run_count, with_example }

test "a run, a swap, a wrong side and a wrong level are named, and rebooked" with scenarios {
  result = run_count(
    slot_rows: """
      L1,A,L,1,1,1900,1200
      L2,A,L,2,1,1900,1200
      L3,A,L,3,1,1900,1200
      L4,A,L,4,1,1900,1200
      R1,A,R,1,1,1900,1200
      R2,A,R,2,1,1900,1200
      R3,A,R,3,1,1900,1200
      R4,A,R,4,1,1900,1200
      U3,A,R,3,2,1900,1200
      """,
    booked: """
      P1,L2,1200,500
      P2,L3,1200,500
      P3,R1,1200,500
      P4,R2,1200,500
      P5,R3,1200,500
      P6,R4,1200,500
      """,
    scan: """
      slot,pallet
      L1,P1
      L2,P2
      L3,EMPTY
      L4,P6
      R1,P4
      R2,P3
      R3,EMPTY
      R4,EMPTY
      U3,P5
      """,
  )

  expect result == CommandResult {
    exit_code: 1,
    stdout: """
      The scan shows what is in 9 of 9 slots.
      To do: 0 moves, 6 corrections, 0 slots to block, 0 checks.

      WHAT HAPPENED
        Run of 2, one bay back  P1  booked in L2  found in L1
                                P2  booked in L3  found in L2
        Opposite side           P6  booked in R4  found in L4
        Swap                    P4  booked in R2  found in R1
                                P3  booked in R1  found in R2
        Wrong level             P5  booked in R3  found in U3

      OFFICE: post these corrections together, after any moves
        P1  from L2  to L1
        P2  from L3  to L2
        P3  from R1  to R2
        P4  from R2  to R1
        P5  from R3  to U3
        P6  from R4  to L4

      """,
  }
}

test "double bookings and an unmeasured pallet are left for someone to check" with scenarios {
  result = run_count(
    slot_rows: one_beam([1200, 1200, 1200, 1200, 1200]),
    booked: """
      P1,S1,1200,500
      P1,S2,1200,500
      P2,S3,1200,500
      P3,S3,1200,500
      P4,S4,1200,0
      """,
    scan: "slot,pallet\nS3,P2\nS4,EMPTY\nS5,P4",
  )

  expect result == CommandResult {
    exit_code: 1,
    stdout: """
      The scan shows what is in 3 of 5 slots.
      To do: 0 moves, 3 corrections, 3 slots to block, 5 checks.

      WHAT HAPPENED
        Next bay  P4  booked in S4  found in S5

      OFFICE: block these slots until they have been checked
        S1  isn't known to be empty
        S2  isn't known to be empty
        S5  holds P4, which can't be booked yet

      OFFICE: post these corrections together, after any moves
        P1  from S1 and S2  to no location
        P3  from S3         to no location
        P4  from S4         to no location

      CHECK: go and look
        Scan S1     it loses a booking, but wasn't scanned
        Scan S2     it loses a booking, but wasn't scanned
        Measure P4  it's in S5, which may not hold it safely
        Find P1     it was booked in S1 and S2
        Find P3     it was booked in S3

      """,
  }
}

test "a spreadsheet's export is read, with its repeated rows and its padding" with scenarios {
  with_example(() => {
    scenarios.write_file(
      "slots",
      """
        slot,aisle,side,bay,level,max_height_mm,max_weight_kg
        S1,A,left,1,1,1500,600
        S2,A,l,2,1,1500,600
        S3,A,L,3,1,1900,1200
        S4,A,L,4,1,1500,600

        """,
    )
    records =
      "\u{feff}Weight_kg, Pallet ,SKU,slot,height_mm\r\n600, P1 ,\"nuts, bolts\",S4,1500\r\n"
        + "550,P2,tea,S2,1200\r\n600.5,P2,rice,S2,\r\n,,,,\r\n"
    scenarios.write_file("records", records)
    scenarios.write_file(
      "scan",
      "Pallet,Slot\r\nP1,S1\r\nP2,S2\r\nP2,S2\r\nempty,S3\r\nEmpty,S4\r\n",
    )

    expect run_command("slots records scan") == CommandResult {
      exit_code: 1,
      stdout: """
        The scan shows what is in 4 of 4 slots.
        To do: 1 move, 2 corrections, 0 slots to block, 0 checks.

        WHAT HAPPENED
          Elsewhere  P1  booked in S4  found in S1

        DRIVERS: make these moves, in this order
          1.  P2  from S2  to S3  too heavy (600.5 kg, limit 600 kg)

        OFFICE: post these corrections together, after any moves
          P1  from S4  to S1
          P2  from S2  to S3  once it has been moved

        """,
    }
  })
}
