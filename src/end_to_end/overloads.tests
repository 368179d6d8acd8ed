// Pallets that are, or may be, too much for their slots.
import server/scenarios { CommandResult }
import ../main { one_beam, run_count }

test "a swap is undone, and the overloaded pallet that has no good booking goes to the floor"
    with scenarios {
  result = run_count(
    slot_rows: "S1,A,L,1,2,1900,600\nS2,A,L,2,2,1900,600\nS3,A,L,2,1,1900,1200",
    booked: "P1,S1,1200,900\nP2,S3,1200,900\nP3,S2,1200,500",
    scan: "slot,pallet\nS1,P1\nS2,P2\nS3,P3",
    options: "--show office",
  )

  expect result == CommandResult {
    exit_code: 1,
    stdout: """
      The scan shows what is in 3 of 3 slots.
      To do: 4 moves, 1 correction, 0 slots to block, 0 checks.

      OFFICE: post these corrections together, after any moves
        P1  from S1  to no location  once it has been moved

      """,
  }
}

test "a pallet with no measures comes out of a closed slot" with scenarios {
  result = run_count(
    slot_rows: "S1,A,L,1,1,0,0\nS2,A,L,2,1,1900,1200",
    booked: "P1,S1,,",
    scan: "slot,pallet\nS1,P1\nS2,EMPTY",
  )

  expect result == CommandResult {
    exit_code: 1,
    stdout: """
      The scan shows what is in 2 of 2 slots.
      To do: 1 move, 1 correction, 0 slots to block, 1 check.

      DRIVERS: make these moves, in this order
        1.  P1  from S1  to the floor  too much for a closed slot; no free slot is known to hold it

      OFFICE: post these corrections together, after any moves
        P1  from S1  to no location  once it has been moved

      CHECK: go and look
        Measure P1  it goes to the floor, and can't be given a slot until then

      """,
  }
}

test "either limit closes a slot, scanned or not, but an unrecorded pallet stays" with scenarios {
  result = run_count(
    slot_rows: """
      S1,A,L,1,1,1900,0
      S2,A,L,2,1,0,0
      S3,A,L,3,1,0,1200
      S4,A,L,4,1,1900,1200
      S5,A,L,5,1,0,0
      """,
    booked: """
      P1,S1,1200,
      P2,S4,,900
      P3,S3,,500
      """,
    scan: """
      slot,pallet
      S1,P1
      S2,P2
      S4,EMPTY
      S5,P9
      """,
  )

  expect result == CommandResult {
    exit_code: 1,
    stdout: """
      The scan shows what is in 4 of 5 slots.
      To do: 2 moves, 2 corrections, 1 slot to block, 4 checks.

      WHAT HAPPENED
        Elsewhere  P2  booked in S4  found in S2

      DRIVERS: make these moves, in this order
        1.  P1  from S1  to the floor  too much for a closed slot; no free slot is known to hold it
        2.  P2  from S2  to the floor  too heavy (900 kg, limit 0 kg); no free slot is known to hold it

      OFFICE: block these slots until they have been checked
        S5  holds P9, which can't be booked yet

      OFFICE: post these corrections together, after any moves
        P1  from S1  to no location  once it has been moved
        P2  from S4  to no location  once it has been moved

      CHECK: go and look
        Scan S3      P3 is booked here, and is too much for a closed slot
        Identify P9  it's in S5, but not in the records
        Measure P1   it goes to the floor, and can't be given a slot until then
        Measure P2   it goes to the floor, and can't be given a slot until then

      """,
  }
}

test "a pallet that's too heavy for both slots that it was read in is warned of" with scenarios {
  result = run_count(
    slot_rows: one_beam([600, 600, 1200]),
    booked: "P1,S3,1200,900",
    scan: "slot,pallet\nS1,P1\nS2,P1\nS3,EMPTY",
  )

  expect result == CommandResult {
    exit_code: 1,
    stdout: """
      The scan shows what is in 1 of 3 slots.
      To do: 0 moves, 1 correction, 2 slots to block, 3 checks.

      OFFICE: block these slots until they have been checked
        S1  isn't known to be empty
        S2  isn't known to be empty

      OFFICE: post these corrections together, after any moves
        P1  from S3  to no location

      CHECK: go and look
        Rescan S1  P1 was read here and in another slot; P1 would be too heavy (900 kg, limit 600 kg)
        Rescan S2  P1 was read here and in another slot; P1 would be too heavy (900 kg, limit 600 kg)
        Find P1    it was booked in S3

      """,
  }
}

test "rescans for several readings, and for a movement that doesn't fit, warn too" with scenarios {
  result = run_count(
    slot_rows: """
      S1,A,L,1,1,1500,600
      S2,A,L,2,1,1000,1200
      S3,A,L,3,1,1900,1200
      S4,A,L,4,1,1900,1200
      S5,A,L,5,1,1900,1200
      """,
    booked: """
      P1,S3,1200,900
      P2,S1,1200,600
      P3,S4,1200,500
      P4,S5,1800,700
      """,
    scan: """
      slot,pallet,time
      S1,P4,2027-01-06 09:00:00
      S1,P2,2027-01-06 09:01:00
      S1,P1,2027-01-06 09:02:00
      S2,P3,2027-01-06 09:03:00
      """,
    log: "2027-01-06 09:30:00,P7,S2,",
  )

  expect result == CommandResult {
    exit_code: 1,
    stdout: """
      The scan shows what is in 0 of 5 slots.
      Movements overtook the scan of 1 slot.
      To do: 0 moves, 0 corrections, 1 slot to block, 2 checks.

      OFFICE: block these slots until they have been checked
        S2  isn't known to be empty

      CHECK: go and look
        Rescan S1  it was read as P4 and as P2 and as P1; P4 would be too heavy (700 kg, limit 600 kg) and too tall (1800 mm, limit 1500 mm); P1 would be too heavy (900 kg, limit 600 kg)
        Rescan S2  it was read as P3 before P7 moved at 2027-01-06 09:30:00; P3 would be too tall (1200 mm, limit 1000 mm)

      """,
  }
}

test "a safe pallet makes room, while the overloaded one waits on the floor" with scenarios {
  result = run_count(
    slot_rows: "S1,A,L,1,1,1900,1200\nS2,A,L,1,2,1500,600",
    booked: "P1,S1,1800,900\nP2,S2,1200,500",
    scan: "slot,pallet\nS1,P2\nS2,P1",
    options: "--show drivers",
  )

  expect result == CommandResult {
    exit_code: 1,
    stdout: """
      DRIVERS: make these moves, in this order
        1.  P1  from S2         to the floor  too heavy (900 kg, limit 600 kg) and too tall (1800 mm, limit 1500 mm); set it down for now
        2.  P2  from S1         to S2         makes room
        3.  P1  from the floor  to S1         was set down earlier

      """,
  }
}

test "a pallet goes to the nearest slot that was read as empty" with scenarios {
  result = run_count(
    slot_rows: """
      S1,A,L,5,2,1900,600
      S2,B,L,5,2,1900,1200
      S3,A,L,8,2,1900,1200
      S4,A,R,4,1,1900,1200
      S5,A,L,5,1,1900,1200
      """,
    booked: "P1,S1,1200,900",
    scan: """
      slot,pallet
      S1,P1
      S2,EMPTY
      S3,EMPTY
      S4,EMPTY
      """,
    options: "--show drivers --show csv",
  )

  expect result == CommandResult {
    exit_code: 1,
    stdout: """
      action,slot,pallet,after_move
      unbook,S1,P1,1
      book,S4,P1,1

      """,
  }
}
