// What each --show prints.
import server/scenarios { CommandResult, run_command }
import ../main { one_beam, run_count, with_example }

test "drivers and the office can each be shown just their part" with scenarios {
  with_example(() => {
    expect run_command("slots records scan --show drivers").stdout == """
      DRIVERS: make these moves, in this order
        1.  P201  from A-R-1-2  to A-L-2-1  too heavy (950 kg, limit 600 kg)

      """

    office = run_command("slots records scan --show office").stdout
    expect office.contains("OFFICE") and office.contains("CHECK") and not office.contains("DRIVERS")
    expect run_command("slots records scan --show csv").stdout.contains("\nbook,A-L-2-1,P201,1\n")

    scenarios.write_file("scan", "slot,pallet\nA-L-1-1,P501\n")
    expect run_command("slots records scan --show drivers")
      == CommandResult { stdout: "No pallet has to move.\n" }
  })
}

test "of several views, the last is shown" with scenarios {
  with_example(() => {
    expect run_command("slots records scan --show drivers --show csv")
      == run_command("slots records scan --show csv")
  })
}

test "the CSV blocks overtaken slots that lose a booking, or whose movement doesn't fit"
    with scenarios {
  result = run_count(
    slot_rows: one_beam([1200, 1200, 1200, 1200, 1200]),
    booked: "P1,S2,1200,500",
    scan: """
      slot,pallet,time
      S1,P1,2027-01-06 09:00:00
      S2,EMPTY,2027-01-06 09:01:00
      S3,P1,2027-01-06 09:20:00
      S4,P4,2027-01-06 09:05:00
      S4,EMPTY,2027-01-06 09:03:00
      S5,EMPTY,2027-01-06 09:04:00
      """,
    options: "--show csv",
    log: """
      2027-01-06 09:10:00,P1,S1,S2
      2027-01-06 09:30:00,P4,S4,
      2027-01-06 09:40:00,P5,S5,
      """,
  )

  expect result == CommandResult {
    exit_code: 1,
    stdout: """
      action,slot,pallet,after_move
      block,S2,,
      block,S5,,
      unbook,S2,P1,
      book,S3,P1,

      """,
  }
}

test "the CSV has no row for a place outside the racks whose bookings stay" with scenarios {
  result = run_count(
    slot_rows: one_beam([1200, 1200, 1200]),
    booked: """
      P1,S1,1200,500
      P2,DOCK,1200,500
      P3,STAGE-1,1200,500
      P4,STAGE-1,1200,500
      """,
    scan: """
      slot,pallet
      S1,EMPTY
      S2,P1
      S3,P9
      """,
    options: "--show csv --outside ' STAGE-1 ' --outside DOCK",
  )

  expect result == CommandResult {
    exit_code: 1,
    stdout: """
      action,slot,pallet,after_move
      block,S3,,
      unbook,S1,P1,
      book,S2,P1,

      """,
  }
}

test "drivers aren't shown a check, though it counts as work to do" with scenarios {
  result = run_count(
    slot_rows: one_beam([600, 1200]),
    booked: "P1,S1,1200,900",
    scan: "slot,pallet\nS1,\nS2,EMPTY",
    options: "--show drivers",
  )

  expect result == CommandResult { exit_code: 1, stdout: "No pallet has to move.\n" }
}
