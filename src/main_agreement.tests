// Runs `check` with --agreement: what's left out, what each number is given, how adds are numbered,
// and what's refused.
import server/scenarios { CommandResult, run_command, write_file }
import ./fixtures
import ./scenes { check_command, refusal, with_schedules }

const agreement_command = "{check_command} --agreement agreement"

const agreement_clocks = """
  stations,from_utc,offset
  LHR MAN EDI,,+00:00
  LHR MAN EDI,2027-03-28 01:00,+01:00
  LHR MAN EDI,2027-10-31 01:00,+00:00
  FRA,,+01:00
  JFK BOS,,-05:00
  JFK BOS,2027-03-14 07:00,-04:00
  JFK BOS,2027-11-07 06:00,-05:00
  BKK,,+07:00
  SIN,,+08:00
  SYD,,+11:00
  """

// The rows of each file, without its header.
data Inputs { operating: List<Text>, partner: List<Text>, agreement: List<Text> }

fn with_inputs(inputs: Inputs, scene: fn()) {
  with_schedules(inputs.operating, inputs.partner, () => {
    write_file("clocks", agreement_clocks)
    write_file("agreement", fixtures.agreement_text(inputs.agreement))
    scene()
  })
}

test "a withdrawn flight is canceled, and flights outside the agreement are left out"
    with scenarios {
  inputs = Inputs {
    operating: [
      "OA2,2027-02-01,2027-02-28,1234567,LHR 18:00 JFK 02:00+1",
      "OA3,2027-02-01,2027-02-28,1234567,LHR 07:00 GIB 10:00",
      "OA4,2027-02-01,2027-02-28,1234567,LHR 09:00 EDI 10:20",
    ],
    partner: [
      "PX901,2027-02-01,2027-02-28,1234567,MAD 12:00 BCN 13:15",
      "PX1,2027-02-01,2027-02-28,1234567,LHR 08:00 JFK 11:00",
      "PX4,2027-02-01,2027-02-28,1234567,LHR 09:00 EDI 10:20",
      "PX900,2027-02-01,2027-02-28,1234567,BCN 09:00 MAD 10:15",
    ],
    agreement: [
      "PX1,OA1,2027-01-01,9999-12-31,1234567,",
      "PX4,OA4,2027-01-01,9999-12-31,1234567,",
    ],
  }

  expected = """
    PX1  cancel  2027-02-01 to 2027-02-28  1234567  28 dates
      was  LHR 08:00 JFK 11:00

    1 correction for 28 dated flights. Dates and times are local, as in the partner's copy.
    Not in the agreement, and not checked: PX900 PX901.

    """
  with_inputs(inputs, () => {
    expect run_command(agreement_command) == CommandResult { exit_code: 1, stdout: expected }
  })
}

test "only numbers with a date in the window are named as outside the agreement" with scenarios {
  inputs = Inputs {
    operating: [
      "OA1,2027-02-01,2027-03-27,1234567,LHR 10:30 JFK 18:30",
      "OA2,2027-02-01,2027-03-27,1234567,LHR 09:00 EDI 10:20",
    ],
    partner: [
      "PX1,2027-02-01,2027-02-28,1234567,LHR 10:00 JFK 13:00",
      "PX900,2027-02-01,2027-02-28,1234567,BCN 09:00 MAD 10:15",
      "PX901,2027-03-01,2027-03-27,1234567,MAD 12:00 BCN 13:15",
    ],
    agreement: ["PX1,OA1,2027-02-01,9999-12-31,1234567,"],
  }

  expected = """
    PX1  retime  2027-02-01 to 2027-02-14  1234567  14 dates, operated by OA1
      was  LHR 10:00 JFK 13:00
      now  LHR 10:30 JFK 13:30

    1 correction for 14 dated flights. Dates and times are local, as in the partner's copy.
    Not in the agreement, and not checked: PX900.
    Checked only until 2027-02-14.

    """
  with_inputs(inputs, () => {
    expect run_command("{agreement_command} --until 2027-02-14")
      == CommandResult { exit_code: 1, stdout: expected }
  })
}

test "each number of a shuttle keeps its own flight" with scenarios {
  inputs = Inputs {
    operating: [
      "OA1,2027-02-01,2027-02-28,12345,LHR 09:00 EDI 10:20",
      "OA2,2027-02-01,2027-02-28,12345,LHR 10:00 EDI 11:20",
    ],
    partner: [
      "PX1,2027-02-01,2027-02-28,12345,LHR 08:00 EDI 09:20",
      "PX2,2027-02-01,2027-02-28,12345,LHR 09:00 EDI 10:20",
    ],
    agreement: [
      "PX1,OA1,2027-01-01,9999-12-31,1234567,",
      "PX2,OA2,2027-01-01,9999-12-31,1234567,",
    ],
  }

  expected = """
    PX1  retime  2027-02-01 to 2027-02-26  12345..  20 dates, operated by OA1
      was  LHR 08:00 EDI 09:20
      now  LHR 09:00 EDI 10:20

    PX2  retime  2027-02-01 to 2027-02-26  12345..  20 dates, operated by OA2
      was  LHR 09:00 EDI 10:20
      now  LHR 10:00 EDI 11:20

    2 corrections for 40 dated flights. Dates and times are local, as in the partner's copy.

    """
  with_inputs(inputs, () => {
    expect run_command(agreement_command) == CommandResult { exit_code: 1, stdout: expected }
  })
}

test "a number is given only the legs between its stations" with scenarios {
  inputs = Inputs {
    operating: [
      "OA15,2027-02-01,2027-02-14,1..4...,LHR 21:00 SIN 10:00+1 / SIN 11:30+1 SYD 19:30+1",
      "OA15,2027-02-15,2027-02-28,1..4...,LHR 21:00 BKK 08:30+1 / BKK 10:30+1 SYD 19:30+1",
    ],
    partner: [
      "PX15,2027-02-01,2027-02-28,1..4...,LHR 21:00 SIN 18:00+1",
      "PX17,2027-02-01,2027-02-28,1..4...,LHR 21:00 SIN 18:00+1 / SIN 19:30+1 SYD 06:30+2",
    ],
    agreement: [
      "PX15,OA15,2027-01-01,9999-12-31,1234567,LHR SIN",
      "PX17,OA15,2027-01-01,9999-12-31,1234567,LHR SYD",
    ],
  }

  expected = """
    PX15  cancel  2027-02-15 to 2027-02-25  1..4...  4 dates
      was  LHR 21:00 SIN 18:00+1

    PX17  stops  2027-02-15 to 2027-02-25  1..4...  4 dates, operated by OA15
      was  LHR 21:00 SIN 18:00+1 / SIN 19:30+1 SYD 06:30+2
      now  LHR 21:00 BKK 15:30+1 / BKK 17:30+1 SYD 06:30+2

    2 corrections for 8 dated flights. Dates and times are local, as in the partner's copy.

    """
  with_inputs(inputs, () => {
    expect run_command(agreement_command) == CommandResult { exit_code: 1, stdout: expected }
  })
}

test "a flight that's sold after the agreement ends is canceled" with scenarios {
  inputs = Inputs {
    operating: ["OA2,2027-02-01,2027-02-28,1234567,JFK 02:00 LHR 09:00"],
    partner: ["PX2,2027-01-31,2027-02-27,1234567,JFK 21:00 LHR 09:00+1"],
    agreement: ["PX2,OA2,2027-02-01,2027-02-14,1234567,"],
  }

  expected = """
    PX2  cancel  2027-02-14 to 2027-02-27  1234567  14 dates
      was  JFK 21:00 LHR 09:00+1

    1 correction for 14 dated flights. Dates and times are local, as in the partner's copy.

    """
  with_inputs(inputs, () => {
    expect run_command(agreement_command) == CommandResult { exit_code: 1, stdout: expected }
  })
}

test "a number's rows may overlap, join two flights and follow a renumbering" with scenarios {
  inputs = Inputs {
    operating: [
      "OA1,2027-02-01,2027-02-28,1234567,EDI 06:00 LHR 07:30",
      "OA2,2027-02-01,2027-02-14,1234567,LHR 09:00 FRA 10:30",
      "OA9,2027-02-15,2027-02-28,1234567,LHR 09:00 FRA 10:30",
      "OA2,2027-02-15,2027-02-28,1234567,LHR 15:00 FRA 16:30",
    ],
    partner: [
      "PX1,2027-02-01,2027-02-28,1234567,EDI 06:00 LHR 07:30 / LHR 09:00 FRA 11:30",
      "PX900,2027-02-01,2027-02-28,1234567,BCN 09:00 MAD 10:15",
    ],
    agreement: [
      "PX1,OA1,2027-01-01,9999-12-31,1234567,",
      "PX1,OA1,2027-02-01,2027-02-28,1234567,EDI LHR",
      "PX1,OA2,2027-01-01,2027-02-14,1234567,",
      "PX1,OA9,2027-02-15,9999-12-31,1234567,",
    ],
  }

  expected = """
    The schedules agree.
    Not in the agreement, and not checked: PX900.

    """
  with_inputs(inputs, () => {
    expect run_command(agreement_command) == CommandResult { stdout: expected }
  })
}

test "an add gets the agreed number, in CSV and with our schedule in local time" with scenarios {
  inputs = Inputs {
    operating: [
      "OA1,2027-02-01,2027-02-28,3,LHR 10:00 JFK 13:00",
      "OA5,2027-02-01,2027-02-28,6,LHR 12:00 BOS 14:30",
      "OA15,2027-02-01,2027-02-28,1..4...,LHR 21:00 SIN 18:00+1 / SIN 19:30+1 SYD 06:30+2",
    ],
    partner: [
      "PX1,2027-02-01,2027-02-28,2,LHR 10:00 JFK 18:00",
      "PX5,2027-02-01,2027-02-28,6,LHR 12:00 JFK 20:00",
      "PX900,2027-02-01,2027-02-28,1234567,BCN 09:00 MAD 10:15",
    ],
    agreement: [
      "PX1,OA1,2027-01-01,9999-12-31,1234567,",
      "PX5,OA5,2027-01-01,9999-12-31,1234567,",
      "PX16,OA15,2027-02-01,2027-02-28,1......,SIN SYD",
    ],
  }

  expected = """
    action,flight,from,until,days,was,now,operated_by
    cancel,PX1,2027-02-02,2027-02-23,.2.....,LHR 10:00 JFK 18:00,,
    add,PX1,2027-02-03,2027-02-24,..3....,,LHR 10:00 JFK 18:00,OA1
    add,PX16,2027-02-02,2027-02-23,.2.....,,SIN 11:30 SYD 19:30,OA15
    stops,PX5,2027-02-06,2027-02-27,.....6.,LHR 12:00 JFK 20:00,LHR 12:00 BOS 19:30,OA5

    """
  with_inputs(inputs, () => {
    expect run_command("{agreement_command} --local operating --csv")
      == CommandResult { exit_code: 1, stdout: expected }
  })
}

test "an add gets a placeholder if the agreed number is taken, and that's checked too"
    with scenarios {
  inputs = Inputs {
    operating: [
      "OA7,2027-11-05,2027-11-09,1234567,JFK 04:30 LHR 11:30",
      "OA8,2027-11-05,2027-11-09,1234567,BOS 04:30 LHR 11:00",
    ],
    partner: [
      "PX7,2027-11-05,2027-11-07,1234567,JFK 00:30 LHR 11:30",
      "PX7,2027-11-08,2027-11-08,1,JFK 23:30 LHR 11:30+1",
      "PX8,2027-11-05,2027-11-07,1234567,BOS 00:30 LHR 11:00",
      "NEW-PX8,2027-11-07,2027-11-07,7,BOS 23:30 LHR 11:00+1",
      "PX8,2027-11-08,2027-11-08,1,BOS 23:30 LHR 11:00+1",
    ],
    agreement: [
      "PX7,OA7,2027-01-01,9999-12-31,1234567,",
      "PX8,OA8,2027-01-01,9999-12-31,1234567,",
    ],
  }

  expected = """
    NEW-PX7  add  2027-11-07 to 2027-11-07  ......7  1 date, operated by OA7
      now  JFK 23:30 LHR 11:30+1

    1 correction for 1 dated flight. Dates and times are local, as in the partner's copy.

    """
  with_inputs(inputs, () => {
    expect run_command(agreement_command) == CommandResult { exit_code: 1, stdout: expected }
  })
}

test "a bad agreement is refused with its file and line" with scenarios {
  inputs = Inputs {
    operating: ["OA4,2027-02-01,2027-02-28,1234567,LHR 09:00 EDI 10:20"],
    partner: ["PX4,2027-02-01,2027-02-28,1234567,LHR 09:00 EDI 10:20"],
    agreement: [
      "PX4,OA4,2027-01-01,9999-12-31,1234567,",
      "PX15,OA15,2027-01-01,9999-12-31,1234567,LHR SIN SYD",
    ],
  }

  with_inputs(inputs, () => {
    expect run_command(agreement_command)
      == refusal(`agreement:3: "LHR SIN SYD" isn't two stations such as LHR SIN`)
  })
}

test "a repeated --agreement is refused, though --clocks may be repeated" with scenarios {
  inputs = Inputs {
    operating: [
      "OA1,2027-02-01,2027-03-27,1234567,LHR 08:00 EDI 09:20",
      "OA5,2027-02-01,2027-03-27,1234567,MAN 07:00 EDI 08:00",
    ],
    partner: [
      "PX1,2027-02-01,2027-03-27,1234567,LHR 07:00 EDI 08:20",
      "PX5,2027-02-01,2027-03-27,1234567,MAN 07:00 EDI 08:00",
    ],
    agreement: ["PX5,OA5,2027-02-01,9999-12-31,1234567,"],
  }

  earlier = "--agreement{each(" first", "=first", " agreement", " missing")}"
  with_inputs(inputs, () => {
    write_file("first", fixtures.agreement_text(["PX1,OA1,2027-02-01,9999-12-31,1234567,"]))
    refused = run_command("{check_command} {earlier} --agreement agreement --csv")
    expect refused.exit_code == 2 and refused.stdout.is_empty()
    expect refused.stderr.lines()[0].contains("--agreement")
    write_file("more", "stations,from_utc,offset\nBFS,,+00:00\n")
    expect run_command("{agreement_command} --clocks more").exit_code == 0
  })
}

test "only the flights that the agreement names need offsets and possible times" with scenarios {
  day = "2027-02-01,2027-02-01,1"
  operating: List<Text> = [
    "OA1,2027-02-01,2027-02-01,1,LHR 09:00 EDI 10:20",
    "OA2,2027-02-01,2027-02-01,1,LHR 09:00 XXX 10:20",
    "PX1,2027-02-01,2027-02-01,1,LHR 23:00 EDI 00:20",
  ]
  partner: List<Text> = [
    "PX1,2027-02-01,2027-02-01,1,LHR 09:00 EDI 10:20",
    "OA1,2027-02-01,2027-02-01,1,XXX 09:00 EDI 10:20",
    "NEW-PX2,2027-02-01,2027-02-01,1,XXX 09:00 EDI 10:20",
    "NEW-PX2,2027-02-02,2027-02-02,2,XXX 09:00 EDI 10:20",
  ]
  with_inputs(Inputs { operating, partner, agreement: [] }, () => {
    command = "{agreement_command} --local operating"
    write_file("agreement", fixtures.agreement_text(["PX1,OA1,{day},"]))
    expect run_command(command).stdout
      == "The schedules agree.\nNot in the agreement, and not checked: NEW-PX2 OA1.\n"

    write_file("agreement", fixtures.agreement_text(["PX2,OA1,{day},"]))
    expect run_command(command)
      == refusal("theirs:4: NEW-PX2 on 2027-02-01: the clock tables give no offset for XXX")

    write_file("agreement", fixtures.agreement_text(["PX1,OA2,{day},"]))
    expect run_command(command)
      == refusal("ours:3: OA2 on 2027-02-01: the clock tables give no offset for XXX")
  })
}
