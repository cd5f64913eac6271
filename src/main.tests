// Runs a plain `check`, and then `apply`. The options that narrow a check are tested in
// main_agreement.tests and main_window.tests.
import server/scenarios { CommandResult, run_command, write_file }
import ./fixtures
import ./model { Airline, Setting }
import ./scenes { check_command, corrections_header, refusal, with_schedules }

test "a weekday that differs only by time zone isn't a mismatch" with scenarios {
  with_schedules(
    ["A1,2027-01-05,2027-01-31,26,JFK 02:00 LHR 09:00"],
    ["P1,2027-01-04,2027-01-29,15,JFK 21:00 LHR 09:00+1"],
    () => {
      expect run_command(check_command) == CommandResult { stdout: "The schedules agree.\n" }
      expect run_command("check theirs ours --clocks clocks --local operating")
        == CommandResult { stdout: "The schedules agree.\n" }
    },
  )
}

const british_clocks = """
  stations,from_utc,offset
  LHR MAN EDI BFS,,+00:00
  LHR MAN EDI BFS,2027-03-28 01:00,+01:00
  LHR MAN EDI BFS,2027-10-31 01:00,+00:00
  """

const foreign_clocks = """
  stations,from_utc,offset
  JFK,,-05:00
  AKL,,+13:00
  RAR,,-10:00
  """

test "the stations may be spread over several clock tables" with scenarios {
  operating: List<Text> = [
    "OA2,2027-02-02,2027-02-23,.2.....,JFK 02:00 LHR 09:00",
    "OA7,2027-02-01,2027-02-22,1......,AKL 20:00 RAR 00:00+1",
  ]
  partner: List<Text> = [
    "PX2,2027-02-01,2027-02-22,1......,JFK 21:00 LHR 09:00+1",
    "PX7,2027-02-02,2027-02-23,.2.....,AKL 09:00 RAR 14:00-1",
  ]
  with_schedules(operating, partner, () => {
    write_file("clocks", british_clocks)
    write_file("abroad", foreign_clocks)
    expect run_command("{check_command} --clocks abroad")
      == CommandResult { stdout: "The schedules agree.\n" }
  })
}

test "a local time that the clocks show twice is right for either instant, and added as the first"
    with scenarios {
  operating: List<Text> = [
    "OA1,2027-10-31,2027-10-31,......7,LHR 01:30 EDI 02:50",
    "OA3,2027-10-31,2027-10-31,......7,MAN 01:40 BFS 02:40",
  ]
  partner: List<Text> = ["PX1,2027-10-31,2027-10-31,......7,LHR 01:30 EDI 02:50"]
  expected = """
    action,flight,from,until,days,was,now,operated_by
    add,NEW-OA3,2027-10-31,2027-10-31,......7,,MAN 00:40 BFS 02:40,OA3

    """
  with_schedules(operating, partner, () => {
    write_file("clocks", british_clocks)
    expect run_command("{check_command} --local operating --csv")
      == CommandResult { exit_code: 1, stdout: expected }
  })
}

test "only the weeks between two countries' clock changes are corrected" with scenarios {
  expected = """
    P1  retime  2027-03-15 to 2027-03-26  1...5..  4 dates, operated by A1
      was  LHR 10:00 JFK 13:00
      now  LHR 10:00 JFK 14:00

    P2  cancel  2027-03-07 to 2027-03-07  ......7  1 date
      was  AAA 10:00 BBB 11:00

    2 corrections for 5 dated flights. Dates and times are local, as in the partner's copy.

    """
  with_schedules(
    [
      "A1,2027-03-01,2027-03-27,15,LHR 10:00 JFK 18:00",
      "A1,2027-03-28,2027-04-30,15,LHR 09:00 JFK 17:00",
    ],
    [
      "P1,2027-03-01,2027-04-30,15,LHR 10:00 JFK 13:00",
      "P2,2027-03-01,2027-03-07,7,AAA 10:00 BBB 11:00",
    ],
    () => {
      expect run_command(check_command) == CommandResult { exit_code: 1, stdout: expected }
    },
  )
}

test "a date is left alone if a move puts another date on its very legs" with scenarios {
  operating: List<Text> = [
    "OA1,2027-02-01,2027-02-28,1......,LHR 08:00+1 EDI 09:20+1",
    "OA1,2027-02-01,2027-02-28,.2.....,LHR 20:00 EDI 21:20",
  ]
  partner: List<Text> = [
    "PX1,2027-02-01,2027-02-28,1......,LHR 20:00 EDI 21:20",
    "PX1,2027-02-01,2027-02-28,.2.....,LHR 08:00 EDI 09:20",
  ]
  expected = """
    action,flight,from,until,days,was,now,operated_by
    add,NEW-OA1,2027-02-02,2027-02-23,.2.....,,LHR 20:00 EDI 21:20,OA1
    cancel,PX1,2027-02-01,2027-02-22,1......,LHR 20:00 EDI 21:20,,

    """
  with_schedules(operating, partner, () => {
    expect run_command("{check_command} --csv") == CommandResult { exit_code: 1, stdout: expected }
  })
}

test "bad input is refused with its file and line" with scenarios {
  with_schedules(["A1,2027-01-04,2027-01-04,1,AAA 10:00 XXX 11:00"], [], () => {
    expect run_command(check_command)
      == refusal("ours:2: A1 on 2027-01-04: the clock tables give no offset for XXX")
    expect run_command("{check_command} --clocks ours")
      == refusal(`ours:1: the header has no column called "stations"`)
    expect run_command("check theirs missing --clocks clocks")
      == refusal("missing: no such file or folder")
    expect run_command("check ours theirs").exit_code == 2
  })
}

test "corrections are applied once, and then the schedules agree" with scenarios {
  operating: List<Text> = [
    "A1,2027-01-04,2027-01-17,135,AAA 10:00 BBB 11:00",
    "A1,2027-01-18,2027-01-31,13,AAA 10:30 BBB 11:30",
  ]
  with_schedules(operating, ["P1,2027-01-06,2027-01-31,135,AAA 10:00 BBB 11:00"], () => {
    found = run_command("{check_command} --csv").stdout
    expect found
      == corrections_header
        + "add,P1,2027-01-04,2027-01-04,1......,,AAA 10:00 BBB 11:00,A1\n"
        + "retime,P1,2027-01-18,2027-01-27,1.3....,AAA 10:00 BBB 11:00,AAA 10:30 BBB 11:30,A1\n"
        + "cancel,P1,2027-01-22,2027-01-29,....5..,AAA 10:00 BBB 11:00,,\n"

    write_file("fixes", found)
    corrected = run_command("apply theirs fixes").stdout
    expect corrected == fixtures.schedule_text([
      "P1,2027-01-04,2027-01-15,1.3.5..,AAA 10:00 BBB 11:00",
      "P1,2027-01-18,2027-01-27,1.3....,AAA 10:30 BBB 11:30",
    ])

    write_file("theirs", corrected)
    expect run_command("{check_command} --csv") == CommandResult { stdout: corrections_header }
    expect run_command("apply theirs fixes")
      == refusal("fixes:2: P1 on 2027-01-04 isn't published as this correction expects")
  })
}

test "apply divides rows that run until 9999, prints them in order, and can't be repeated"
    with scenarios {
  partner: List<Text> = [
    "PX5,2027-01-01,9999-12-31,135,MAN 07:00 BFS 08:00",
    "PX1,2027-01-01,9999-12-31,1234567,LHR 08:00 EDI 09:20",
  ]
  fixes = """
    action,flight,from,until,days,was,now,operated_by
    add,NEW-OA9,2027-02-06,2027-02-27,.....6.,,LHR 18:00 BFS 19:20,OA9
    retime,PX1,2027-02-01,2027-02-28,1234567,LHR 08:00 EDI 09:20,LHR 08:30 EDI 09:50,OA1
    cancel,PX5,2027-03-01,9999-12-31,1.3.5..,MAN 07:00 BFS 08:00,,

    """
  expected = """
    flight,from,until,days,legs
    NEW-OA9,2027-02-06,2027-02-27,.....6.,LHR 18:00 BFS 19:20
    PX1,2027-01-01,2027-01-31,1234567,LHR 08:00 EDI 09:20
    PX1,2027-02-01,2027-02-28,1234567,LHR 08:30 EDI 09:50
    PX1,2027-03-01,9999-12-31,1234567,LHR 08:00 EDI 09:20
    PX5,2027-01-01,2027-02-26,1.3.5..,MAN 07:00 BFS 08:00

    """
  with_schedules([], partner, () => {
    write_file("fixes", fixes)
    expect run_command("apply theirs fixes") == CommandResult { stdout: expected }

    write_file("theirs", expected)
    expect run_command("apply theirs fixes")
      == refusal("fixes:2: NEW-OA9 on 2027-02-06 isn't published as this correction expects")
  })
}

test "a correction whose action doesn't fit its columns is refused" with scenarios {
  with_schedules([], ["P1,2027-01-04,2027-01-04,1,AAA 10:00 BBB 11:00"], () => {
    write_file(
      "fixes",
      "{corrections_header}retime,P1,2027-01-04,2027-01-04,1,AAA 10:00 BBB 11:00,,",
    )
    expect run_command("apply theirs fixes")
      == refusal(`fixes:2: "retime" isn't the change between the columns was and now`)
  })
}

test "the schedule that apply prints has just the corrections, and sells just what operates" (
  airline: Airline,
  setting: Setting,
) with scenarios {
  set_time_limit(120s)
  world = model.build(airline, setting)
  scenes.with_world(world, () => {
    command = scenes.check_command_for(setting)
    csv = run_command("{command} --csv")
    report = run_command(command)
    fixes = model.read_fixes(csv.stdout)
    instants = world.instants()
    is_wrong = world.tally(world.published) != world.tally(world.operated)
      or world.published.any(trip => not model.can_be_flown(world.local_hops(trip), instants))
    expect csv.exit_code == if is_wrong { 1 } else { 0 }
    expect report.exit_code == csv.exit_code
    expect model.read_report(report.stdout) == fixes
    expect report.stdout.contains("are UTC") == (is_wrong and not setting.is_partner_local)

    var expected =
      Map.of(world.published, trip => ((trip.number, trip.date), world.local_hops(trip)))
    for fix in fixes {
      for date in fix.dates {
        expected[(fix.number, date)] = world.read_legs(fix.now, date)
      }
    }

    expected.retain((_, hops) => not hops.is_empty())
    write_file("fixes", csv.stdout)
    applied = run_command("apply theirs fixes")
    expect applied.exit_code == 0
    corrected = world.read_schedule(applied.stdout)
    expect corrected == expected
    expect model.count_hops(corrected.values().flat_map(hops => hops))
      == world.tally(world.operated)

    write_file("theirs", applied.stdout)
    expect run_command(command) == CommandResult { stdout: "The schedules agree.\n" }
    expect run_command("apply theirs fixes").exit_code == if is_wrong { 2 } else { 0 }
  })
}
