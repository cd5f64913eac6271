// These tests run the real main on a simulated machine.
import server/scenarios { CommandResult, run_command, write_file }
import ./fixtures
import ./model { Airline, Setting }

fn with_schedules(operating: [Str], partner: [Str], scene: fn()) {
  operating_text = fixtures.schedule_text(operating)
  partner_text = fixtures.schedule_text(partner)
  scenarios.run(
    main,
    autostart: false,
    files: [
      ("ours", operating_text[..]),
      ("theirs", partner_text[..]),
      ("clocks", fixtures.clock_table),
    ],
    scene,
  )
}

const check_command = "check ours theirs --clocks clocks"

test "a weekday that differs only by time zone isn't a mismatch" with scenarios {
  with_schedules(
    ["A1,2027-01-05,2027-01-31,26,JFK 02:00 LHR 09:00"],
    ["P1,2027-01-04,2027-01-29,15,JFK 21:00 LHR 09:00+1"],
    () => {
      expect run_command(check_command) == CommandResult { stdout: "The schedules agree.\n" }
      expect run_command("check theirs ours --clocks clocks --local operating")
        == CommandResult { stdout: "The schedules agree.\n" }
    },
  )
}

test "only the weeks between two countries' clock changes are corrected" with scenarios {
  expected = """
    P1  retime  2027-03-15 to 2027-03-26  1...5..  4 dates, operated by A1
      was  LHR 10:00 JFK 13:00
      now  LHR 10:00 JFK 14:00

    P2  cancel  2027-03-07 to 2027-03-07  ......7  1 date
      was  AAA 10:00 BBB 11:00

    2 corrections for 5 dated flights. Dates and times are local, as in the partner's copy.

    """
  with_schedules(
    [
      "A1,2027-03-01,2027-03-27,15,LHR 10:00 JFK 18:00",
      "A1,2027-03-28,2027-04-30,15,LHR 09:00 JFK 17:00",
    ],
    [
      "P1,2027-03-01,2027-04-30,15,LHR 10:00 JFK 13:00",
      "P2,2027-03-01,2027-03-07,7,AAA 10:00 BBB 11:00",
    ],
    () => {
      expect run_command(check_command) == CommandResult { exit_code: 1, stdout: expected }
    },
  )
}

fn refusal(message: Str) -> CommandResult {
  CommandResult { exit_code: 2, stderr: "flightcheck: {message}\n" }
}

test "bad input is refused with its file and line" with scenarios {
  with_schedules(["A1,2027-01-04,2027-01-04,1,AAA 10:00 XXX 11:00"], [], () => {
    expect run_command(check_command)
      == refusal("ours:2: A1 on 2027-01-04: the clock tables give no offset for XXX")
    expect run_command("{check_command} --clocks ours")
      == refusal(`ours:1: the header has no column called "stations"`)
    expect run_command("check theirs missing --clocks clocks")
      == refusal("missing: no such file or folder")
    expect run_command("check ours theirs").exit_code == 2
  })
}

const corrections_header = "action,flight,from,until,days,was,now,operated_by\n"

test "corrections are applied once, and then the schedules agree" with scenarios {
  operating = [
    "A1,2027-01-04,2027-01-17,135,AAA 10:00 BBB 11:00",
    "A1,2027-01-18,2027-01-31,13,AAA 10:30 BBB 11:30",
  ]
  with_schedules(operating, ["P1,2027-01-06,2027-01-31,135,AAA 10:00 BBB 11:00"], () => {
    found = run_command("{check_command} --csv").stdout
    expect found
      == corrections_header
        + "add,P1,2027-01-04,2027-01-04,1......,,AAA 10:00 BBB 11:00,A1\n"
        + "retime,P1,2027-01-18,2027-01-27,1.3....,AAA 10:00 BBB 11:00,AAA 10:30 BBB 11:30,A1\n"
        + "cancel,P1,2027-01-22,2027-01-29,....5..,AAA 10:00 BBB 11:00,,\n"

    write_file("fixes", found)
    corrected = run_command("apply theirs fixes").stdout
    expect corrected == fixtures.schedule_text([
      "P1,2027-01-04,2027-01-15,1.3.5..,AAA 10:00 BBB 11:00",
      "P1,2027-01-18,2027-01-27,1.3....,AAA 10:30 BBB 11:30",
    ])

    write_file("theirs", corrected)
    expect run_command("{check_command} --csv") == CommandResult { stdout: corrections_header }
    expect run_command("apply theirs fixes")
      == refusal("fixes:2: P1 on 2027-01-04 isn't published as this correction expects")
  })
}

test "a correction whose action doesn't fit its columns is refused" with scenarios {
  with_schedules([], ["P1,2027-01-04,2027-01-04,1,AAA 10:00 BBB 11:00"], () => {
    write_file(
      "fixes",
      "{corrections_header}retime,P1,2027-01-04,2027-01-04,1,AAA 10:00 BBB 11:00,,",
    )
    expect run_command("apply theirs fixes")
      == refusal(`fixes:2: "retime" isn't the change between the columns was and now`)
  })
}

test "the schedule that apply prints has just the corrections, and sells just what operates" (
  airline: Airline,
  setting: Setting,
) with scenarios {
  set_time_limit(120s)
  world = model.build(airline, setting)
  scenarios.run(main, autostart: false, () => {
    write_file("ours", world.operating_file())
    write_file("theirs", world.partner_file())
    write_file("clocks", world.clock_file())
    command =
      "{check_command} --local {if setting.is_partner_local { "partner" } else { "operating" }}"

    csv = run_command("{command} --csv")
    report = run_command(command)
    fixes = model.read_fixes(csv.stdout)
    instants = world.instants()
    is_wrong = world.tally(world.published) != world.tally(world.operated)
      or world.published.any(trip => not model.can_be_flown(world.local_hops(trip), instants))
    expect csv.exit_code == if is_wrong { 1 } else { 0 }
    expect report.exit_code == csv.exit_code
    expect model.read_report(report.stdout) == fixes
    expect report.stdout.contains("are UTC") == (is_wrong and not setting.is_partner_local)

    var expected =
      Map.of(world.published, trip => ((trip.number, trip.date), world.local_hops(trip)))
    for fix in fixes {
      for date in fix.dates {
        expected[(fix.number, date)] = world.read_legs(fix.now, date)
      }
    }

    expected.retain((_, hops) => not hops.is_empty())
    write_file("fixes", csv.stdout)
    applied = run_command("apply theirs fixes")
    expect applied.exit_code == 0
    corrected = world.read_schedule(applied.stdout)
    expect corrected == expected
    expect model.count_hops(corrected.values().flat_map(hops => hops))
      == world.tally(world.operated)

    write_file("theirs", applied.stdout)
    expect run_command(command) == CommandResult { stdout: "The schedules agree.\n" }
    expect run_command("apply theirs fixes").exit_code == if is_wrong { 2 } else { 0 }
  })
}
