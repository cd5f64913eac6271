// Runs `check` with --from and --until: what's reported, what the other dates show, and what's
// refused.
import server/scenarios { CommandResult, run_command, write_file }
import ./calendar
import ./model { Airline, Setting }
import ./scenes { check_command, corrections_header, refusal, with_schedules }

const window_command = "{check_command} --from 2027-02-01 --until 2027-03-27"

test "only the window's dates are corrected" with scenarios {
  operating: List<Text> = ["OA1,2027-02-01,2027-03-27,1234567,LHR 10:00 JFK 18:00"]
  partner: List<Text> = ["PX1,2027-01-01,2027-03-20,1234567,LHR 10:00 JFK 13:00"]
  expected = """
    PX1  retime  2027-03-14 to 2027-03-17  123...7  4 dates, operated by OA1
      was  LHR 10:00 JFK 13:00
      now  LHR 10:00 JFK 14:00

    1 correction for 4 dated flights. Dates and times are local, as in the partner's copy.
    Checked only from 2027-02-08 until 2027-03-17.

    """
  with_schedules(operating, partner, () => {
    expect run_command("{check_command} --from 2027-02-08 --until 2027-03-17")
      == CommandResult { exit_code: 1, stdout: expected }
  })
}

test "the exit code goes by the window, which may have no end" with scenarios {
  operating: List<Text> = ["OA5,2027-02-01,2027-02-28,1234567,FRA 12:00 LHR 12:40"]
  partner: List<Text> = ["PX5,2027-01-01,2027-02-28,1234567,FRA 11:00 LHR 12:40"]
  expected = """
    The schedules agree.
    Checked only from 2027-02-01.

    """
  with_schedules(operating, partner, () => {
    expect run_command("{check_command} --local operating --from 2027-02-01")
      == CommandResult { exit_code: 0, stdout: expected }
  })
}

test "through the real command, a window's corrections stay in it and settle it" (
  airline: Airline,
  setting: Setting,
  ends: (u8, u8),
) with scenarios {
  set_time_limit(120s)
  world = model.build(airline, setting)
  (from, until) = model.window_ends(ends)
  dates = "from {calendar.day_text(from)} until {calendar.day_text(until)}"
  scenes.with_world(world, () => {
    command = "{scenes.check_command_for(setting)} --{dates.replace("until", "--until")}"

    csv = run_command("{command} --csv")
    fixes = model.read_fixes(csv.stdout)
    expect csv.exit_code == if fixes.is_empty() { 0 } else { 1 }
    expect fixes.all(fix => fix.dates.all(date => from <= date <= until))

    write_file("fixes", csv.stdout)
    corrected = run_command("apply theirs fixes").stdout
    instants = world.instants()
    for (_, date), hops in world.read_schedule(corrected) {
      if from <= date <= until { expect model.can_be_flown(hops, instants) }
    }

    write_file("theirs", corrected)
    expect run_command(command)
      == CommandResult { stdout: "The schedules agree.\nChecked only {dates}.\n" }
  })
}

test "an add gets the number that it last had before the window" with scenarios {
  operating: List<Text> = ["OA15,2027-02-01,2027-03-25,1..4...,LHR 09:00 EDI 10:20"]
  partner: List<Text> = [
    "PX15,2027-02-01,2027-02-11,1..4...,LHR 09:00 EDI 10:20",
    "PX30,2027-02-06,2027-03-27,.....6.,MAN 12:00 LHR 13:05",
  ]
  expected = """
    PX15  add  2027-03-04 to 2027-03-15  1..4...  4 dates, operated by OA15
      now  LHR 09:00 EDI 10:20

    PX30  cancel  2027-03-06 to 2027-03-13  .....6.  2 dates
      was  MAN 12:00 LHR 13:05

    2 corrections for 6 dated flights. Dates and times are local, as in the partner's copy.
    Checked only from 2027-03-02 until 2027-03-16.

    """
  with_schedules(operating, partner, () => {
    expect run_command("{check_command} --from 2027-03-02 --until 2027-03-16")
      == CommandResult { exit_code: 1, stdout: expected }
  })
}

test "what comes after the window still shows a usual number, a long move and a late leg"
    with scenarios {
  operating: List<Text> = [
    "A1,2027-02-01,9999-12-31,1234567,AAA 10:00 BBB 11:00",
    "A2,2027-02-02,2027-10-01,1234567,BBB 10:00 CCC 11:00",
    "A3,2028-03-07,9999-12-31,1234567,CCC 23:00 DDD 01:00+1",
  ]
  partner: List<Text> = [
    "P1,2027-09-01,9999-12-31,3,AAA 10:00 BBB 11:00",
    "P2,2027-02-01,2027-09-30,1234567,BBB 20:00 CCC 21:00",
    "P3,2027-02-01,9999-12-31,1234567,CCC 23:00+400 DDD 01:00+401",
  ]
  count = each(2, 3)
  with_schedules(operating[..count], partner[..count], () => {
    expect run_command("{check_command} --until 2027-02-07 --csv").stdout
      == corrections_header
        + "add,P1,2027-02-01,2027-02-07,1234567,,AAA 10:00 BBB 11:00,A1\n"
        + "retime,P2,2027-02-01,2027-02-07,1234567,BBB 20:00 CCC 21:00,BBB 10:00+1 CCC 11:00+1,A2\n"
  })
}

test "a move that pairs even the extra dates needn't keep its day" with scenarios {
  operating: List<Text> = ["OA1,2027-02-02,2027-03-01,1234567,LHR 10:00 EDI 11:20"]
  partner: List<Text> = ["PX1,2027-02-01,2027-02-28,1234567,LHR 20:00 EDI 21:20"]
  expected = """
    action,flight,from,until,days,was,now,operated_by
    retime,PX1,2027-02-08,2027-02-21,1234567,LHR 20:00 EDI 21:20,LHR 10:00+1 EDI 11:20+1,OA1

    """
  with_schedules(operating, partner, () => {
    expect run_command("{check_command} --from 2027-02-08 --until 2027-02-21 --csv")
      == CommandResult { exit_code: 1, stdout: expected }
  })
}

test "the day that a move keeps is the partner's, even if that's in UTC" with scenarios {
  operating: List<Text> = ["OA1,2027-01-31,2027-03-12,1234567,JFK 21:00 BOS 22:10"]
  partner: List<Text> = ["PX1,2027-01-01,2027-03-07,1234567,JFK 15:00 BOS 16:10"]
  expected = """
    action,flight,from,until,days,was,now,operated_by
    retime,PX1,2027-02-08,2027-02-21,1234567,JFK 15:00 BOS 16:10,JFK 02:00 BOS 03:10,OA1

    """
  with_schedules(operating, partner, () => {
    expect run_command(
      "{check_command} --local operating --from 2027-02-08 --until 2027-02-21 --csv"
    ) == CommandResult { exit_code: 1, stdout: expected }
  })
}

test "a leg that's dropped beyond the window's edge is added inside it" with scenarios {
  operating: List<Text> = [
    "OA1,2027-02-14,2027-02-14,......7,EDI 23:55 MAN 00:55+1",
    "OA2,2027-02-14,2027-02-14,......7,BFS 21:00 MAN 22:00 / MAN 00:30+1 LHR 01:30+1",
  ]
  partner: List<Text> = [
    "PX1,2027-02-14,2027-02-14,......7,EDI 22:00 MAN 23:00 / MAN 00:30+1 LHR 01:30+1",
    "PX2,2027-02-14,2027-02-14,......7,BFS 21:00 MAN 22:00",
  ]
  expected = """
    action,flight,from,until,days,was,now,operated_by
    add,NEW-OA2,2027-02-14,2027-02-14,......7,,MAN 00:30+1 LHR 01:30+1,OA2
    stops,PX1,2027-02-14,2027-02-14,......7,EDI 22:00 MAN 23:00 / MAN 00:30+1 LHR 01:30+1,EDI 23:55 MAN 00:55+1,OA1

    """
  with_schedules(operating, partner, () => {
    expect run_command("{check_command} --from 2027-02-08 --until 2027-02-14 --csv")
      == CommandResult { exit_code: 1, stdout: expected }
  })
}

test "rows may run until 9999, and the CSV has no line for the window" with scenarios {
  operating: List<Text> = [
    "OA1,2027-02-01,9999-12-31,1234567,LHR 09:00 EDI 10:20",
    "OA2,2027-02-01,9999-12-31,1234567,EDI 11:00 LHR 12:20",
    "OA3,2027-02-01,9999-12-31,1234567,LHR 13:00 MAN 14:00",
    "OA4,2027-02-01,9999-12-31,1234567,MAN 15:00 LHR 16:00",
  ]
  partner: List<Text> = [
    "PX1,2027-02-01,9999-12-31,1234567,LHR 09:00 EDI 10:20",
    "PX2,2027-02-01,9999-12-31,1234567,EDI 11:00 LHR 12:20",
    "PX3,2027-02-01,9999-12-31,1234567,LHR 13:00 MAN 14:00",
    "PX4,2027-02-01,9999-12-31,1234567,MAN 15:15 LHR 16:15",
  ]
  expected = """
    action,flight,from,until,days,was,now,operated_by
    retime,PX4,2027-02-01,2027-02-28,1234567,MAN 15:15 LHR 16:15,MAN 15:00 LHR 16:00,OA4

    """
  with_schedules(operating, partner, () => {
    expect run_command("{check_command} --until 2027-02-28 --csv")
      == CommandResult { exit_code: 1, stdout: expected }
  })
}

test "a bad window is refused with the option's name, and one date is a window" with scenarios {
  (options, name) = each(
    ("--from 2027-03-02 --until 2027-03-01", "--from"),
    ("--until 2027-02-30", "--until"),
    ("--from 8/2/2027", "--from"),
  )

  with_schedules([], [], () => {
    refused = run_command("{check_command} {options}")
    expect refused.exit_code == 2 and refused.stdout.is_empty()
    expect refused.stderr.lines()[0].contains(name)
    expect run_command("{check_command} --from 2027-03-01 --until 2027-03-01").exit_code == 0
  })
}

test "a malformed row is refused, however far it is from the window" with scenarios {
  (year, side) = (each(2020, 2028, 9000), each("partner", "operating"))
  row = "A1,{year}-06-01,{year}-06-30,1234567"
  (lines, message) = each(
    ("{row},AAA 10:00 BBB 6pm", "2: \"6pm\" isn't a time such as 21:15 or 06:10+1"),
    (
      "{row},AAA 23:00 BBB 01:00",
      "2: A1 on {year}-06-01: the time at BBB is too early (is a +1 missing?)",
    ),
    (
      "{row},AAA 10:00 BBB 11:00\n{row},AAA 12:00 BBB 13:00",
      "3: A1 already runs on {year}-06-01, by line 2",
    ),
  )

  with_schedules([lines], [], () => {
    expect run_command("{window_command} --local {side}") == refusal("ours:{message}")
  })
}

test "our missing offset is named before the partner's bad row, unless there's a window"
    with scenarios {
  row = "2027-02-01,2027-02-01,1,AAA 10:00"
  with_schedules(["A1,{row} XXX 11:00"], ["P1,{row} BBB 6pm"], () => {
    expect run_command(check_command)
      == refusal("ours:2: A1 on 2027-02-01: the clock tables give no offset for XXX")
    expect run_command(window_command)
      == refusal(`theirs:2: "6pm" isn't a time such as 21:15 or 06:10+1`)
  })
}

test "only the flights that may be in the window need offsets" with scenarios {
  (row, side) = each(
    ("A1,2026-12-01,2027-01-31,1234567,LHR 10:00 AAA 11:00", "partner"),
    ("A1,2027-03-28,9999-12-31,1234567,XXX 12:00 AAA 13:00", "partner"),
    ("A1,2027-03-28,2027-04-30,1234567,LHR 01:30 AAA 05:00", "operating"),
  )

  with_schedules([row], [], () => {
    expect run_command("{window_command} --local {side}").exit_code == 0
    expect run_command("{check_command} --until 2027-03-28 --local {side}").exit_code == 2
  })
}

test "a flight with no offset is refused if it may leave in the window, or is sold in it"
    with scenarios {
  with_schedules(["A1,2027-03-28,2027-04-30,1234567,XXX 02:00 AAA 09:00"], [], () => {
    refused = refusal("ours:2: A1 on 2027-03-28: the clock tables give no offset for XXX")
    expect run_command(window_command) == refused

    as_partner = "check theirs ours --clocks clocks --local operating"
    expect run_command("{as_partner} --until 2027-03-27").exit_code == 0
    expect run_command("{as_partner} --until 2027-03-28") == refused
  })
}

test "a leg with no offset isn't taken for withdrawn, if a flight in the window lists it"
    with scenarios {
  with_schedules(
    ["A1,2027-03-28,2027-04-30,7,AAA 15:00 XXX 16:00"],
    ["P1,2027-03-27,2027-04-29,6,AAA 15:00+1 XXX 16:00+1"],
    () => {
      expect run_command(window_command)
        == refusal("ours:2: A1 on 2027-03-28: the clock tables give no offset for XXX")
    },
  )
}
