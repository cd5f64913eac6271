// Helpers for the tests that run the real main on a simulated machine.
import server/scenarios { CommandResult, write_file }
import ./fixtures
import ./main
import ./model { Setting, World }

pub const check_command = "check ours theirs --clocks clocks"
pub const corrections_header = "action,flight,from,until,days,was,now,operated_by\n"

// Takes the rows of each schedule, without its header.
pub fn with_schedules(operating: [Text], partner: [Text], scene: fn()) {
  operating_text = fixtures.schedule_text(operating)
  partner_text = fixtures.schedule_text(partner)
  scenarios.run(
    main.main,
    autostart: false,
    files: [
      ("ours", operating_text[..]),
      ("theirs", partner_text[..]),
      ("clocks", fixtures.clock_table),
    ],
    scene,
  )
}

pub fn refusal(message: Str) -> CommandResult {
  CommandResult { exit_code: 2, stderr: "flightcheck: {message}\n" }
}

pub fn with_world(world: World, scene: fn()) {
  scenarios.run(main.main, autostart: false, () => {
    write_file("ours", world.operating_file())
    write_file("theirs", world.partner_file())
    write_file("clocks", world.clock_file())
    scene()
  })
}

pub fn check_command_for(setting: Setting) -> Text {
  "{check_command} --local {if setting.is_partner_local { "partner" } else { "operating" }}"
}
