// Scenes run the real main on a simulated network, disk and clock.
import server/members
import server/scenarios
import ./account { joined }  // so that stet eval has it
import ./roles

// Starts the server and runs a scene. Put any settings that the server needs here, as in "LIMIT=5".
pub fn play(scene: fn()) { play_program(main, scene) }

pub fn play_program(program: concurrent fn() -> u8, scene: fn()) {
  settings: [Str] = [
    "ADMIN_EMAIL=admin@example.com",
    "ADMIN_PASSWORD=a-password",
    "SMTP={scenarios.mail_relay_address("smtp")}",
    "MAIL_FROM=app@example.com",
    "SITE_URL=https://app.example",
  ]

  scenarios.run(program, settings: settings, scene)
}

// Runs the server on rows that only an older release would have saved.
pub fn serve_after(save: fn(edit state.State, edit saved_state.Tx)) -> u8 {
  save_as_first_commander(save) catch e { panic("couldn't save: {e}") }
  main()
}

fn save_as_first_commander(save: fn(edit state.State, edit saved_state.Tx)) {
  rank = roles.Role.commander.rank()
  with saved_state.Store = database.open(state.store_options) {
    members.add_admin_from_env_with(
      "ADMIN_EMAIL",
      "ADMIN_PASSWORD",
      database,
      rank,
      (draft, admin) => {
        draft.state.names.insert(admin.id, "Commander")
        save(edit draft.state, edit draft.tx)
      },
    )
  }
}
