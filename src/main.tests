// Starts the real server on a simulated network, disk and clock. The tests that use it are in
// scenes/, by subject.
import server/scenarios { run_command, start }

const first_treasurer: List<Text> = ["TREASURER_NAME=tess", "TREASURER_PASSWORD=tess password"]

pub fn with_server(scene: fn()) { scenarios.run(main, settings: first_treasurer, scene) }

// Runs a program that saves some data and ends, and then starts the server on that data.
pub fn with_server_after(earlier_release: concurrent fn(Str) -> u8, scene: fn()) {
  scenarios.run(
    main,
    autostart: false,
    settings: first_treasurer + ["DATA=data"],
    other_programs: earlier_release,
    () => {
      expect run_command("", program: "earlier-release").exit_code == 0
      start([])
      scene()
    },
  )
}
