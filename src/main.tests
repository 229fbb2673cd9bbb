// Scenes run the real main on a simulated network, disk and clock. Those in scenes/ have a file for
// each subject, and share the helpers in scenes/steps.tests and scenes/xml.tests.
import server/scenarios { run_command }

with scenarios

pub fn with_server(scenario: fn()) {
  scenarios.run(main, settings: ["--port", "8090", "--domain", "center"], scenario)
}

test "a domain that isn't in lower case is refused before any file is made" {
  scenarios.run(main, autostart: false, () => {
    result = run_command("--port 5222 --domain Center")
    expect result.exit_code == 2 and result.stdout == ""
    expect result.stderr == "error: --domain: must be a domain name in lower case\n"
    scenarios.main_host().edit_disk(disk => expect disk.files.is_empty())
  })
}
