// These tests run the real main on a simulated machine.
import server/scenarios { CommandResult, read_file_bytes, run_command, write_file }

fn with_tool(scene: fn()) { scenarios.run(main, autostart: false, scene) }

test "init makes a store, but never over anything" with scenarios {
  with_tool(() => {
    expect run_command("init db") == CommandResult {}
    settings = read_file_bytes("db/settings")
    expect settings is not none
    expect run_command("init db --page-size 64").exit_code == 3
    expect read_file_bytes("db/settings") == settings

    write_file("papers/will", "mine")
    expect run_command("init papers").exit_code == 3
    expect run_command("init other --page-size 63").exit_code == 2
    expect run_command("init other --segment-size 0").exit_code == 2
  })
}
