// These tests run the real main on a simulated machine.
import extra/tui
import server/scenarios { HostProcess, becomes_true, run_command, start_command, write_file }

fn screen(viewer: HostProcess) -> Text {
  var pane = tui.Pane.new(80, 24, 0)
  _ = pane.push(viewer.terminal_output().bytes)
  pane.frame(0).text()
}

fn write_drafts() {
  write_file("old.txt", "The first draft.\n")
  write_file("new.txt", "The second draft.\n")
}

test "both files are shown, until q or Ctrl-C" with scenarios {
  scenarios.run(main, autostart: false, () => {
    write_drafts()
    for (key, exit_code) in [("q", 0), ("\x03", 130)] {
      viewer = start_command("old.txt new.txt", has_terminal: true)
      expect becomes_true(1s, () => screen(viewer).contains("The first draft."))
      expect screen(viewer).contains("The second draft.")
      viewer.type_text(key)
      expect viewer.wait_for_exit(1s) == exit_code
    }
  })
}

test "a file that can't be read is named" with scenarios {
  scenarios.run(main, autostart: false, () => {
    write_drafts()
    outcome = run_command("old.txt lost.txt")
    expect outcome.exit_code == 2
    expect outcome.stderr == "sidebyside: \"lost.txt\": no such file or folder\n"
  })
}

test "it says so if there's no terminal" with scenarios {
  scenarios.run(main, autostart: false, () => {
    write_drafts()
    outcome = run_command("old.txt new.txt")
    expect outcome.exit_code == 1 and outcome.stderr.contains("can't use the terminal")
  })
}

test "it starts by paragraphs only if it's asked to, and w switches" with scenarios {
  scenarios.run(main, autostart: false, () => {
    write_file("old.txt", "The first\ndraft.\n")
    write_file("new.txt", "The first draft.\n")
    statuses = ["1 change, 0 moves  ", "No words differ (by paragraphs)"]
    for at, option in ["", "--paragraphs "] {
      viewer = start_command("{option}old.txt new.txt", has_terminal: true)
      expect becomes_true(1s, () => screen(viewer).contains(statuses[at]))
      viewer.type_text("w")
      expect becomes_true(1s, () => screen(viewer).contains(statuses[1 - at]))
      viewer.type_text("q")
      expect viewer.wait_for_exit(1s) == 0
    }
  })
}
