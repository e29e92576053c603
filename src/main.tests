// These tests run the real main on a simulated machine.
import extra/tui
import server/scenarios { HostProcess, becomes_true, run_command, start_command, write_file }

fn frame_of(viewer: HostProcess) -> tui.Frame {
  var pane = tui.Pane.new(80, 24, 0)
  _ = pane.push(viewer.terminal_output().bytes)
  pane.frame(0)
}

fn screen(viewer: HostProcess) -> Text { frame_of(viewer).text() }

fn write_drafts() {
  write_file("old.txt", "The first draft.\n")
  write_file("new.txt", "The second draft.\n")
}

test "both files are shown, until q or Ctrl-C" with scenarios {
  scenarios.run(main, autostart: false, () => {
    write_drafts()
    for (key, exit_code) in [("q", 0), ("\x03", 130)] {
      viewer = start_command("old.txt new.txt", has_terminal: true)
      expect becomes_true(1s, () => screen(viewer).contains("The first draft."))
      expect screen(viewer).contains("The second draft.")
      viewer.type_text(key)
      expect viewer.wait_for_exit(1s) == exit_code
    }
  })
}

test "a file that can't be read is named" with scenarios {
  scenarios.run(main, autostart: false, () => {
    write_drafts()
    outcome = run_command("old.txt lost.txt")
    expect outcome.exit_code == 2
    expect outcome.stderr == "sidebyside: \"lost.txt\": no such file or folder\n"
  })
}

test "it says so if there's no terminal" with scenarios {
  scenarios.run(main, autostart: false, () => {
    write_drafts()
    outcome = run_command("old.txt new.txt")
    expect outcome.exit_code == 1 and outcome.stderr.contains("can't use the terminal")
  })
}

test "it starts by paragraphs only if it's asked to, and w switches" with scenarios {
  scenarios.run(main, autostart: false, () => {
    write_file("old.txt", "The first\ndraft.\n")
    write_file("new.txt", "The first draft.\n")
    statuses = ["1 change, 0 moves  ", "No words differ (by paragraphs)"]
    for at, option in ["", "--paragraphs "] {
      viewer = start_command("{option}old.txt new.txt", has_terminal: true)
      expect becomes_true(1s, () => screen(viewer).contains(statuses[at]))
      viewer.type_text("w")
      expect becomes_true(1s, () => screen(viewer).contains(statuses[1 - at]))
      viewer.type_text("q")
      expect viewer.wait_for_exit(1s) == 0
    }
  })
}

test "wrong arguments point to --help" with scenarios {
  scenarios.run(main, autostart: false, () => {
    write_drafts()
    for arguments in ["old.txt", "old.txt new.txt new.txt", "--words old.txt new.txt"] {
      outcome = run_command(arguments)
      expect outcome.exit_code == 2 and outcome.stdout == ""
      expect outcome.stderr.ends_with("(see --help)\n")
    }
  })
}

test "a byte-order mark and line endings are in the headings, and aren't changes" with scenarios {
  scenarios.run(main, autostart: false, () => {
    write_file("old.txt", "\u{feff}one\r\ntwo\r\n")
    write_file("new.txt", "one\ntwo")
    viewer = start_command("old.txt new.txt", has_terminal: true)
    expect becomes_true(1s, () => screen(viewer).contains("No lines differ"))
    expect screen(viewer).lines()[0].split_text("│").map(heading => copy heading.trim())
      == ["old.txt [BOM, CRLF]", "new.txt [no final newline]"]
  })
}

test "a word in Latin-1 is an edit of the same word in UTF-8" with scenarios {
  scenarios.run(main, autostart: false, () => {
    write_file("old.txt", concat(["caf", [0xe9], " open\n"]))
    write_file("new.txt", "café open\n")
    viewer = start_command("old.txt new.txt", has_terminal: true)
    expect becomes_true(1s, () => screen(viewer).contains("1 change, 0 moves"))
    expect screen(viewer).lines()[1].starts_with("{"1 ~ caf<E9> open".pad_end(37)}│1 ~ café open ")
    highlights = frame_of(viewer).runs()[1].filter(run => run.style.reverse)
    for (color, word) in [(tui.Color.red, "caf<E9>"), (:green, "café")] {
      // The strip's mark comes last.
      own = highlights.filter(run => run.style.color == color)
      expect own[..own.size - 1].map(run => run.text[..]).join("") == word
    }
  })
}
