import server/scenarios { CommandResult, run_command, write_file }
import ./helpers { settings }

fn with_tool(scene: fn()) {
  scenarios.run(main, autostart: false, files: [("boat.txt", small_sheet)], scene)
}

const small_sheet = """
  filling 35 C
  sea 26 C
  compressor 250 L/min
  bank high 50 L 230 bar
  bank low 50 L 150 bar
  cylinder 1 12 L 50 bar rated 200 bar
  cylinder 2 12 L 50 bar rated 200 bar overdue
  cylinder 3 15 L 20 bar rated 232 bar
  """

const small_plan = """
  DO NOT FILL cylinder 2: it's overdue for testing.

  VALVE CHECKLIST, at 35.0 C
  Connect cylinder 1, at 50.0 bar. Never go above 200.0 bar.
    [ ]  1.  Open bank low   close when equal, at 129.8 bar  (bank 150.0 -> 129.8)
    [ ]  2.  Open bank high  STOP and close at 200.0 bar     (bank 230.0 -> 211.3)
  Connect cylinder 3, at 20.0 bar. Never go above 232.0 bar.
    [ ]  3.  Open bank low   close when equal, at 103.8 bar  (bank 129.8 -> 103.8)
    [ ]  4.  Open bank high  close when equal, at 184.8 bar  (bank 211.3 -> 184.8)

  SUMMARY, in bar
  Cylinder  Status  Rated  At 35.0 C  In the sea at 26.0 C  Top up to
  1         full    200.0      200.0                 191.8
  3         short   232.0      184.8                 177.4      232.0

  Bank  Before  After
  high   230.0  184.8
  low    150.0  103.8

  1 full, 1 short.
  Compressor time remaining: 3 min at 250 L/min.

  """

test "prints the checklist, the cooled pressures and the compressor's time" with scenarios {
  with_tool(() => {
    expect run_command("boat.txt") == CommandResult { stdout: small_plan }
    expect run_command("", input: small_sheet) == CommandResult { stdout: small_plan }
  })
}

// If this bank is at 26 °C, the flow goes on past the rating.
test "a step that ends just under the rating names its reading, and doesn't wait for equal"
    with scenarios {
  input = """
    filling 45 C
    sea 26 C
    compressor 250 L/min
    bank A 50 L 247 bar
    cylinder 1 12 L 30 bar rated 200 bar
    """

  page = """
    VALVE CHECKLIST, at 45.0 C
    Close each valve when the cylinder reads the pressure shown, or sooner if the air stops flowing.
    Connect cylinder 1, at 30.0 bar. Never go above 200.0 bar.
      [ ]  1.  Open bank A  close at 199.4 bar  (bank 247.0 -> 199.4)

    SUMMARY, in bar
    Cylinder  Status  Rated  At 45.0 C  In the sea at 26.0 C  Top up to
    1         short   200.0      199.4                 183.2      200.0

    Bank  Before  After
    A      247.0  199.4

    0 full, 1 short.
    Compressor time remaining: 1 min at 250 L/min.

    """

  with_tool(() => {
    expect run_command("", input: input) == CommandResult { stdout: page }
  })
}

test "with no banks, it's all left to the compressor" with scenarios {
  with_tool(() => {
    page = run_command("", input: settings + "cylinder 1 12 L 0 bar rated 300 bar").stdout
    expect page.contains("There's nothing to connect.\n")
    expect page.ends_with("0 full, 1 short.\nCompressor time remaining: 13 min at 250 L/min.\n")
    expect run_command("", input: settings).stdout
      .ends_with("0 full, 0 short.\nCompressor time remaining: none.\n")
  })
}

test "a warm sea lowers the stop, and a cylinder that's already past it is pointed out"
    with scenarios {
  input = """
    filling 18 C
    sea 26 C
    compressor 250 L/min
    bank A 200 L 300 bar
    cylinder 1 12 L 50 bar rated 232 bar
    cylinder 2 12 L 230 bar rated 232 bar
    """

  with_tool(() => {
    page = run_command("", input: input).stdout
    expect page.starts_with(
      "WARNING: cylinder 2 is already above its safe 222.9 bar.\nThe sea is warmer"
    )
    expect page.contains("STOP and close at 222.9 bar")
    expect not page.contains("Connect cylinder 2")
  })
}

test "a mistake prints no plan, and has its own exit code" with scenarios {
  with_tool(() => {
    expect run_command("", input: settings + "bank A 0 L 300 bar") == CommandResult {
      exit_code: 1,
      stderr: "cascade: line 4: a size has to be from 0.1 to 100000 L\n",
    }

    expect run_command("nowhere")
      == CommandResult { exit_code: 2, stderr: "cascade: \"nowhere\": no such file or folder\n" }
    expect run_command("--fast").exit_code == 2
  })
}

test "a sheet that isn't UTF-8 gets no plan" with scenarios {
  with_tool(() => {
    write_file("latin1.txt", concat([small_sheet, "\n# 35 ", [0xb0], "C"]))
    expect run_command("latin1.txt")
      == CommandResult { exit_code: 1, stderr: "cascade: the sheet isn't UTF-8 text\n" }
  })
}
