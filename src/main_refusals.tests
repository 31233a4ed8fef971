// Runs the whole command on what gets no plan. src/sheet.tests has the rest of the mistakes.
import server/scenarios { CommandResult, run_command, write_file }
import ./helpers { settings }
import ./main { small_sheet, with_tool }

// The sheet is refused in the same way from a file and from standard input.
fn expect_refusal(input: [u8], message: Str) {
  refused = CommandResult { exit_code: 1, stderr: "cascade: {message}\n" }
  with_tool(() => {
    write_file("sheet.txt", input)
    expect run_command("sheet.txt") == refused
    expect run_command("", input: input) == refused
  })
}

test "a mistake prints no plan, and has its own exit code" with scenarios {
  expect_refusal(settings + "bank A 0 L 300 bar", "line 4: a size has to be from 0.1 to 100000 L")
}

test "a missing file or a wrong option has another exit code than a mistake" with scenarios {
  file = each("nowhere", "nowhere.txt")
  with_tool(() => {
    expect run_command(file)
      == CommandResult { exit_code: 2, stderr: "cascade: \"{file}\": no such file or folder\n" }
    expect run_command("--fast").exit_code == 2
  })
}

test "a sheet that isn't UTF-8 gets no plan" with scenarios {
  expect_refusal(concat([small_sheet, "\n# 35 ", [0xb0], "C"]), "the sheet isn't UTF-8 text")
}

test "a cylinder that says overdue only in its name gets no plan" with scenarios {
  expect_refusal(
    settings + "bank A 50 L 300 bar\ncylinder 7(overdue) 12 L 50 bar rated 200 bar\n",
    `line 5: the name says overdue, so the line has to end with "overdue"`,
  )
}

test "a single sheet that lists an overdue Ali again as ALİ gets no plan" with scenarios {
  input = """
    bank A 50 L 300 bar
    cylinder Ali 12 L 50 bar rated 200 bar overdue
    cylinder ALİ 12 L 50 bar rated 200 bar
    """

  expect_refusal(settings + input, "line 6: cylinder ALİ is listed twice")
}

test "a second target, or one that's out of range or badly formed, gets no plan" with scenarios {
  rack = "bank A 50 L 300 bar\ncylinder 1 12 L 50 bar rated 232 bar\n"
  (lines, message) = each(
    ("target 200 bar\n{rack}target 190 bar\n", "line 7: target is listed twice"),
    ("target 0 bar\n{rack}", "line 4: a target has to be from 1 to 500 bar"),
    ("{rack}target 200\n", `line 6: expected a line such as "target 200 bar"`),
  )

  expect_refusal(settings + lines, message)
}

test "a day with a bank that isn't rated gets no plan" with scenarios {
  expect_refusal(
    settings + "charge 30 min\nbank A 50 L 100 bar\n",
    `line 5: in a day, a bank's line has to end with a rating, such as "rated 300 bar"`,
  )
}

test "a cylinder whose rating changes between rounds gets no plan" with scenarios {
  input = """
    filling 35 C
    sea 26 C
    compressor 250 L/min
    bank A 50 L 300 bar rated 300 bar
    round morning
    cylinder Red 12 L 50 bar rated 200 bar
    round noon
    cylinder red 12 L 50 bar rated 232 bar
    """

  expect_refusal(input, "line 8: cylinder red has another size or rating on line 6")
}

test "a charge as needed that's followed by another charge gets no plan" with scenarios {
  input = """
    bank A 50 L 200 bar rated 300 bar
    charge as needed
    charge 5 min
    round a
    cylinder 1 12 L 50 bar rated 200 bar
    """

  expect_refusal(
    settings + input,
    "line 5: a round has to follow this charge, before the one on line 6",
  )
}
