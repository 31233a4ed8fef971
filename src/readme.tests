// Keeps the README's examples true.
import server/scenarios { run_command }
import ./main { with_tool }

const readme: Str = embed "../README.md"
const morning: Str = embed "../examples/morning.txt"
const day: Str = embed "../examples/day.txt"

// The README's sheets and plans, in order.
fn shown() -> List<Text> {
  readme.split_text("```text\n").list()[1..].map(rest => "{rest.cut_text("```").0}")
}

// The page has these parts in this order, with a line of "..." for whatever is left out.
fn expect_parts(page: Str, excerpt: Str) {
  var rest = page
  for part in excerpt.split_text("...\n") {
    expect rest.contains(part)
    rest = rest.cut_text(part).1 else panic("it has this part")
  }
}

test "the README shows the example sheets, and what the command prints for them" with scenarios {
  blocks = shown()
  [morning_sheet, morning_plan, target_plan, day_sheet, day_plan] =
    blocks[..] else panic("the README has two sheets and three plans")
  expect morning_sheet == morning and day_sheet == day
  with_tool(() => {
    expect run_command("", input: morning).stdout == morning_plan
    expect_parts(run_command("", input: morning + "target 200 bar\n").stdout, target_plan)
    expect_parts(run_command("", input: day).stdout, day_plan)
  })
}
