// What the tests in end_to_end/ share. Those run the real main on a simulated machine.
import server/scenarios { run_command }

const transcripts = embed "../test/golden/"

pub const unfinished = "flytrap: The visit is unfinished.\n"

pub fn with_tool(scene: fn()) { scenarios.run(main, autostart: false, scene) }

// The output of a command that has to succeed.
pub fn printed(arguments: Str) -> Text {
  run = run_command(arguments)
  expect run.exit_code == 0 and run.stderr == ""
  run.stdout
}

pub fn lines_of(text: Str) -> List<Text> { text.lines().map(line => "{line}") }

// The output that's saved in test/golden/ under this name.
pub fn transcript(name: Str) -> Text {
  (_, bytes) = transcripts.first_where(file => file.0 == "{name}.txt") else panic("no such file")
  bytes.utf8_lossy()
}

pub fn as_input(lines: [Text]) -> Text { lines.map(line => "{line}\n").join("") }

// Ever longer replies, with no forbidden word in them.
pub fn safe_replies(count: Int, shortest: Int) -> List<Text> {
  List.filled_by(count, i => "um ".repeat(shortest + i))
}

pub fn be_more_desperate(counts: [Str]) -> Text {
  counts.map(count => "flytrap: Be more desperate: at least {count}.\n").join("")
}
