// The examples in README.md run as they're shown.
import server/scenarios { run_command }
import ../main { printed, with_tool }

const readme: [u8] = embed "../../README.md"

fn is_shown(output: Str) -> Bool { readme.contains("```text\n{output}```") }

test "the README shows the whole of its poem" with scenarios {
  request = "poem tea seed 192"
  with_tool(() => {
    expect readme.contains("flytrap {request}\n") and is_shown(printed(request))
  })
}

test "the README shows how its play ends" with scenarios {
  request = "play tea seed 7"
  with_tool(() => {
    ending = run_command(request, "Instead\n").stdout.lines().last_items(4).join("\n")
    expect readme.contains("`tmp/flytrap {request}`") and is_shown("{ending}\n")
  })
}
