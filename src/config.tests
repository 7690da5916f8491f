fn first_pace(text: Str) -> Pace {
  config = json.decode_strict<Config>(text)
  config.pace_of(config.items[0])
}

fn refusal(text: Str) -> Text {
  _ = json.decode_strict<Config>(text) catch e { return "{e}" }
  "accepted"
}

fn item_refusal(members: Str) -> Text { refusal(`{"items": [{` + members + "}]}") }

test "an item needs only a name and a command" {
  expect first_pace(`{"items": [{"name": "a", "command": "date"}]}`)
    == Pace { interval: forever, timeout: 10s, grace: 2s, idle_after: 1m }
}

test "times have units" {
  text = """
    \{"idle_after": "1h30m",
      "items": [\{"name": "a", "command": "date", "interval": "500ms", "grace": "5s"}]}
    """
  expect first_pace(text) == Pace { interval: 500ms, timeout: 10s, grace: 5s, idle_after: 90m }
}

test "a time has to be above zero" {
  expect item_refusal(
    `"name": "a", "command": "date", "interval": "` + each("0s", "-1s", "5") + `"`
  ) == `"items[0].interval": must be a time above zero, such as 500ms, 5s or 1h30m`
}

test "a name has to suit a request and a file" {
  name = each("", "a b", "../a", ".", "-a", "é", "a".repeat(101))
  expect item_refusal(`"command": "date", "name": "` + name + `"`).contains("must be 1 to 100")
}

expect item_refusal(`"name": "a", "command": " "`).contains("must be a shell command")
expect item_refusal(`"name": "a", "command": "a\u0000"`).contains("must be a shell command")

expect item_refusal(`"name": "a", "command": "x"}, {"name": "a", "command": "y"`)
  .contains("same name")

expect refusal(`{"items": [], "old_mark": " "}`).contains("must be visible")
