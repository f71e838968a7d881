test "a load is exact to the kilowatt, and is never rounded or clamped" {
  expect parse_load("0.001") == 0.001 and parse_load("-1000000") == -1_000_000
  expect parse_load("+1.5e3") == 1500 and parse_load("1.0000") == 1 and parse_load(".5") == 0.5
  word = each("0.0001", "1000000.001", "-1000000.001", "1e30", "1,5", "NaN", "-", "")
  expect parse_load(word) is none
}

test "a share is written as megawatts are, with % directly after it" {
  expect parse_figure("0%") == :share(0) and parse_figure("100%") == :share(100)
  expect parse_figure("2.500%") == :share(2.5) and parse_figure("0.001%") == :share(0.001)
  expect parse_figure("+.5e1%") == :share(5) and parse_figure("101") == :megawatts(101)
  word = each("100.001%", "-0.001%", "0.0005%", "%", "5%%", "%5", "5%0", "1e30%")
  expect parse_figure(word) is none
}

test "a malformed edit is reported by its position" {
  bad = each(
    "",
    "FEEDER",
    "FEEDER a=1",
    "FEEDER a p",
    "FEEDER a p=1 p=1",
    "LOAD a p",
    "BLOCK a -1 0",
    "BLOCK a 1 -1",
    "BLOCK a 5 % 1",
    "BLOCK a 5 %",
    "OVERRIDE a p 1",
    "OVERRIDE a 1 1",
    "OVERRIDE a p 1 1 1",
    "OVERRIDE - p 1 1",
    "OVERRIDE a p 1 101%",
    "REMOVE OVERRIDE a",
    "REMOVE OVERRIDE a p 1 1",
    "LOAD a p 5%",
    "FEEDER a p=5%",
    "PROFILE p a=5%",
    "MOVE f a",
    "MOVE f a ?",
    "MOVE f -- a",
    "MOVE - a b",
    "MERGE",
    "MERGE f",
    "MERGE f f",
    "MERGE f -",
    "MERGE - f",
    "MERGE f g h",
    "LIST FEEDERS",
  )
  expect parse("PROFILE p; {bad}; PROFILE q") fails :bad_edit(2)
}

test "no line makes the parser panic" (rest: List<u8>) {
  verb = each("", "SHOW FEEDER ", "FEEDER a ", "LOAD a p ", "BLOCK a 5% ", "MERGE a ")
  _ = parse(concat([verb, rest])) catch _ { return }
}

test "the quota of edits can be reached but not passed" {
  line = "PROTECT a" + ";PROTECT a".repeat(49_999)
  expect parse(line) is :propose(edits) and edits.size == 50_000
  expect parse("{line};PROTECT a") fails :too_many_edits
}

test "a line that isn't UTF-8 isn't a command, whatever it starts with" {
  expect parse(concat(["PROFILE p; PROFILE ", [u8(0xff)]])) fails :not_a_command
}
