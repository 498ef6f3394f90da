// Cutting piped and pasted input into lines, whatever their endings and their bytes.
import server/scenarios { read_file, run_command, start_command }
import ../endings { Ending }
import ./helpers/pane { press, screen, start_at_terminal }
import ./helpers/requests { Request }
import ./helpers/saved { one_walleye }
import ./helpers/tool { answers, expect_session, send, with_tool, without_rows }

with scenarios

// Its ½ is in Latin-1, which isn't UTF-8.
const latin1_line: List<u8> = concat(["walleye 17", [0xbd], " kept"])

// Bytes that are a part of a longer ending, or that aren't UTF-8, or both.
table Stray       | bytes: List<u8> {
  half            | [0xbd]
  next_line_start | [0xc2]
  next_line_end   | [0x85]
  separator_start | [0xe2, 0x80]
  separator_end   | [0xa8]
  ellipsis        | [0xe2, 0x80, 0xa6]
  a_with_ring     | [0xc3, 0x85]
}

type PipedLine = request(Request) | spoiled(Request, Stray) | stray(Stray) | raw(List<u8>) | blank

fn PipedLine.bytes(self) -> List<u8> {
  match self {
    :request(request) => copy request.line.bytes
    :spoiled(request, stray) => concat([request.line, stray.bytes])
    :stray(stray) => stray.bytes
    :raw(bytes) => bytes
    :blank => []
  }
}

test "lines are answered one by one, however they end" {
  ending = each(Ending.all)
  input = ["sauger 12 kept", "fix 1", "next day", "quit", "next day"].join(ending.written)
  with_tool(() => {
    expect without_rows(answers(input))
      == ["Logged #1: sauger 12 kept", "#1 is: sauger 12 kept", "Logged #2: next day", "Day 2"]
  })
}

test "a byte that isn't UTF-8 spoils only its own line, when lines end in CR" {
  input = concat(["walleye 15 kept\r", latin1_line, "\rwalleye 16 kept\r"])
  with_tool(() => {
    result = run_command("rules trip", input: input)
    expect result.exit_code == 1
    expect without_rows(result.stdout.lines().map(line => copy line)) == [
      "Logged #1: walleye 15 kept",
      "Refused: that line isn't UTF-8 text.",
      "Logged #2: walleye 16 kept",
    ]
    expect answers("cooler") == ["In the cooler", "  walleye: 15, 16"]
  })
}

test "a line that ends in CR is answered and saved while its pipe is still open" {
  with_tool(() => {
    app = start_command("rules trip")
    expect send(app, "walleye 17.5 kept\r").starts_with("Logged #1: walleye 17.5 kept\n")
    expect read_file("trip") == one_walleye
  })
}

test "a byte-order mark may come before the first line, even a blank one" {
  start = each("\u{feff}", "\u{feff}\n", "\u{feff}\r")
  with_tool(() => { expect answers("{start}cooler") == ["The cooler is empty."] })
}

test "one input may mix its line endings" {
  input = "walleye 15 kept\rwalleye 22 kept\r\nwalleye 16 kept\rinsert 1 next day\u{2028}"
    + "delete 2\u{85}fix 2 walleye 17 kept\u{c}ledger\r"
  output = """
    Logged #1: walleye 15 kept
      walleye  today 1 of 4, 3 left  possession 1 of 8, 7 left  may keep 3
    Refused: the slot protects walleye from 19.5 to 28.
      walleye  today 1 of 4, 3 left  possession 1 of 8, 7 left  may keep 3
    Logged #2: walleye 16 kept
      walleye  today 2 of 4, 2 left  possession 2 of 8, 6 left  may keep 2
    Inserted #1: next day (later entries move down)
    Day 2
      walleye  today 2 of 4, 2 left  possession 2 of 8, 6 left  may keep 2
    Deleted #2: walleye 15 kept (later entries move up)
    Day 2
      walleye  today 1 of 4, 3 left  possession 1 of 8, 7 left  may keep 3
    Fixed #2: walleye 17 kept (it was walleye 16 kept)
    Day 2
      walleye  today 1 of 4, 3 left  possession 1 of 8, 7 left  may keep 3
    Day 1
      #1  next day

    Day 2
      #2  walleye 17 kept

    What remains
      walleye  today 1 of 4, 3 left  possession 1 of 8, 7 left  may keep 3
    """
  later = """
    > walleye 18 kept
    Logged #3: walleye 18 kept
      walleye  today 2 of 4, 2 left  possession 2 of 8, 6 left  may keep 2
    > cooler
    In the cooler
      walleye: 17, 18
    """
  with_tool("species walleye: daily 4, possession 8, slot 19.5-28\n", () => {
    expect answers(input).join("\n") == output
    expect_session(later)
  })
}

test "piped lines get the same answers and save the same trip, however they end" (
  lines: List<(PipedLine, Ending)>,
  last: PipedLine,
) {
  with_lf = lines.flat_map(((line, _)) => concat([line.bytes(), "\n"]))
  as_drawn = lines.flat_map(((line, ending)) => concat([line.bytes(), ending.written]))
  with_tool(() => {
    expect run_command("rules trip", input: as_drawn + last.bytes())
      == run_command("rules other", input: concat([with_lf, last.bytes(), "\n"]))
    expect read_file("trip") == read_file("other")
  })
}

test "each line on an open pipe is answered once its ending arrives, even in pieces" (
  lines: List<(PipedLine, Ending, u8)>,
) {
  with_tool(() => {
    app = start_command("rules trip")
    with_lf = start_command("rules other")
    for (line, ending, cut) in lines {
      bytes = concat([line.bytes(), ending.written])
      at = max(bytes.size - Int(cut) % 5, 0)
      expect send(app, bytes[..at]) + send(app, bytes[at..])
        == send(with_lf, concat([line.bytes(), "\n"]))
      expect read_file("trip") == read_file("other")
    }
  })
}

test "a byte that isn't UTF-8 spoils only its own line of a paste" {
  ending = each(Ending.all).written
  lines = concat(["walleye 15 kept", ending, latin1_line, ending, "walleye 16 kept"])
  with_tool(() => {
    app = start_at_terminal()
    app.type_bytes(concat(["\u{1b}[200~", lines, "\u{1b}[201~"]))
    press(app, "\r", "Logged #2: walleye 16 kept")
    expect screen(app).count("Refused") == 1
    expect answers("cooler") == ["In the cooler", "  walleye: 15, 16"]
  })
}
