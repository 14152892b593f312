import ./model { SmallLimit, Step }
import ./script

fn answers_to(lines: [Str]) -> Text {
  var engine = Engine(2), output = ""
  for line in lines {
    request = script.parse(line) else continue
    output.add(answer(edit engine, request).text())
  }

  output
}

test "commits are numbered, and a read says what it evaluated" {
  expect answers_to(["install ann north 10", "update ann 15", "read usage ann", "read usage ann"])
    == "committed 1\ncommitted 2\nusage ann 5 (evaluated 1)\nusage ann 5 (evaluated 0)\n"
}

test "a refusal says why" {
  (line, reason) = each(
    ("install ann south 0", "ann is already installed"),
    ("update ann 9", "ann already reads 10"),
    ("move ann north", "ann is already in north"),
    ("read usage bo", "there's no meter bo"),
    ("read total south", "there's no neighborhood south"),
  )
  expect answers_to(["install ann north 10", line]) == "committed 1\nrefused: {reason}\n"
}

test "periods are listed in the order of their closing, whichever are forgotten" {
  output = answers_to([
    "install ann north 0",
    "close north jan",
    "close north mar",
    "close north feb",
    "forget north jan",
    "close north jan",
    "read periods north",
  ])
  expect output.ends_with("periods north mar feb jan\n")
}

test "bills are in the order of their names' UTF-8 bytes" {
  names = ["Zed", "ann", "anna", "m10", "m9", "é", "\u{ff5e}", "\u{1f600}"]
  var engine = Engine(2)
  for name in reverse names { engine.commit(:install(name, "north", 0)) }
  engine.commit(:close("north", "jan"))
  bills = names.map(name => "bill {name} jan 0 (evaluated 0)\n").join("")
  expect answer(edit engine, :bills("north", "jan")).text()
    == "{bills}total north jan 0 (evaluated 0)\n"
}

test "a meter that moved gets the sum of its bills that are still kept" {
  output = answers_to([
    "install ann north 0",
    "update ann 30",
    "close north jan",
    "move ann south",
    "update ann 39",
    "close south jan",
    "move ann west",
    "read usage ann jan",
    "forget north jan",
    "read usage ann jan",
    "forget south jan",
    "read usage ann jan",
  ])
  expect output.ends_with("""
    usage ann jan 39 (evaluated 2)
    committed 8
    usage ann jan 9 (evaluated 0)
    committed 9
    refused: ann has no period jan

    """)
}

test "the report accounts for every placeholder" {
  output = answers_to([
    "install ann north 0",
    "update ann 1",
    "update ann 2",
    "update ann 3",
    "read usage ann",
    "reset north",
    "update ann 4",
    "report",
  ])
  expect output.ends_with("""
    transactions: 6
    placeholders: 8
      done for reads: 1
      done for the depth limit: 4
      postponed: 2
      made unnecessary: 1
    longest chain: 1
    depth limit: 2

    """)
}

test "every answer matches the model's" (limit: SmallLimit, steps: List<Step>) {
  var engine = Engine(limit)
  for exchange in model.exchanges(limit, steps) {
    request = script.parse(exchange.line) else panic("the model writes no blank lines")
    expect answer(edit engine, request).text() == exchange.answer
  }
}

test "going through a snapshot changes no answer" (limit: SmallLimit, steps: List<Step>) {
  var engine = Engine(limit)
  for exchange in model.exchanges(limit, steps) {
    engine = Engine.restore(engine.snapshot()) else panic("a snapshot can be restored")
    request = script.parse(exchange.line) else panic("the model writes no blank lines")
    expect answer(edit engine, request).text() == exchange.answer
  }
}
