test "a table is read as spreadsheets and R write it" {
  sheet = parse("\u{feff}\"participant\",\"x, px\",t\r\n\"02\",-1.5e3,NA\r\n\r\n,7,\r\n1,0,NaN")
  expect header(sheet.columns) == "participant,\"x, px\",t\n"
  expect sheet.rows == "2,-1.5e3,NA\n,7,\n1,0,NaN\n" and sheet.participants == [2, 1]
  expect recode(sheet.rows, Map.of_pairs([("1", "a"), ("2", "b")])) == "b,-1.5e3,NA\n,7,\na,0,NaN\n"
}

test "a table is refused if it could carry a name or a formula" {
  text = each(
    "",
    "name,x\n1,2",
    "participant,=SUM(A1)\n1,2",
    "participant,x\nVera,2",
    "participant,x\n0,2",
    "participant,x\n1001,2",
    "participant,x\n1,Vera",
    "participant,x\n1,Nan",
    "participant,x\n1,Ee",
    "participant,x\n1,-1+2",
    "participant,x\n1",
    "participant,x\n1,2,3",
    "participant,x\n1,\"2",
  )
  expect parse(text) fails error.Error { status: 422, .. }
}

test "a refusal says which line is wrong" {
  expect parse("participant,x\n1,2\n1,two\n") fails error.Error {
    reason: "On line 3, a cell has to be a number, NA, NaN or empty.",
    ..,
  }
}

test "batches hold whole rows, and add up to the table" {
  sheet = parse("participant,x\n" + "1,2.5\n".repeat(each(0, 5_461, 5_462, 20_000)))
  var joined = ""
  loop {
    batch = next_batch(sheet.rows, joined.size)
    if batch.is_empty() { break }
    expect batch.ends_with("\n")
    joined.add(batch)
  }

  expect joined == sheet.rows
}

test "any rows that are accepted can be recoded" (rows: Text) {
  sheet = parse("participant,x\n{rows}") catch _ { return }
  codes = Map.of(sheet.participants, participant => ("{participant}", "c{participant}"))
  expect recode(sheet.rows, codes).count("\n") == sheet.rows.count("\n")
}

type People = List<Participant> where 1 <= it.size <= 20
type Position = Int where 0 <= it <= 2

test "a later participant column is refused exactly if it repeats every row's number" (
  people: People,
  before: Position,
  differing: Participant?,
) {
  name = each("participant", "Participant", "participant.1", "PARTICIPANT_ID", "right_participant")
  fraction = each("", ".0")
  var text = "participant{",x".repeat(before)},{name}\n{",0".repeat(before)},NA\n"
  for person in people {
    text.add("{person}{",0".repeat(before)},{person}{fraction}\n")
  }

  if differing is some(person) {
    text.add("{person}{",0".repeat(before)},{person + 1}\n")
    expect parse(text).columns.last() == name
  } else {
    expect parse(text) fails error.Error { status: 422, .. }
  }
}

test "a table of nobody's rows repeats nobody's number" {
  expect parse("participant,participants\n,12\n").rows == ",12\n"
}
