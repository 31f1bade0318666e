const everyone: List<Participant> = [1, 2, 10, 999, 1_000]

// A u8 picks a row's owner, and another says how often it's repeated.
test "any of a table's portions make just those people's rows, in their uploaded order" (
  drawn: List<(u8, u8)>,
  stays: [Bool; 5],
  has_values: Bool,
) {
  var rows = List<(Participant, Text)>()
  for (pick, repeats) in drawn {
    owner = everyone[pick % 5]
    for _ in 0..=repeats % 12 {
      rows.push((owner, if has_values { "{owner},{rows.size}.5,\n" } else { "{owner}\n" }))
    }
  }

  header = if has_values { "participant,x,y\n" } else { "participant\n" }
  sheet = sheets.parse(header + rows.map(row => copy row.1).join(""))
  remaining = [0, 1, 2, 3, 4].filter(at => stays[at]).map(at => everyone[at])
  chosen = split(sheet, everyone).filter(portion => remaining.has(portion.participant))
  joined = join(sheet.columns, chosen)

  expected = rows.filter(row => remaining.has(row.0))
  expect joined.rows == expected.map(row => copy row.1).join("") and joined.columns == sheet.columns
  expect Set.of(joined.participants) == Set.of(expected.map(row => row.0))
  expect chosen.size == remaining.size and chosen.sum(portion => portion.size) == joined.rows.size
}

test "a table with a row that's nobody's can't be split" {
  sheet = sheets.parse(each("participant,x\n1,0.4\n,0.25\n", "participant\n\"\"\n1\n"))
  expect split(sheet, [1]) fails error.Error { status: 422, .. }
}
