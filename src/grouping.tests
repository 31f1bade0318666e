type Order = List<Participant> where it.size <= 8
type PartSize = Int where 1 <= it <= 60

// A u8 picks a row's owner, and a u16 is its value, if it has one.
test "however it's cut into parts, a table is its rows, sorted by their owners' places" (
  listed: Order,
  drawn: List<(u8, u16?)>,
  part_size: PartSize,
) {
  order = Set.of(listed).keys()
  placed = drawn.map(((pick, value)) => {
    place = Int(pick) % (order.size + 1)
    first = if place == order.size { "" } else { "{order[place]}" }
    (place, if value is some(number) { "{first},{number}\n" } else { "{first}\n" })
  })

  rows = placed.map(row => copy row.1).join("")
  grouping = Grouping(rows, order)
  var joined = ""
  for from in 0..rows.size by part_size {
    part = grouping.part(rows, from, part_size)
    expect part.is_empty() or part.ends_with("\n")
    expect part.size < part_size + "1000,65535\n".size
    joined.add(part)
  }

  expect joined == placed.sorted_by(row => row.0).map(row => copy row.1).join("")
}
