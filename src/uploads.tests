import server/scenarios
import ./scenes { Cast, is_refused, open_cast, open_lab, two_rows, with_server }

with scenarios

test "an upload gets the first refusal that applies" {
  with_server(() => {
    Cast { lab, vera, cleo, recordings, .. } = open_cast()
    dataset = lab.derive_separable(recordings, two_rows)
    given = lab.share(dataset, "cleo")
    path = "/studies/{lab.study}/datasets/{dataset}/table"
    expect cleo.call_with_bytes("PUT", path, [0xff]).status() == 404
    reply = lab.researcher.call_with_bytes("PUT", path, [0xff])
    expect is_refused(reply, 422, "bad_table")
    expect reply.text_at("message") == "The table has to be UTF-8."

    expect is_refused(lab.upload(dataset, "participant,Berg\n4,1\n"), 422, "names_someone")
    strangers = "participant,x\n4,1\n"
    expect is_refused(lab.upload(dataset, strangers), 409, "table_exists")
    expect lab.upload(given, strangers).status() == 404
    _ = vera.withdraw()
    expect is_refused(lab.upload(dataset, strangers), 409, "not_permitted")
  })
}

test "a table is refused if it has a stranger's row or a name, or is the second" {
  with_server(() => {
    lab = open_lab()
    dataset = lab.derive([lab.record(lab.recruit("vera"))])
    _ = lab.recruit("walt")
    with_walt = "participant,x,y\n1,0.25,0.5\n2,0.75,NA\n,0.5,0.5\n"
    expect is_refused(lab.upload(dataset, with_walt), 422, "not_a_contributor")
    for column in ["vera_x", "VeraLindqvist"] {
      expect is_refused(lab.upload(dataset, "participant,{column}\n1,2\n"), 422, "names_someone")
    }

    expect is_refused(lab.upload(dataset, "participant,who\n1,Vera\n"), 422, "bad_table")
    expect lab.upload(dataset, "participant,x\n1,2\n").status() == 204
    expect is_refused(lab.upload(dataset, "participant,x\n1,3\n"), 409, "table_exists")
  })
}

test "a table has up to 1,000 columns, whose names have up to 100 characters" {
  with_server(() => {
    Cast { lab, recordings, .. } = open_cast()
    dataset = lab.derive([lab.derive_separable(recordings, two_rows)])
    for columns in [",x".repeat(1_000), ",{"é".repeat(101)}"] {
      expect is_refused(lab.upload(dataset, "participant{columns}\n"), 422, "bad_table")
    }

    longest = ",{"é".repeat(100)}"
    expect lab.upload(dataset, "participant{longest.repeat(999)}\n").status() == 204
  })
}

test "a table is refused if a second column would show collaborators the participants' numbers" {
  with_server(() => {
    lab = open_lab()
    dataset = lab.derive([lab.record(lab.recruit("vera")), lab.record(lab.recruit("walt"))])
    reply = lab.upload(dataset, "participant,x,participant\n1,0.25,1\n2,0.75,2\n")
    expect is_refused(reply, 422, "bad_table")
  })
}

test "a table is refused if a column of any name holds the participants' numbers" {
  with_server(() => {
    Cast { lab, recordings, .. } = open_cast()
    dataset = lab.derive(recordings)
    refused: List<(Text, Int)> = [
      ("participant,x,subject\n1,0.1,1\n2,0.2,2.0\n3,0.3,3\n3,0.4,NA\n,0.25,9\n", 3),
      ("participant,participant_2\n1,1\n2,2\n3,3\n3,NA\n", 2),
      ("participant,participant_2\n1,1\n", 2),
    ]

    for (csv, column) in refused {
      reply = lab.upload(dataset, csv)
      expect is_refused(reply, 422, "bad_table")
      expect reply.text_at("message")
        == "Column {column} repeats the participants' numbers. Remove it."
    }

    expect lab.upload(dataset, "participant,trial\n1,1\n2,2\n3,3\n3,4\n").status() == 204
    only_two = "participant,group\n1,1\n2,2\n2,2\n3,NA\n"
    expect lab.upload(lab.derive(recordings), only_two).status() == 204
  })
}
