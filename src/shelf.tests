import server/scenarios { count_files_containing, hour, power_loss, start, wait }
import ./scenes { is_refused, is_shelved, kept_in, open_shared, samples, Shared, with_server }

with scenarios

test "a separable dataset's table can't have a row that's nobody's, or a stranger's" {
  with_server(() => {
    Shared { lab, dataset, .. } = open_shared()
    (separable, csv) = (lab.derive_separable([dataset]), "participant,x\n1,0.4\n,0.25\n")
    expect is_refused(lab.upload(separable, csv), 422, "bad_table")
    expect is_refused(lab.upload(separable, "participant\n4\n"), 422, "not_a_contributor")
    expect not is_shelved(separable)
    expect lab.upload(lab.derive([dataset]), csv).status() == 204
  })
}

test "rows are kept, but not downloaded, until their owner has withdrawn each use to rebuild" {
  with_server(() => {
    Shared { lab, vera, umar, lena, dataset, .. } = open_shared()
    _ = vera.withdraw([:analyze])
    expect lab.download(dataset, :analyze).body == samples and kept_in(dataset) == [1, 2, 3]

    // Permitting a use again doesn't undo its withdrawal.
    _ = vera.withdraw([:share, :present])
    expect is_refused(lab.download(dataset, each(Use.all)), 409, "not_permitted")
    expect lab.status_of(dataset) == "suspended" and kept_in(dataset) == [2, 3]

    // From here on the dataset is on nobody's receipt.
    expect lab.confirm(dataset).status() == 204 and kept_in(dataset) == [2, 3]
    _ = umar.withdraw()
    _ = lena.withdraw([:share])
    expect kept_in(dataset) == [3] and is_shelved(dataset)
    expect lab.post("/withdrawals", `{"participant":3,"withdraws":["share"]}`).status() == 201
    expect not is_shelved(dataset)
  })
}

test "rows aren't kept for a use whose rebuild was closed before the last use went" {
  with_server(() => {
    Shared { lab, vera, umar, dataset, .. } = open_shared()
    _ = umar.withdraw([:analyze])
    expect lab.waive(dataset).status() == 204 and lab.download(dataset, :analyze).body == samples
    _ = vera.withdraw([:share, :present])
    expect kept_in(dataset) == [2, 3]
  })
}

type Ending = withdrawal | waiver | replacement

test "rows that are no longer kept leave the store's files within an hour, even after a crash" {
  with_server(() => {
    (veras, umars) = ("0.7182818284590452", "0.1415926535897932")
    Shared { lab, vera, umar, recordings, dataset, .. } =
      open_shared("participant,x\n1,{veras}\n2,{umars}\n3,0\n")
    wait(hour)  // A new store is soon rewritten anyway.
    _ = vera.withdraw()
    wait(hour)
    expect count_files_containing(veras) == 0 and count_files_containing(umars) > 0

    match each(Ending.all) {
      :withdrawal => _ = umar.withdraw()
      :waiver => expect lab.waive(dataset).status() == 204
      :replacement => expect lab.replace(dataset, recordings[1..]).status() == 201
    }

    if each(false, true) {
      power_loss()
      start([])
    }

    wait(hour)
    expect count_files_containing(umars) == 0
  })
}
