# Reviews

## 2027-01-07, at 57224cc

### Bug: in a large study on a small server, nobody can withdraw
**Input.** Start with `STET_MEMORY=256M`. Enroll 1,000 volunteers, who each permit every use and have
a recording. Make a dataset D from all the recordings, upload `participant,x / 1,0.5` to it, and give
Cleo a copy for `analyze`. Register 8,998 more datasets from D. Every title is `t`. All of that is
accepted, and is within NOTES.md's limits. Volunteer 1 then sends `PUT /consents/:study`
`{"uses":[]}`, which is the server's first withdrawal.

**Right answer.** 200 with a receipt, and Cleo's download stops (rules 1 and 2). NOTES.md says that
memory is kept for withdrawals. README.md excused a refusal only for a full disk, a flood of
withdrawals or a `STET_MEMORY` under 128M, and none of those applies.

**What it did.** 507 `over_memory`, "ask for less at a time". A retry got 507 too, and so did
withdrawing only `share`, the researcher's `POST /withdrawals`, and a try after a restart. The
volunteer still permitted all three uses, and Cleo still downloaded their row. The server didn't
count as full, since `POST /studies` got 201 before and after.

| `STET_MEMORY` | Datasets from D | The withdrawal |
|-|-|-|
| 128M | 3,000 | 200 |
| 128M | 4,000 | 507, and 503 after a restart |
| 256M | 7,000 | 200 |
| 256M | 8,000 | 503, and 200 after a restart |
| 330M | 8,998, and 2,000 publications, all with the longest titles | 503, also after a restart |
| 512M, 1G or not set | 8,998 | 200 |

### For the owner to decide
I saw each of these. None breaks a rule as it's written, but each could hurt someone.
1. **A short name gets through before Chinese, Japanese or Korean text.** With Vera Berg and Lena Kim
   enrolled, Cleo was shown the title `Veraの視線` and the column `Berg数据`, and `Kim님` was accepted.
   `数据Berg` is refused. The screen takes each for one longer word, though a reader wouldn't. The
   misses that README.md names, `Veras`, `Mueller` and `小明`, are accepted too.
2. **One stray value lets a column of participants' numbers through.** Cleo got all of column `s` in
   `participant,s / 1,1 / 2,2 / 3,3 / 3,-99`, and -99 often stands for a missing value. Such a column
   also gets through if the table has only two participants.
3. **A mistaken recall can't be undone once a withdrawal affects the copy** (NOTES.md's open
   question). The refusal protects the volunteer. But a run then skips that collaborator, and a copy
   given by hand has no `delete_first`: Cleo downloaded hers with the old one still not deleted.
4. **Volunteers can fill the server, even with `STUDY_KEY` set.** At 128M, with 5,000 datasets, two of
   them withdrew `present` and permitted it again, 152 times in all. The researcher then got 507 for a
   new recording. Another volunteer could still withdraw.
5. **A publication can be dated before its item existed.** After a withdrawal, Cleo registered one
   dated 2001 from her suspended copy. Dates as early as the year 1 were shown on a receipt.

### Tried, with nothing else found
- 600 random histories of 70 steps against the built server, with kills and restarts, compared with a
  model of my own: consents, datasets, copies, recalls, undos, confirmations, runs and waivers, and
  the items, orders, rebuilds, receipts and collaborators' tables that follow.
- 150 races of two undos and a confirmation, half of them with a withdrawal too. Undos by strangers,
  and of recalls that a build from before runs had saved. A withdrawal repeated with its
  `idempotency-key`.
- Odd CSV (a BOM, CR, quotes, blank lines, `+1`, `1e999`, 3 MB cells), dates, cursors and JSON.
- The largest study at the default memory, with 200 withdrawals, and again with a separable table for
  each dataset. Withdrawals on full servers. 24 large downloads at once, 8 large uploads at once, a
  recall during a download, and a stranger's stalled uploads.
- Withdrawn rows left the store's files within a minute, and another volunteer's kept row stayed.

I didn't try a full disk, or a clock that's set back.
