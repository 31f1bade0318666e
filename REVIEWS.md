# Reviews

## 2027-01-07, at 57224cc

### Bug: in a large study on a small server, nobody can withdraw
**Input.** Start with `STET_MEMORY=256M`. Enroll 1,000 volunteers, who each permit every use and have
a recording. Make a dataset D from all the recordings, upload `participant,x / 1,0.5` to it, and give
Cleo a copy for `analyze`. Register 8,998 more datasets from D. Every title is `t`. All of that is
accepted, and is within NOTES.md's limits. Volunteer 1 then sends `PUT /consents/:study`
`{"uses":[]}`, which is the server's first withdrawal.

**Right answer.** 200 with a receipt, and Cleo's download stops (rules 1 and 2). NOTES.md says that
memory is kept for withdrawals. README.md excused a refusal only for a full disk, a flood of
withdrawals or a `STET_MEMORY` under 128M, and none of those applies.

**What it did.** 507 `over_memory`, "ask for less at a time". A retry got 507 too, and so did
withdrawing only `share`, the researcher's `POST /withdrawals`, and a try after a restart. The
volunteer still permitted all three uses, and Cleo still downloaded their row. The server didn't
count as full, since `POST /studies` got 201 before and after.

| `STET_MEMORY` | Datasets from D | The withdrawal |
|-|-|-|
| 128M | 3,000 | 200 |
| 128M | 4,000 | 507, and 503 after a restart |
| 256M | 7,000 | 200 |
| 256M | 8,000 | 503, and 200 after a restart |
| 330M | 8,998, and 2,000 publications, all with the longest titles | 503, also after a restart |
| 512M, 1G or not set | 8,998 | 200 |

### For the owner to decide
I saw each of these. None breaks a rule as it's written, but each could hurt someone.
1. **A short name gets through before Chinese, Japanese or Korean text.** With Vera Berg and Lena Kim
   enrolled, Cleo was shown the title `Veraの視線` and the column `Berg数据`, and `Kim님` was accepted.
   `数据Berg` is refused. The screen takes each for one longer word, though a reader wouldn't. The
   misses that README.md names, `Veras`, `Mueller` and `小明`, are accepted too.
2. **One stray value lets a column of participants' numbers through.** Cleo got all of column `s` in
   `participant,s / 1,1 / 2,2 / 3,3 / 3,-99`, and -99 often stands for a missing value. Such a column
   also gets through if the table has only two participants.
3. **A mistaken recall can't be undone once a withdrawal affects the copy** (NOTES.md's open
   question). The refusal protects the volunteer. But a run then skips that collaborator, and a copy
   given by hand has no `delete_first`: Cleo downloaded hers with the old one still not deleted.
4. **Volunteers can fill the server, even with `STUDY_KEY` set.** At 128M, with 5,000 datasets, two of
   them withdrew `present` and permitted it again, 152 times in all. The researcher then got 507 for a
   new recording. Another volunteer could still withdraw.
5. **A publication can be dated before its item existed.** After a withdrawal, Cleo registered one
   dated 2001 from her suspended copy. Dates as early as the year 1 were shown on a receipt.

### Tried, with nothing else found
- 600 random histories of 70 steps against the built server, with kills and restarts, compared with a
  model of my own: consents, datasets, copies, recalls, undos, confirmations, runs and waivers, and
  the items, orders, rebuilds, receipts and collaborators' tables that follow.
- 150 races of two undos and a confirmation, half of them with a withdrawal too. Undos by strangers,
  and of recalls that a build from before runs had saved. A withdrawal repeated with its
  `idempotency-key`.
- Odd CSV (a BOM, CR, quotes, blank lines, `+1`, `1e999`, 3 MB cells), dates, cursors and JSON.
- The largest study at the default memory, with 200 withdrawals, and again with a separable table for
  each dataset. Withdrawals on full servers. 24 large downloads at once, 8 large uploads at once, a
  recall during a download, and a stranger's stalled uploads.
- Withdrawn rows left the store's files within a minute, and another volunteer's kept row stayed.

I didn't try a full disk, or a clock that's set back.

## 2027-01-07, a second review, at aa755dd

### Bug 1: runs that are sent together use up the memory that's kept for withdrawals
**Input.** Start with `STET_MEMORY=512M`. Enroll 100 volunteers, who each permit every use and have a
recording. Make a dataset D from all the recordings, upload `participant,x / 2,0.5` to it, give Cleo a
copy for `analyze`, and register 4,000 more datasets from D. Make 49 separable datasets from all the
recordings. Give each a 2 MB table, `participant,x,y` and then 1,000 rows of `N,0.123456,0.65432` for
each volunteer N. Volunteer 1 withdraws `present`. The researcher sends all 49 runs at once, with
`{}`. When they've all replied, volunteer 2 logs in, and uses their older token to withdraw everything.

**Right answer.** Runs get 507 once half of the memory is in use, since NOTES.md keeps the rest for
withdrawals. The login and the withdrawal get 200, and Cleo's download stops (rules 1, 2 and 11).

**What it did.** 43 runs got 201, which took the server to 384 of its 512 MB. The withdrawal got 507
`memory`, and the researcher's `POST /withdrawals` got 507 too. Cleo still downloaded volunteer 2's
row. `POST /login` got 507 for both the volunteer and the researcher. A restart changed none of that.
It happened in four tries of four. Unlike the first review's bug, it depends on the runs overlapping,
and the lockout needs no large study.

| Datasets from D | Runs | Accepted | Login | Withdrawal, with an older token |
|-|-|-|-|-|
| 4,000 | 49, one at a time | 7 | 200 | 200 |
| 4,000 | 49, eight at a time | 14 | 200 | 200 |
| 4,000 | 49 at once | 43 | 507 | 507 |
| 1,000 | 50 at once | 43 | 507 | 200 |
| 0 | 50 at once | 44 | 507 | not tried |

### Bug 2: an Arabic, Hebrew or Hindi initial counts as a name, inside any word
**Input.** Give Cleo a copy called `ملف` (file), whose table has the column `زمن` (time). Then enroll
someone as `أحمد م. علي` (Ahmad M. Ali). Cleo reads her copy, and the researcher uses that title and
that column again.

**Right answer.** Both are shown and accepted. NOTES.md screens "a word, other than an initial", and
they are shown for `أحمد علي`, as `time` and `m` are for `Ahmad M. Ali`.

**What it did.** Cleo saw `(withheld)` and a `withheld_` column. The new copy and the new table got 422
`names_someone`, just for having the letter م. The same goes for `זמן` (time) with `שרה מ. כהן`, and
for `अंक` (score) with `के. शर्मा`. Some words are caught that have no word of the name at all, even
an initial: `क्रम` (order) with `राम शर्मा`, and `파일` (file) with `이 수진`.

### For the owner to decide
I saw each of these. The first review's five are still open.
1. **A stranger can fill the server by signing up, even with `STUDY_KEY` set.** At 128M, about 8,000
   accounts with 20 sessions each got the researcher 507 for a new recording, also after a restart.
   That took seven minutes from 14 addresses. Accounts can't be deleted. Volunteers could still log in.
2. **Recalling a copy that's been replaced gets 204, and leaves the replacement** (a gap that NOTES.md
   names). Cleo confirmed deleting the old one, and then downloaded the new one.
3. **A paper that appears after its copy was suspended can never be on a receipt.** One volunteer
   withdrew only `present`, which suspended Cleo's copy. Her paper for `analyze`, which everyone still
   permitted, got 409 `not_permitted`. The next volunteer to withdraw was shown nothing published.
4. **A wrong id in `replaces` closes that rebuild for good.** A dataset with no table, made from a new
   recording of one volunteer, was accepted in place of a separable one. A run on that then got 404.
5. **An ordinary word in a name blocks ordinary columns.** `Min Park` blocks `pupil_min`,
   `Ms Vera Berg` blocks `time_ms`, and `이 수진` blocks `데이터` (data). Copies that were already given
   lose those columns' names, and no route corrects an enrolled name.
6. **A column of other people's numbers gets through.** Cleo got the `partner` column of
   `participant,partner,x / 1,2,.5 / 2,1,.6 / 3,4,.7 / 4,3,.8` as it was. Any collaborator would get the
   same numbers, so two could match their codes.
7. **A data file that's cut short after a kill can undo a withdrawal.** With its last 100 bytes of data
   gone, the server logged one line, started, and gave Cleo the withdrawn row again. After a clean
   stop, the same cut keeps it from starting. README.md doesn't say how to copy or back up the data.

### Tried, with nothing else found
- A simulated full disk. As README.md warns, it can refuse a withdrawal, which worked once there was
  room, and outlasted a power failure. A clock set back two days at each of two restarts, between
  withdrawals and runs.
- An empty or missing data file, data reached through a link, and a second server on the same data.
  Data that the first version (3afde1b) saved, followed through to complete withdrawals.
- A kill just after a withdrawal. The withdrawn rows still left the files within two minutes.
- Uploads cut short. Downloads broken off by a recall, SIGTERM and a kill, over HTTP/1.1 and 1.0, all of
  which curl reported as failed. `HEAD` and `Range`. Twenty more odd tables.
- About 40 titles against names in seven scripts, with odd apostrophes and full-width letters.
- 1,000 volunteers and 8,900 datasets, after 500 withdrawals with every order confirmed: lists, a run,
  a waiver and a replacement. The slowest was a page of 200 withdrawals, at 2 s. A restart took 18 s.
- Chains of runs until the server was full, and then a restart. Single 8 to 16 MB runs on small
  servers. At 128M a 16 MB separable table is refused (507), and at 192M it's accepted and rebuilt.
