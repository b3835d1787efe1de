# Reviews

## 2027-01-09, at 08e969d

### Bugs

**1. A job that can be printed stalls, and `CONFLICTS` reports a miss that's false.** Start a fresh server with the default options, or with `--wear 0`, and send:

    JOB j 1000 1
    PAGE photo 1 4 2.16 0.30 39
    PAGE text 1 5 1.21 0.05 10
    PRESET
    RUN j 5000
    CONFLICTS j

- **What it did.** `OK stalled printed=181 job=j ordered=1000 good=0 wasted=181`, and then `miss photo strip=4 density=1.80 light cause=blade against=text` (1.81 with `--wear 0`). Another `RUN` stalls too.
- **The right answer.** The order is filled, and there's no miss. To see that it can be, go on with `SET 1 908`, `SET 5 108`, `SET 6 0`, `SET 7 0`, `SET 8 0` and `RUN j 5000`. That fills it with no correction. With `--wear 0` the photo is at 1.91 and the text at 1.21, each 0.05 inside its limits.
- **Why.** README.md says that `stalled` means "no move of the keys would help", and that presets and corrections reach the target with 0.02 to spare. The false miss that the owner accepted is for strips that accept only one density, or for under 0.02 to spare on a worn press. This is neither, and no key is locked.
- **A smaller case.** With `--keys 4 --wear 0`, `PAGE text 1 1 1.14 0.02 10` and `PAGE photo 1 2 2.10 0.10 4` stall with the photo at 1.95. After `SET 1 19` and `SET 4 619` the order is filled, at 1.14 and 2.02.
- **How often.** It's rare. Of 1.8 million unworn jobs made from a known setting, each with 0.02 or more to spare, 70 stalled. Each had a tolerance of 0.10 or more, and most had a much stricter one too. None of 134,000 stalled with ± 0.05 throughout.

**2. A page that prints well is reported as a miss, because of other pages 19 strips away.** This may be another face of bug 1. With `--wear 0`, send:

    JOB j 1000 1
    PAGE a 1 1 1.73 0.05 10
    PAGE b 1 2 2.23 0.05 9
    PAGE c 1 4 2.34 0.20 10
    PAGE d 1 5 1.49 0.05 10
    PAGE e 1 8 1.08 0.20 100
    PAGE solid 1 23 2.00 0.05 100
    PAGE text 1 24 1.00 0.05 10
    PRESET
    CONFLICTS j

- **What it did.** Besides the miss of `solid`, it lists `miss c strip=4 density=2.01 light cause=blade against=d`, which is 0.13 outside c's limit. It says the same after a `RUN`.
- **The right answer.** Only `solid` is listed. Without the lines for `solid` and `text`, the same job has no miss, and is filled with no correction. Neither their ink nor the blade reaches as far as strip 8, so the user is told to change two pages that don't conflict.
- **How often.** 6 of 5,000 such sheets with tolerances of 0.05 and 0.20, and none of 14,000 with tolerances up to 0.10.

### For the owner to decide

README.md or NOTES.md names each of these gaps. I tried them, and they can cost paper. The rare false miss with one density, not learning the wear, and `ERR no_such_job` have been decided already.

- **Should a `RUN` stop when its client disconnects?** One printed all 10,000,000 sheets after its client had gone.
- **Should `gave_up` always come with a reason?** With `--wear 25`, 3 of 3,000 magazine forms on 24 keys wasted 2,000 sheets, and `CONFLICTS` then listed nothing. One of them was ± 0.05 throughout. So did 5 of 12 jobs with no tolerance, on 64 keys with `--delay 100`.
- **Should a repair during a job spoil good color?** With `--keys 4 --wear 25`, a flat job that had been corrected wasted 177 more sheets after `SERVICE 1`. The reply is just `OK`.
- **Is it all right that there's no sign-in, and that nothing is saved?** A second connection canceled another's job. A restart loses the job's counts, the locks and every repair.

### What else I tried, and found no fault in

- Odd text and numbers, CR LF, lines at the size limit, a line cut short, a half-closed connection, and HTTP.
- 7,800 jobs made from a known setting, on 2 to 64 keys, with locks, bends from 1 to 1000, and wear up to 25. All were filled but one, which is bug 1.
- 12,000 magazine forms, printable or not. Each that stalled had a conflict listed.
- 40 random sessions in three inks, in which a fully serviced press gave just the replies of an unworn one.
- Eight `RUN`s at once beside `SET` and `SERVICE`, whose counts added up, and a shutdown during a `RUN`.
- A minute of pipelined `CONFLICTS`, and 40 clients asking at once for a report of about 7 MB, on six inks and 1,024 pages. Nothing panicked.

## 2027-01-09, at fb76220

A second look at the same code. I found no bug of a new kind. Bug 1 above is still there, and it shows in one more way.

### Bugs

**3. A job that the press fills when it's fresh stalls after another job, with a false miss.** This is probably bug 1 again, so try its fix on this too. Start a fresh server with the default options, and send:

    JOB f 1000 1
    PAGE flat 1 1 1.20 0.05 50 50 50 50
    PRESET
    RUN f 5000
    JOB j 1000 1
    PAGE a 1 1 2.33 0.05 11
    PAGE b 1 2 2.50 0.30 10
    PAGE c 1 3 1.73 0.05 10
    PRESET
    RUN j 5000
    CONFLICTS j

- **What it did.** It filled `f`. Then it gave `OK stalled printed=181 job=j ordered=1000 good=0 wasted=181`, and `miss b strip=2 density=2.14 light cause=blade against=a,c`. Another `RUN` stalls too.
- **The right answer.** `j` is filled, with no miss, as it is without the first four lines. Or go on with `SET 1 408`, `SET 2 417`, `SET 3 217`, `SET 4 17`, `SET 5 0`, `SET 6 0` and `RUN j 5000`. That fills it with no correction, and with 0.04 to spare in every strip.
- **Why.** Openings carry over between jobs, but no key is locked and no strip accepts only one density, so the last job can't make these pages conflict. It hits a reprint too: `j`, `f` and `j` again fills the first two, and stalls the third.
- **How often.** 9 of 1.4 million printable jobs with mixed tolerances stalled, run one after another at a wear of 0, 10 or 25. Four of the nine are filled on a fresh press. Each had a tolerance of 0.30 or more beside one of 0.05 or less.

### For the owner to decide

README.md names these gaps, and the last review didn't list them.

- **Should `CONFLICTS` say when wear could change its answer?** It can be wrong either way, so a good page may be sent back, or a bad one run. I raised a solid page from 1.40 to between 2.00 and 2.38, ± 0.05, in 420 trials on the default press. Each forecast had `basis=sample`. In 6 it listed a miss and the order was filled, and in 19 it listed nothing and the run stalled. Before any sheet, with `--keys 16 --wear 25 --seed 4`, `PAGE p 1 11 2.36 0.09 89 99 100` is listed with `cause=limit`, and is then filled.
- **Should a `TARGET` start the count toward `gave_up` again?** On the default press I switched one page between 1.40 and 1.55, ± 0.05, every 200 sheets. The 42nd switch ended in `gave_up`, with no conflict listed, though about three sheets in four were good. No good sample had had time to arrive.

### What else I tried, and found no fault in

- Jobs made from a known setting of a press's own worn keys, one after another, with 0.02 or more to spare. None of these stalled or gave up:
  - 173,000 of ± 0.05, some with locks, each then moved by `TARGET` to another known setting.
  - 255,000 in one, four or six inks, with one tolerance throughout, from 0.02 to 0.20, and delays from 1 to 100.
  - 7,800 with a few pages on a mostly blank sheet, and bends from 5 to 500.
- 60 two-ink jobs, each run whole and in pieces with `CONFLICTS`, `LOCK`, `UNLOCK` and refused requests between. The corrections, counts and colors were the same.
- 2,400 awkward layouts on 64 keys, in search of a slow plan. No request took much over a second.
- 10,000,000 sheets of 1,024 pages in six inks, which took 3.6 minutes, with half a request waiting behind the `RUN`. Also 12,000 pipelined `RUN`s. Another client waited under 20 ms.
- 21,000 jobs on one connection, with no growth in memory. Blank pages, the palest and darkest targets, huge numbers, the largest seed, and README.md's two examples. Nothing panicked.
