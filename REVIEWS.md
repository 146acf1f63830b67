# Reviews

## 2027-01-08, of 1ddeeea
One bug was found.

### Bug: a leftover log is written over a newer copy of the pages, and loses its edits
An edit is interrupted and leaves its log. The folder is copied, work goes on in the copy, and the
copy's files are then copied back:

    placements camp init
    (for i in $(seq 40); do echo "add-bed b$i"; echo "add-guest g$i b$i"; done
     echo "add-bed spare g40") | placements camp batch >/dev/full    # exits 3, and leaves camp/log
    cp -r camp copy
    placements copy confirm g40 b40                                  # exits 0
    cp copy/* camp/
    placements camp guests
    placements camp check
    placements camp add-guest X b40

**Right answer:** the last three commands exit 4 with "the log belongs to another copy of the pages",
and leave the pages alone. They do so if `confirm g1 b1` is used instead. README.md advises restoring
to an empty folder, but also says "A log beside pages that it wasn't made from is reported as
damage". NOTES.md's rule 7 says that it's never written over them, and rules 2 and 5 that a
confirmation isn't lost.

**What it did:** all three exit 0. `guests` shows g40 as `placed`, and `check` says that the camp is
sound, with 0 confirmed. `add-guest` overwrites the confirmation, and prints
`g40 moves from b40 to spare.` and `X gets b40.` In `copy`, the same command leaves X waiting.

A trade that's made in the copy is undone in the same way (`move g39 b40`, with both pairings allowed
in the batch). It also happens when the interrupted batch adds 30 guests to a camp of 100, and the
last of them is confirmed in the copy.

### For the owner to decide
Each was tried. The documents name the first six as gaps.
- **A batch without `begin` that's cut short can edit the wrong guest.** `remove-guest Anna`, cut one
  letter short, removes Ann and exits 0. Should `begin` and `end` be required?
- **A page that's out of date can lose a confirmation unnoticed.** With one page put back as it was
  before a `confirm`, `check` says that the camp is sound.
- **A stalled reader of an edit's moves holds up every command.** While 2.5 MB of moves went unread,
  `waiting` hung. At 1 MB it didn't.
- **One very large full host is slow.** A batch of 100,000 guests, at a host with 100,000 beds and a
  limit of 50,000, took 2 minutes. With 20,000 it took 3 s.
- **`move` refuses a free bed at a full host,** which the ticket doesn't list. See NOTES.md.
- **In a batch, a trade's named guest may be printed second.** With A in a and B in b, `move B c` and
  then `move A c` print B first.
- **A batch that replaces a bed with one of the same name reports no move.** Ada is in Sven's `sofa`,
  and is welcome at Karin's. `remove-host Sven`, `add-bed sofa` and `host-beds Karin sofa` put her in
  Karin's, and print only `Nobody is waiting.` So nobody learns that she has a new host.
- **Some names that a person would call the same are two.** Case counts for the Turkish i, so `Işık`
  and `IŞIK` can both be added. So can `O'Neil` and `O’Neil`, or `Anna` with a soft hyphen and without.

### What else was tried, with no bug found
- 60,000 random edits and batches, of every kind and with up to 40 guests, against a separate model
  written for this review. It compared the exit codes, who moved where, the groups and the listings
  of guests and hosts, but not the order of the moves.
- Three callers at once, with 178 kills among chains of up to 3,000 moves, and a `check` after each.
- Closed standard streams, a full output, a closed pipe, and a listing piped into `batch`. Pages that
  were empty, cut short or too long, a folder and a file reached through a link, and nested camps.
- Names with `#`, `$`, quotes, a leading dash, combining accents and emoji, and one of 4 MB.
- 100,000 guests loaded (3 s) and removed (1 s), and 2,000 guests with 3 million pairings (4 s).

## 2027-01-08, of 9a078c6
A second review of the same code, which looked where the first didn't. One new bug was found. The
bug above is still open.

### Bug: a running edit is written over a camp that has replaced its own, and loses its data
A backup is restored to an empty folder, as README.md advises, while someone's batch is running:

    placements camp init
    placements camp add-bed attic
    placements camp add-guest Ada attic
    cp -r camp backup
    placements camp remove-guest Ada                            # by mistake
    for i in $(seq 100000); do echo "add-bed b$i"; echo "add-guest g$i b$i"; done >list
    placements camp batch <list >/dev/null &
    while flock -n camp true; do sleep 0.01; done; sleep 0.1    # until the batch is under way
    mv camp old; cp -r backup camp
    placements camp add-bed barn
    placements camp add-guest Bo barn
    placements camp confirm Bo barn                             # exits 0
    wait $!
    placements camp guests | grep -v '^g'
    placements camp check

**Right answer:** `camp` still has Ada in attic, and Bo confirmed in barn. The batch may fail, or be
saved in `old`, whose pages it read. NOTES.md's rule 7 says that a log is never written over pages
that it wasn't made from, and rules 2 and 5 that a confirmation or a finished edit is never lost.

**What it did,** three times out of three: the batch exits 0, and `old` has none of it. Ada, Bo and
barn are gone from `camp`, and `check` says that it's sound, with 100,000 guests and 0 confirmed.

The same happens in other ways:
- With `cp backup/pages camp/` during the batch, the restored guest is lost.
- If `camp` is a link, and `ln -sfn` points it at another camp during the batch, that other camp is
  overwritten. It lost all of its 1,000 guests, one of them confirmed, and `check` passed.
- One small edit does it too, if it's held up. In a camp of 200 guests like those above, g1 and g150
  were removed after the backup. `add-guest X b150` was paused for a second after its first read of a
  page (by strace), and the backup was restored meanwhile. It exited 0. Then `guests` listed one guest
  and exited 0, and `check` exited 4.

### For the owner to decide
- **Welcoming everyone at many hosts is slow.** With 2,000 guests and 500 hosts of four beds, a batch
  of one `welcome` for each host took 75 s, and with half as many of each, 9 s. The same pairings by
  `allow` took 6 s. README.md names the gap, but its advice to put a guest's beds on one line can't be
  followed, since a `welcome` names one host.
- **When two chains move one guest, the moves can't always be made in the order printed.** Ada is in
  a, and accepts a, b and c. Bo is in c, and accepts c and d. A batch of `add-guest X a` and
  `add-guest Y b` prints `Ada moves from a to c.` two lines before `Bo moves from c to d.` The
  placements are right. A lone `unwelcome` of two guests can do it too.
- **The log isn't as private as the pages.** After `chmod 600 camp/pages`, an interrupted edit left a
  log that anyone could read, with copies of the pages that it changed.

### What else was tried, with no bug found
- 4,600 runs of the built program with one real fault each: an error or a signal at each of its file
  calls, or a limit on file size. They covered a chain, a trade and a batch, with a leftover log and
  without. Each edit happened whole or not at all, its moves were printed by it or by the next edit,
  and no stray file outlasted that.
- The order of the moves in 55,000 random edits, by making them one at a time as printed.
- Builds of the first version (87d7280) and the one before hosts (7d19abb), taking turns with today's
  on one camp, with interrupted edits, and as its only host came and went.
- Batches with UTF-16, two byte order marks, NUL, no-break spaces, a comment after an edit, a continued
  line and `--help`. Odd limits, and folders named `.`, `help`, or with `..` or bytes that aren't UTF-8.
- Pairings that force long or wide searches: 100,000 guests who each accept ten neighbouring beds
  (6 s), and 3,000 guests with 7 million pairings, of whom 1,000 need a chain (22 s).
