# Reviews

## 2027-01-08, of 1ddeeea
One bug was found.

### Bug: a leftover log is written over a newer copy of the pages, and loses its edits
An edit is interrupted and leaves its log. The folder is copied, work goes on in the copy, and the
copy's files are then copied back:

    placements camp init
    (for i in $(seq 40); do echo "add-bed b$i"; echo "add-guest g$i b$i"; done
     echo "add-bed spare g40") | placements camp batch >/dev/full    # exits 3, and leaves camp/log
    cp -r camp copy
    placements copy confirm g40 b40                                  # exits 0
    cp copy/* camp/
    placements camp guests
    placements camp check
    placements camp add-guest X b40

**Right answer:** the last three commands exit 4 with "the log belongs to another copy of the pages",
and leave the pages alone. They do so if `confirm g1 b1` is used instead. README.md advises restoring
to an empty folder, but also says "A log beside pages that it wasn't made from is reported as
damage". NOTES.md's rule 7 says that it's never written over them, and rules 2 and 5 that a
confirmation isn't lost.

**What it did:** all three exit 0. `guests` shows g40 as `placed`, and `check` says that the camp is
sound, with 0 confirmed. `add-guest` overwrites the confirmation, and prints
`g40 moves from b40 to spare.` and `X gets b40.` In `copy`, the same command leaves X waiting.

A trade that's made in the copy is undone in the same way (`move g39 b40`, with both pairings allowed
in the batch). It also happens when the interrupted batch adds 30 guests to a camp of 100, and the
last of them is confirmed in the copy.

### For the owner to decide
Each was tried. The documents name the first six as gaps.
- **A batch without `begin` that's cut short can edit the wrong guest.** `remove-guest Anna`, cut one
  letter short, removes Ann and exits 0. Should `begin` and `end` be required?
- **A page that's out of date can lose a confirmation unnoticed.** With one page put back as it was
  before a `confirm`, `check` says that the camp is sound.
- **A stalled reader of an edit's moves holds up every command.** While 2.5 MB of moves went unread,
  `waiting` hung. At 1 MB it didn't.
- **One very large full host is slow.** A batch of 100,000 guests, at a host with 100,000 beds and a
  limit of 50,000, took 2 minutes. With 20,000 it took 3 s.
- **`move` refuses a free bed at a full host,** which the ticket doesn't list. See NOTES.md.
- **In a batch, a trade's named guest may be printed second.** With A in a and B in b, `move B c` and
  then `move A c` print B first.
- **A batch that replaces a bed with one of the same name reports no move.** Ada is in Sven's `sofa`,
  and is welcome at Karin's. `remove-host Sven`, `add-bed sofa` and `host-beds Karin sofa` put her in
  Karin's, and print only `Nobody is waiting.` So nobody learns that she has a new host.
- **Some names that a person would call the same are two.** Case counts for the Turkish i, so `Işık`
  and `IŞIK` can both be added. So can `O'Neil` and `O’Neil`, or `Anna` with a soft hyphen and without.

### What else was tried, with no bug found
- 60,000 random edits and batches, of every kind and with up to 40 guests, against a separate model
  written for this review. It compared the exit codes, who moved where, the groups and the listings
  of guests and hosts, but not the order of the moves.
- Three callers at once, with 178 kills among chains of up to 3,000 moves, and a `check` after each.
- Closed standard streams, a full output, a closed pipe, and a listing piped into `batch`. Pages that
  were empty, cut short or too long, a folder and a file reached through a link, and nested camps.
- Names with `#`, `$`, quotes, a leading dash, combining accents and emoji, and one of 4 MB.
- 100,000 guests loaded (3 s) and removed (1 s), and 2,000 guests with 3 million pairings (4 s).
