# Guest Placements on Disk

`placements` is a command for the organizers of a dance camp, whose visitors sleep in volunteers'
spare beds. You tell it about the guests and the beds, and which beds are acceptable for each guest.
A guest and a bed that's acceptable for them are a *pairing*. As the lists change from day to day,
it houses as many guests as the pairings allow, and tells you who has to move.

When all of a guest's beds are taken, it looks for a *chain* of moves: one guest moves to a free
bed, a second takes the bed that the first has left, and so on, until there's room for the guest who
had none. Once you *confirm* a guest in a bed, no chain moves them. Each edit is saved together with
its chains, so a crash can't leave two guests in one bed.

## Placing guests
Build the program, and put it on your PATH.

    stet build -o out/placements
    export PATH="$PWD/out:$PATH"

Start a camp, which is kept in a folder that you name, and give it some beds and guests. Each
guest's name is followed by the beds that they accept. The examples on this page follow on from each
other.

    $ placements camp init
    $ placements camp batch <<'END'
    begin
    add-bed attic
    add-bed barn
    add-bed "Åke's sofa"
    add-guest Ada attic barn
    add-guest Bo barn "Åke's sofa"
    end
    END
    Ada gets attic.
    Bo gets barn.
    Nobody is waiting.

Cleo can only sleep in the attic, so a chain makes room for her.

    $ placements camp add-guest Cleo attic
    Bo moves from barn to Åke's sofa.
    Ada moves from attic to barn.
    Cleo gets attic.
    Nobody is waiting.

A guest for whom there's no chain has to wait. After its moves, every edit prints each group of
guests who compete for too few beds, so that you know whom to find another bed for.

    $ placements camp confirm Ada barn
    Nobody is waiting.
    $ placements camp add-guest Dag attic barn
    2 guests compete for 1 bed.
      Waiting: Dag
      Housed: Cleo
      Beds: attic
      Confirmed for others: barn

## Backing up and restoring
To back up a camp, copy its whole folder while no edit is running. If the folder has a file named
`log`, that's part of the data.

    $ cp -r camp backup

To restore it, move the camp's folder out of the way, and copy the backup to its place. Don't copy
the files into a folder that already holds a camp.

    $ mv camp old-camp
    $ cp -r backup camp
    $ placements camp check
    The camp is sound.
      Guests: 4, with 3 housed and 1 confirmed
      Beds: 3
      Pairings: 7

A log beside a `pages` file that it wasn't made from is reported as damage, and nothing is written.
If you copied a whole `pages` file in on purpose, remove that log.

If the camp is replaced while a command runs, by moving its folder, pointing a link elsewhere or
copying files in, the new camp is left as it is, except as [Limits](#limits) says. An edit is either
saved in the camp that it read, or fails and says that the camp was replaced. That exits with 3, or
with 4 if its pages were half written. Its log then stays, so restore the backup again, as above.

## Commands
Each command follows `placements FOLDER`. Commands that run at once take turns.

| Command | What it does |
|-|-|
| `init` | Starts an empty camp |
| `add-guest GUEST [BED...]`, `add-bed BED [GUEST...]` | Adds one, with its acceptable pairings |
| `remove-guest GUEST`, `remove-bed BED` | Removes one, with its pairings |
| `allow GUEST BED...`, `forbid GUEST BED...` | Adds or removes pairings |
| `confirm GUEST BED` | Fixes a guest in an acceptable bed, so that no chain moves them |
| `release GUEST` | Lets chains move that guest again |
| `move GUEST BED` | Moves a guest to a free bed, or has them trade with the guest who's in it |
| `add-host HOST [BED...]`, `host-beds HOST BED...` | Adds a host with no limit, or gives one more beds |
| `remove-host HOST` | Removes each of their beds, and then the host |
| `welcome HOST GUEST...` | Allows each guest all of the host's beds, and any that the host is given later |
| `unwelcome HOST GUEST...` | Ends each guest's welcome, if any, and forbids them all of the host's beds |
| `limit HOST N` | Sets the most guests that the host takes: `none`, or 0 to 1000000 |
| `batch` | Makes the edits on standard input, one to a line and quoted as in a shell, as one change |
| `guests`, `beds` | Lists them, with tabs between the name, the state, the placement and the pairings |
| `hosts` | Lists them, with tabs between the name, the number of guests, the limit, the beds and the welcome guests |
| `waiting` | Prints the groups that compete for too few beds |
| `check` | Reads every page, and checks every link and limit, and that no chain is left to make |

The exit code is 0 even if guests are waiting. It's 1 for a refused edit, 2 for a wrong command or
folder, 3 if the disk or the output failed or the camp was replaced, and 4 for damaged files. After
3 or a kill, the edit has happened completely or not at all. `guests` shows which, and the next edit
prints any moves that went unreported.

Moves can be made in the order printed. A line is held back while its bed's earlier guest has a line
still to come, and is printed straight after theirs. Guests who go round in a ring, as in a trade,
aren't held back, and limits don't affect the order.

## Names
Adding a guest, a bed or a host is refused if the name has a no-break space (U+00A0 or U+202F), a
soft hyphen, a zero-width space (U+200B) or two spaces in a row. Pasted text often does, so retype
it. Such names that are in a camp already keep working. Other look-alikes, such as O'Neil and
O’Neil, are two names.

## Hosts
A bed has one host, or none. A host's limit covers all of their beds, and counts confirmed guests.

    $ placements camp batch <<'END'
    add-bed cot
    add-bed loft
    add-guest Eva
    add-host Sven cot loft
    limit Sven 1
    welcome Sven Dag Eva
    END
    Dag gets cot.
    3 guests compete for 2 beds.
      Waiting: Eva
      Housed: Dag, Cleo
      Beds: cot, attic
      Confirmed for others: barn
      Full hosts: Sven
    $ placements camp add-bed tent Dag
    Dag moves from cot to tent.
    Eva gets cot.
    Nobody is waiting.

A chain may give a guest a free bed at a full host, if it also moves one of that host's unconfirmed
guests elsewhere. The fewest moves win, then the earlier pairing, and then the leaver in the host's
later bed. If there's no chain, those guests are in one group, and its last line names the host.

If `limit`, `host-beds` or `confirm` would put a host over the limit, unconfirmed guests there lose
their beds, from the last bed back, and each goes to the front of the waiting list in turn. In a
batch, that happens at that line. If the confirmed guests alone are too many, the edit is refused.

`allow` and `forbid` never change a welcome, and welcoming someone again changes nothing. Removing a
guest ends their welcomes, and removing a bed takes it from its host.

## Moves and trades
`move` gives a housed guest another bed. If someone is in it, the two of them trade beds.

    $ placements camp batch <<'END'
    allow Eva tent
    move Eva tent
    END
    Eva moves from cot to tent.
    Dag moves from tent to cot.
    Nobody is waiting.
    $ placements camp move Dag loft
    Dag moves from cot to loft.
    Nobody is waiting.

A `move` confirms nobody, so a later chain may move them again. It leaves the pairings and the
waiting list as they are. If the guest is in that bed already, even confirmed, it changes nothing.

It's refused for the first of these that applies. If one is true of both guests, the message is about
the named one.
1. The guest or the bed is unknown.
2. The guest is waiting.
3. Either guest is confirmed.
4. Either guest would get a bed that isn't acceptable for them.
5. The bed is free, but its host is full, and the guest isn't staying there already.

In a batch, `move` goes by the placements and the limits at its line, so a guest who was only just
added has no bed yet. A guest who ends where they began isn't reported.

## Batches
A batch makes many edits as one change, and one bad line refuses all of it. It searches for chains
once, after its last line, and reports each guest once, from their first bed to their last.

Make a batch's first line `begin` and its last `end`. If its writer then stops early, the batch is
refused as cut short, with exit code 2, and nothing is applied. A batch with neither word can't tell
if it was cut short, so it's applied as far as it came, even if that's half of a name.

Blank lines and those that begin with # are skipped, and don't count as first or last. A `begin`
that isn't first, an `end` with no `begin`, or any other line after `end` refuses the whole batch,
with 2 and that line's number. A guest or a bed may still be named `begin` or `end`.

LF, CR LF and a bare CR each end one line, in any mix, and nothing else does. The last line needs no
line end.

A batch may remove a guest's bed, and leave them in a new one with the same name, case aside. That's
reported only if the hosts' names differ: `Cleo moves from sofa (Sven) to sofa (Karin).` A bed that
has none is shown with `(no host)`. The old host is the one that the bed had when the guest left it.

## The files
The guests, beds, pairings and hosts are linked records in FOLDER/pages. That file has 4,096-byte
pages, each with 127 records and a checksum. The table `Field` in src/records.stet gives the
records' layout. A command reads only the pages that it needs.

An edit first saves FOLDER/log, which holds its moves and the pages that they change. It then writes
those pages in place, prints the moves and removes the log. Each edit also stamps the first page
with a hash of all the edits so far, so that a leftover log can tell its own pages from any others.

A camp with no hosts has the same format as in the versions before hosts, which refuse one that has
any.

## Speed
With 5,000 guests and 100,000 pairings, the file is 4 MB and loading it takes 0.4 s. An edit takes
about 4 ms, or 50 ms if the whole camp is one group that's short of beds. With 100,000 guests and a
million pairings, those are 50 MB, 10 s, 10 ms and 2 s. Each `allow`, `forbid`, `welcome` or
`unwelcome` reads all of its guests' pairings, so in a large batch, put a guest's beds on one line.

## Limits
- An edit holds the camp until its moves are printed, so that they come out in the edits' order. If
  there are more of them than a pipe holds and their reader stalls, every other command waits.
- A page that's whole but out of date may go unnoticed. A lost log, or a write that the disk drops,
  leaves one. Commands notice it only where a link that they follow breaks, and `check` where any
  does, so one that only lacks a confirmation passes both. The same goes for a whole page that's
  copied from the same place in another camp's file.
- `cp` takes no lock, and an edit can't look at a file and write to it in one step. If pages are
  copied in between its last look and its first write, it's written over them unnoticed. If that
  happens before a later write, one page is overwritten, and it exits with 4. A log that's copied in
  just as the edit removes its own is lost. Restoring to a new folder has none of these risks.
- A copy over the pages is noticed by the file's size and time, and by the pages that the edit read.
  If it keeps the size and the time, a listing can't tell.
- Nothing can tell that the pages beside a log were replaced by an exact copy of how they were
  before its edit, or during it, so that edit is finished. Earlier versions don't stamp their edits.
  So if one of them undid the logged edit in a copy, that can look the same.
- Each search that meets a full host goes through all of that host's beds, and so does each edit
  that turns a guest away there. Placing as many guests at once as one such host has beds takes 6 s
  for 20,000, and 3 minutes for 100,000. With 49,000 hosts of three beds each, 100,000 take 10 s.
- Welcoming everyone at many hosts is slow: it takes over a minute for 2,000 guests at 500 hosts.
  The advice to put a guest's beds on one line can't be followed with `welcome`.
- A leftover log doesn't take the pages' permissions, so it's the folder that has to be private.
- In a batch, forbidding a guest's own bed and then allowing it again can move them.

## What's proved
A proof covers every input, where a test covers the ones that it tries. `stet prove` proves the
rules in this section, and [What's only tested](#whats-only-tested) says where those proofs stop.

These hold of the search for chains, whenever it finishes:
- It starts from the whole waiting list, and goes by the pairings, placements and limits that the
  records hold.
- It gives no bed two guests and no guest two beds, and only moves a guest to an acceptable bed.
- It never moves a confirmed guest, and never leaves a guest who had a bed without one.
- No other placement that keeps to the pairings, confirmations and limits leaves fewer guests
  without a bed.

These hold when a search's moves are made:
- The records haven't changed since the search.
- Each guest who moves is linked both ways with their new bed. Each bed that the search looked at
  has the guest that it chose, or is free if it chose none.
- Each host to whom a guest moves is within their limit.
- No pairing, confirmation, host or welcome changes, and nobody else's placement.

These hold of each edit, up to the search that follows it:
- No edit but `release` takes a confirmed bed from its guest, or unconfirms it. That covers every
  host command.
- `release` unconfirms its guest, and changes nothing else.
- A `move` that succeeds puts its guest in its bed. Their old bed gets whoever had that one, or else
  is free. Nothing else changes, and everyone who had a bed still has one.
- A record that's in use is never given out for a new one.

These hold of how edits are saved:
- After `init`, the files only change to save an edit or to finish an interrupted one. No edit is
  saved until a search has run and its moves are made.
- No page is written until the log of those changes is saved, or synced if an earlier run left it.
  The log isn't removed until each page in it is written in its place and synced, unless the edit
  that saved it gives up before it writes any, or because their file has been deleted.
- An edit only saves or removes a log in the folder that it has open.
- Saving cuts off no page that it wrote, and never cuts the file below the length that the log says
  it had before the edit.
- A record's field reads back as it was set, and setting it changes no other. A page in memory that
  changes is among those to be saved. A page or a log decodes to what was encoded.

These hold of how commands take turns:
- Each command but `init` takes the folder's lock before it opens the pages or reads the log, and an
  edit takes the kind that keeps everyone else out.
- No command takes the lock twice, or reads its input after asking for it. So a batch that's still
  being typed holds nobody up.
- Listings and groups aren't printed until the code that holds the lock has returned.

## What's checked as it runs
Each page and log that's read has its checksum tested, and each record its kind. Each placement
that's read has to be linked both ways, so no bed is listed for two guests, whatever the file holds.
A guest and a bed are only linked while both are free. A search that meets a host who's over their
limit reports damage, and nothing is saved.

A log has to match the first page's stamp, and the pages that its edit read or added. It's proved
that no page is written until its edit has passed that check, and a check that the camp hasn't been
replaced.

`check` tests that the records are sound. It looks for a chain by a walk of its own, from the free
beds, so it doesn't rely on the search.

## What's only tested
Everything else is only tested, by `stet test --scripts`. The proofs leave four gaps:
- **They only cover the pages in memory.** Where a proof says that something is kept or unchanged,
  it covers the pages that had been read before that step began. For an edit that's run alone,
  that's just the file's first page.
- **They take the records to be sound.** The search relies on the edits to keep these true: the
  waiting list is just the guests with no bed, each placement is linked both ways and is acceptable,
  and each host lists all of their beds.
- **They're about one edit at a time,** and about the guest and the bed that are found for a name.
  They don't say that the right ones are found, or that a batch makes just the edits on its lines.
- **They don't say all that an edit does.** They don't say that any edit but `release` and `move`
  does what it was asked, which edits are refused, or that an edit is saved at all. Nor do they say
  that `limit`, `host-beds`, `confirm` and `move` keep the limits, or that the search after a lone
  `move` moves nobody.

The tests cover those gaps, and the following:
- **Edits and all that's printed are compared with a slow model,** which tries every placement and
  every chain after random edits and batches. It says who is housed and by which chain, who is
  welcome, who loses a bed to a limit, who changes host and what each group's lines hold. It makes
  the moves one at a time as printed. Separate scripts check camps of 20,000 guests, with hosts and
  without.
- **The search ends,** accepts every sound store, tries the waiting guests in order, finds the
  shortest chains and breaks ties as NOTES.md says.
- **Names are found in their index,** and those that have to be retyped are refused.
- **A batch is read correctly.** Random lines are tried with any mix of line ends, and random
  batches with `begin` and `end` are cut at every byte.
- **The changed pages get from memory to the log,** along with the file's old length, and the next
  command reads them back, even from a file that an earlier version wrote. Removed records are used
  again. A camp with hosts has a new format's mark, but that the version before hosts refuses it was
  only tried by hand.
- **An interrupted edit happens completely or not at all.** A simulated disk tries kills, power cuts
  and failures at each file operation, of a trade too, and the built program is killed during a
  chain of 10,000 moves. An edit's log stays until its moves are printed, and a power cut doesn't
  undo an edit that a reader has shown.
- **Commands take turns, even `init`.** The lock is held to the end, so none sees half of a chain.
  It's free before a listing is printed, so one that's left open in a pager holds nobody up.
- **Damage is noticed,** as are lost writes and a log from another copy of the pages, within the
  limits above.
- **A restored camp is noticed and left alone.** The camp is replaced before each file operation of
  an edit and of a listing, and while the built program is in a batch of 100,000 guests.
