# Notes

## Rules that must always hold
1. No bed has two guests, no guest has two beds or a bed that isn't acceptable, and no host has more
   guests than their limit, even after a kill.
2. A confirmed placement stays as it is, through host commands too, until an organizer releases it.
   A release unconfirms the guest that it names and nobody else.
3. Given the confirmed placements and the limits, as many guests are housed as the pairings allow.
4. Neither a chain nor a `move` leaves a guest who had a bed without one.
5. A `move` changes the bed of nobody but the named guest and whoever had the named bed.
6. Every guest who ends up in another bed or house is reported, and a group that's reported really
   has too few beds within the limits.
7. Except in a ring, making the moves as printed never puts two guests in one bed.
8. After a kill, a power cut or a failing disk, an edit has happened completely or not at all, with
   its chains and both halves of a trade. One that was reported as done, or that any command has
   shown, is never lost.
9. An edit or its log is never written over pages that it wasn't made from. README.md's limits give
   the cases where nothing can tell.
10. A damaged page is reported, and never read as placements. The only exception is a page that's
    whole but out of date, which may go unnoticed. A whole page from the same place in another
    camp's file counts as one. A placement that's linked only one way is reported even then.
11. A batch gives the same answer whichever of the three line ends it uses.
12. A batch that opens with `begin`, cut at any byte before its `end` is whole, makes none of its
    edits.
13. The version before hosts can't make an edit of its own in a camp that has any.

## Other rules

### Names and input
- A name is one line of text, of any length. A space at either end, even a no-break one, exits
  with 2. Case doesn't count, nor how an accent was typed, but the accent does. A guest, a bed and a
  host may share a name.
- Adding a name that's taken, or naming one that's unknown, is refused. A taken name that also has
  to be retyped is refused for the retyping.
- A limit is `none` in lower case, or digits alone. It may have zeros in front, but no sign.
- All of a batch has to be UTF-8, even a comment after `end`. `begin` and `end` count only alone on
  a line, in lower case and without quotes.

### Edits
- `allow`, `forbid`, `confirm`, `release`, `host-beds`, `welcome`, `unwelcome` and `limit` succeed
  if things already are as they ask.
- Removing a confirmed placement's guest, bed, host or pairing is refused, even by `unwelcome`.
- `confirm` may displace an unconfirmed guest, who is moved or has to wait. Neither the guest nor
  the bed may be confirmed elsewhere.
- `host-beds` gives the host all of its beds before anyone loses one. A bed that it skips gains no
  pairings from the host's welcomes.

### Who is housed
- When not everyone can be housed, the housed keep a bed, and the rest go by the waiting list. A new
  guest joins its end, and one who loses a bed through an edit goes to its front.
- A guest is housed by the shortest chain. Chains of one length are compared a move at a time, from
  the waiting guest on: the pairing that was allowed first wins, and then the leaver in a full
  host's later bed, even if they leave for their last choice.

### What's printed
- Each guest has one line at most. Those who left the camp come first, then those whom the edit
  moved directly, and then each chain, from the free bed back. A trade's named guest comes before
  the other, though that may not hold if an earlier line of the batch or a chain moves either. Lines
  are then held back as README.md says, by the beds' names, case aside. So whoever gets a new bed is
  printed after the guest of a removed one that had its name.
- A guest who ends in the very bed that they began in isn't reported, even if it has gained a host.
  If they left a replaced bed more than once in a batch, its host is the one it had the last time.
- Guests are in one group if they compete for beds with each other, directly or through others. A
  full host who has no unconfirmed guests joins no groups together, and is named in each.
- The groups, and the waiting guests in each, are printed in the order of the waiting list. A
  group's beds are in the order of the housed guests who have them.
- In a list, a name that has a comma or begins with an apostrophe is quoted as in a shell.

### The files
- Commands that only read show an interrupted edit as finished, and write nothing. The next edit
  finishes it and prints its moves, even if that edit is then refused. So after a crash or a power
  cut, the same moves may be printed twice.
- A log is refused once its pages have had any other edit, even one that only undid the log's.
- A command that only reads may also exit with 3 if the camp is replaced while it runs. Anything
  that changes the time of the pages, even `touch`, counts as replacing them.
- Damage is reported, and not repaired. A folder that has a log and no pages counts as damaged.
- Removed records are wiped and used again, and the file never shrinks. It holds up to 2^32 - 1.
- Earlier versions share a camp's files, with two exceptions. The first version can't read today's
  logs, and its own don't say what their edit read, so only the pages that they added are compared.
  The version before hosts refuses a camp for as long as it has any, even to read it, though it may
  first finish an interrupted edit there, writing just what was logged and printing those moves.
