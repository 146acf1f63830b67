# Notes

## Open questions
- **Should a no-break space at either end of a name exit with 1 too?** The ticket refuses names that
  have one with 1 and "retype". But text with any space at either end has never been a name, in any
  command. So that's still a wrong command line: it exits with 2, and says "no space at either end".

## Rules that must always hold
1. No bed has two guests, and no guest has two beds or a bed that isn't acceptable.
2. A confirmed placement stays as it is until an organizer releases it.
3. Given the confirmed placements and the limits, as many guests are housed as the pairings allow.
4. A chain never leaves a guest who had a bed without one.
5. After a kill, a power cut or a failing disk, an edit and its chain have happened completely or
   not at all. One that was reported as done, or that any command has shown, is never lost.
6. Every guest who ends up in another bed or house is reported, and a group that's reported really
   has too few beds within the limits.
7. A damaged page is reported, and never read as placements. The only exception is a page that's
   whole but out of date, which may go unnoticed. A whole page from the same place in another camp's
   file counts as one. A placement that's linked only one way is reported even then.
8. A batch gives the same answer whichever of the three line ends it uses.
9. A batch that opens with `begin`, cut at any byte before its `end` is whole, makes none of its
   edits.
10. A release unconfirms the guest that it names and nobody else, in a camp of any size.
11. No host ever has more guests than their limit, even after a kill.
12. No host command moves or unhouses a confirmed guest.
13. The version before hosts can't make an edit of its own in a camp that has any.
14. Nobody who had a bed before a `move` is without one after it.
15. A `move` changes the bed of nobody but the named guest and whoever had the named bed.
16. A trade happens for both guests or for neither, even after a kill.
17. An edit or its log is never written over pages that it wasn't made from. README.md's limits give
    the cases where nothing can tell.
18. Except in a ring, making the moves as printed never puts two guests in one bed.

## Other rules
- A name is one line of text, of any length, with no space at either end. Case doesn't count, nor
  how an accent was typed, but the accent does. A guest, a bed and a host may share a name.
- Adding a name that has to be retyped is refused for that, even if the camp has it already.
- A confirmed placement is released before anything that it rests on is removed. Until then,
  removing its guest, its bed, its host or its pairing is refused, even by `unwelcome`.
- `confirm` may displace an unconfirmed guest, who is moved or has to wait. The pairing has to be
  acceptable, and neither the guest nor the bed may be confirmed elsewhere.
- When not everyone can be housed, the housed keep a bed, and the rest go by the waiting list.
- A new guest joins the end of the waiting list. One who loses a bed through an edit goes to the
  front, but doesn't take a bed from anyone who would then have none.
- A guest is housed by the shortest chain. Among those, the pairings that were allowed first win.
- Chains of one length are compared a move at a time, from the waiting guest on: first by the
  mover's pairing, and then by the leaver's bed. So of two guests who could each leave a full host,
  the one in the later bed leaves, even for their last choice.
- Apart from the lines that are held back, what an edit does directly is printed first, and then its
  chain, from the free bed back.
- Holding a line back goes by the beds' names, case aside. So whoever gets a new bed is printed
  after the guest of a removed one that had its name.
- An edit holds the camp until its moves are printed, so that they come out in the edits' order.
- Every edit prints the groups that are still short of beds, even if someone moved.
- Guests are in one group if they compete for beds with each other, directly or through others.
- The groups, and the waiting guests in each, are printed in the order of the waiting list. A
  group's beds are in the order of the housed guests who have them.
- A full host who has no unconfirmed guests joins no groups together, and is named in each.
- `allow`, `forbid`, `confirm`, `release`, `host-beds`, `welcome`, `unwelcome` and `limit` succeed
  if things already are as they ask. Adding a name that's taken, or naming one that's unknown, is
  refused.
- A limit is `none` in lower case, or digits alone. It may have zeros in front, but no sign.
- `host-beds` gives the host all of its beds before anyone loses one. A bed that it skips gains no
  pairings from the host's welcomes.
- A batch searches once, after its last line, and reports each guest once, starting with those who
  left the camp. It skips blank lines and those that begin with #. One bad line refuses all of it.
- A `move` to a free bed at another, full host is refused. A trade, or a move between one host's
  beds, adds no guest there, and is allowed.
- In a batch, `move` goes by the limits at its line too. A trade's named guest is printed before the
  other, though that may not hold if an earlier line or a chain moves either of them.
- A guest who ends in the very bed that they began in isn't reported, even if it has gained a host.
  If they left a replaced bed more than once in a batch, its host is the one it had the last time.
- `begin` and `end` count only alone on a line, in lower case and without quotes.
- All of a batch has to be UTF-8, even a comment after `end`.
- Commands that only read show an interrupted edit as finished, and write nothing. The next edit
  finishes it and prints its moves, even if that edit is then refused. So after a crash or a power
  cut, the same moves may be printed twice.
- In a list, a name that has a comma or begins with an apostrophe is quoted as in a shell.
- Removed records are wiped and used again, and the file never shrinks. It holds up to 2^32 - 1.
- Damage is reported, and not repaired. A folder that has a log and no pages counts as damaged.
- A command that only reads may also exit with 3 if the camp is replaced while it runs. Anything
  that changes the time of the pages, even `touch`, counts as replacing them.
- A log is refused once its pages have had any other edit, even one that only undid the log's.
- A log from the first version doesn't say what its edit read, so only the pages that it added are
  compared. That version can't read today's logs, though it can read the pages.
- The version before hosts refuses a camp that has any as another version's format, even to read it.
  It opens the camp again once the last host is removed.
- That version may still finish an interrupted edit in such a camp. It writes just what was logged,
  prints those moves, and then refuses its own edit.
