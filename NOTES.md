# Notes

## Open questions
- **Does a whole page from another camp count as out of date, in rule 7?** It's taken to. If one is
  copied to the same place in this camp's file, it passes its checksum, and is only noticed where a
  link breaks. Telling them apart would take a new file format, with a mark for each camp.

## Rules that must always hold
1. No bed has two guests, and no guest has two beds or a bed that isn't acceptable.
2. A confirmed placement stays as it is until an organizer releases it.
3. Given the confirmed placements, as many guests are housed as the acceptable pairings allow.
4. A chain never leaves a guest who had a bed without one.
5. After a kill, a power cut or a failing disk, an edit and its chain have happened completely or
   not at all. One that was reported as done, or that any command has shown, is never lost.
6. Every move is reported, and a group that's reported really has too few beds.
7. A damaged page is reported, and never read as placements. The only exception is a page that's
   whole but out of date, which may go unnoticed. A placement that's linked only one way is reported
   even then. A log is never written over pages that it wasn't made from.
8. A batch gives the same answer whichever of the three line ends it uses.
9. A batch that opens with `begin`, cut at any byte before its `end` is whole, makes none of its
   edits.
10. A release unconfirms the guest that it names and nobody else, in a camp of any size.

## Other rules
- A name is one line of text, of any length, with no space at either end. Case doesn't count, nor
  how an accent was typed, but the accent does. A guest and a bed may have the same name.
- A confirmed placement is released before anything that it rests on is removed. Until then,
  removing its guest, its bed or its pairing is refused.
- `confirm` may displace an unconfirmed guest, who is moved or has to wait. The pairing has to be
  acceptable, and neither the guest nor the bed may be confirmed elsewhere.
- When not everyone can be housed, the housed keep a bed, and the rest go by the waiting list.
- A new guest joins the end of the waiting list. One who loses a bed through an edit goes to the
  front, but doesn't take a bed from anyone who would then have none.
- A guest is housed by the shortest chain. Among those, the pairings that were allowed first win.
- What an edit does directly is printed first, and then its chain, from the free bed back.
- An edit holds the camp until its moves are printed, so that they come out in the edits' order.
- Every edit prints the groups that are still short of beds, even if someone moved.
- Guests are in one group if they compete for beds with each other, directly or through others.
- The groups, and the waiting guests in each, are printed in the order of the waiting list. A
  group's beds are in the order of the housed guests who have them.
- `allow`, `forbid`, `confirm` and `release` succeed if things already are as they ask. Adding a
  name that's taken, or naming one that's unknown, is refused.
- A batch searches once, after its last line, and reports each guest once, starting with those who
  left the camp. It skips blank lines and those that begin with #. One bad line refuses all of it.
- `begin` and `end` count only alone on a line, in lower case and without quotes.
- All of a batch has to be UTF-8, even a comment after `end`.
- Commands that only read show an interrupted edit as finished, and write nothing. The next edit
  finishes it and prints its moves, even if that edit is then refused. So after a crash or a power
  cut, the same moves may be printed twice.
- In a list, a name that has a comma or begins with an apostrophe is quoted as in a shell.
- Removed records are wiped and used again, and the file never shrinks. It holds up to 2^32 - 1.
- Damage is reported, and not repaired. A folder that has a log and no pages counts as damaged.
- A log from the first version is finished without asking which pages it was made from. That version
  can't read today's logs, though it can read the pages.
