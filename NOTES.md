# Notes

## Open questions
- **May an organizer remove what a confirmed placement rests on?** The spec only says that it never
  moves on its own. Removing its guest, its bed or its pairing is refused until it's released.
- **May an organizer confirm a guest in a bed that the search didn't choose?** Yes, if the pairing
  is acceptable and neither is confirmed elsewhere. Whoever had the bed is moved, or has to wait.
- **Who is housed when not everyone can be?** Those who have a bed keep one, and the rest are tried
  in the order of the waiting list.

## Rules that must always hold
1. No bed has two guests, and no guest has two beds or a bed that isn't acceptable.
2. A confirmed placement stays as it is until an organizer releases it.
3. Given the confirmed placements, as many guests are housed as the acceptable pairings allow.
4. A chain never leaves a guest who had a bed without one.
5. After a kill, a power cut or a failing disk, an edit and its chain have happened completely or
   not at all. One that was reported as done is never lost.
6. Every move is reported, and a group that's reported really has too few beds.
7. A damaged page is reported, and never read as placements.
