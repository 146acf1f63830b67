#!/bin/sh
# Runs README.md's examples with the built program, $PROGRAM. It starts in an empty folder.
set -eu

placements() { "$PROGRAM" "$@"; }

placements camp init
{
  placements camp batch <<'END'
begin
add-bed attic
add-bed barn
add-bed "Åke's sofa"
add-guest Ada attic barn
add-guest Bo barn "Åke's sofa"
end
END
  placements camp add-guest Cleo attic
  placements camp confirm Ada barn
  placements camp add-guest Dag attic barn
} > out

diff - out <<'END'
Ada gets attic.
Bo gets barn.
Nobody is waiting.
Bo moves from barn to Åke's sofa.
Ada moves from attic to barn.
Cleo gets attic.
Nobody is waiting.
Nobody is waiting.
2 guests compete for 1 bed.
  Waiting: Dag
  Housed: Cleo
  Beds: attic
  Confirmed for others: barn
END

code=0
placements camp remove-bed barn 2> err || code=$?
[ "$code" = 1 ]
echo "placements: Ada is confirmed in barn: release them first" | diff - err

cp -r camp backup
mv camp old-camp
cp -r backup camp
placements camp check > out

diff - out <<'END'
The camp is sound.
  Guests: 4, with 3 housed and 1 confirmed
  Beds: 3
  Pairings: 7
END

{
  placements camp batch <<'END'
add-bed cot
add-bed loft
add-guest Eva
add-host Sven cot loft
limit Sven 1
welcome Sven Dag Eva
END
  placements camp add-bed tent Dag
} > out

diff - out <<'END'
Dag gets cot.
3 guests compete for 2 beds.
  Waiting: Eva
  Housed: Dag, Cleo
  Beds: cot, attic
  Confirmed for others: barn
  Full hosts: Sven
Dag moves from cot to tent.
Eva gets cot.
Nobody is waiting.
END

{
  placements camp batch <<'END'
allow Eva tent
move Eva tent
END
  placements camp move Dag loft
} > out

diff - out <<'END'
Eva moves from cot to tent.
Dag moves from tent to cot.
Nobody is waiting.
Dag moves from cot to loft.
Nobody is waiting.
END
