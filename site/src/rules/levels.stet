// The twelve towns. town.stet has the key to their maps, and notation.stet to their solutions.
import ./notation { read_plan }
import ./paper { Move }
import ./plan { Plan, count_moves }
import ./town { Town }

const spare_moves = 2

// The solution is as short as any, and has a slot for each beat that the van has fuel for.
pub data Level { name: Text, brief: Text, town: Town, solution: List<Move?> }

pub fn Level.par(self) -> Size { count_moves(@solution) }

pub fn Level.empty_plan(self) -> Plan { Plan(@solution.size, @par() + spare_moves) }

pub const levels: List<Level> = [
  Level {
    name: "Nobridge",
    brief: "The river has no bridge, and the van has no steering wheel. So drag line F onto line D, and the river is gone.",
    town: Town([
      "tcm~~ft",
      "D__~~_h",
      "fs.~~kc",
      "tt.~~.t",
    ]),
    solution: read_plan(". . FD . . ."),
  },
  Level {
    name: "Twin Fords",
    brief: "There are two rivers, and the paper makes only one move in a beat.",
    town: Town([
      "ct~~kc~~t",
      "D_~~hh~~h",
      "f.~~.s~~m",
      "tf~~tt~~t",
    ]),
    solution: read_plan(". EC . GE . ."),
  },
  Level {
    name: "Overleaf",
    brief: "One customer lives on the back of the map. Lift an edge to turn it over.",
    town: Town(
      [
        "tckc.tt",
        "D_h^.f.",
        "s.ffm.t",
        "~~~~~~~",
      ],
      back: [
        "t.f..cm",
        ".s.t.h_",
        "..t..tf",
        "t...s.t",
      ],
    ),
    solution: read_plan(". . HD . . ."),
  },
  Level {
    name: "Drawbridge",
    brief: "A flap can bridge the canal, but it mirrors its street and covers another. Unfold once you're over.",
    town: Town(
      [
        "  t  fc ",
        "D_~__h_h",
        "cs~kc.tt",
        "tf~.f  t",
      ],
      back: [
        "  H  st ",
        "t..f..t.",
        ".t_..m..",
        "..^t.  .",
      ],
    ),
    solution: read_plan(". PR . . u . . ."),
  },
  Level {
    name: "The Jetty",
    brief: "The van can ride on the part that's carried. Set it down beside another street.",
    town: Town([
      "D_h_   t",
      "cfkc  ~~",
      "t.s~h_.m",
      "tf.~~~ct",
    ]),
    solution: read_plan(". . . QS . ."),
  },
  Level {
    name: "Paper Ferry",
    brief: "The van stays on its square, wherever that goes. Take it over to the far street, and back.",
    town: Town([
      "Dh    _h",
      "c  ~~  t",
      "f._h_h.m",
      "tsckcftt",
    ]),
    solution: read_plan(". QS u . . QS . ."),
  },
  Level {
    name: "Dog Ear",
    brief: "Fold a fold, and the underside of the whole pile comes up.",
    town: Town(
      [
        "tmf.ctt.",
        ".ckc~~ft",
        "D_h_~~_h",
        "fs.t~~ct",
      ],
      back: [
        "t..f.h.t",
        ".s..t...",
        "..t..f.m",
        "t...s..t",
      ],
    ),
    solution: read_plan(". RP HD . . . ."),
  },
  Level {
    name: "Topsy Turvy",
    brief: "A street that's turned over both ways is face up again, in the other lane.",
    town: Town([
      "D_h_  ",
      "ckfH  ",
      "ts  _h",
      "t~~~mc",
    ]),
    solution: read_plan(". . . QS . FB ."),
  },
  Level {
    name: "Land's End",
    brief: "The street runs right off the map, so there had better be more map by then.",
    town: Town(
      [
        "tcfkc.mt",
        "D_ h____",
        "fs.c.tf~",
        "t.t~~~~~",
      ],
      back: [
        "t..s.c.t",
        ".f .h_.t",
        "t.H..m..",
        ".t..f..t",
      ],
    ),
    solution: read_plan(". RT . . . . u HB . ."),
  },
  Level {
    name: "Scrapton",
    brief: "Three scraps of street, and each is on a different row.",
    town: Town([
      "D_    ",
      "c  Hkt",
      "fs_h__",
      "tm~~ct",
    ]),
    solution: read_plan(". QS u . RP FB ."),
  },
  Level {
    name: "Longway Round",
    brief: "Three customers live on two sides of the paper. Use everything that you know.",
    town: Town(
      [
        " tckcfmt",
        "f~~.s.tt",
        "D_ _h___",
        "ct~~~ft ",
      ],
      back: [
        " .t.h_.t",
        "s..f..t.",
        ".m .th..",
        "t...c.. ",
      ],
    ),
    solution: read_plan(". EI . u . . RP HB . ."),
  },
  Level {
    name: "Pocket Borough",
    brief: "By the last parcel, the whole town will fit in your pocket.",
    town: Town(
      [
        "t~~ckcft",
        "D~~h__.m",
        "c~~fs.tt",
        "t~~.ffct",
      ],
      back: [
        "t.f..s.t",
        ".m..t...",
        "..t..c.f",
        "t..h_.th",
      ],
    ),
    solution: read_plan("DB u RT IG GA . . ."),
  },
]
