// How a town is written in the browser's storage. These shapes are what earlier pages wrote, and
// one of those may still be open in another tab, so they stay put when OwnTown changes.
part of own_town

import json { Json }

pub data SavedTown {
  design: Design,
  pass: SavedPass? = none,
  is_spoiled_by_size: Bool = false,
  is_plan_spoiled: Bool = false,
  remembered: SavedMemory? = none,
}

pub data SavedPass {
  solution: List<Move?>,
  seal: u32,
  plan: List<Move?> = [],
  fewest_moves: Int? = none,
  former: Layout? = none,
}

pub data SavedMemory { sheet: Layout, par: Int, plan: List<Move?>, fewest_moves: Int? }

pub SavedTown is Json
pub SavedPass is Json
pub SavedMemory is Json

pub OwnTown is StandIn {
  fn stand_in(self) -> SavedTown { as_saved(self) }
  fn from_stand_in(take saved: SavedTown) -> OwnTown? { as_opened(saved) }
}

fn as_saved(town: OwnTown) -> SavedTown {
  claim as_opened(result) == town

  SavedTown {
    design: town.design,
    pass: town.pass.map(pass => SavedPass {
      solution: pass.solution,
      seal: pass.seal,
      plan: pass.earnings.plan,
      fewest_moves: pass.earnings.fewest_moves,
      former: pass.former,
    }),
    is_spoiled_by_size: town.spoiled is not none,
    is_plan_spoiled: town.spoiled == :plan,
    remembered: town.remembered.map(memory => SavedMemory {
      sheet: memory.sheet,
      par: memory.par,
      plan: memory.earnings.plan,
      fewest_moves: memory.earnings.fewest_moves,
    }),
  }
}

fn as_opened(take saved: SavedTown) -> OwnTown {
  SavedTown { design, pass, is_spoiled_by_size, is_plan_spoiled, remembered } = take saved
  var town = OwnTown { design }
  if is_spoiled_by_size {
    town.spoiled = if is_plan_spoiled { :plan } else { :par }
  }

  if take pass is some(SavedPass { solution, seal, plan, fewest_moves, former }) {
    town.pass = Pass { solution, seal, earnings: Earnings { plan, fewest_moves }, former }
  }

  if take remembered is some(SavedMemory { sheet, par, plan, fewest_moves }) {
    town.remembered = Memory { sheet, par, earnings: Earnings { plan, fewest_moves } }
  }

  town
}
