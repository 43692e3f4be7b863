import ./drawing/pose { Pose, Swing }
import ./rules/fold { Fold }
import ./rules/levels { levels }
import ./views/folded_town { FoldedTown }

view Page() {
  town = levels[0].town
  swing = Swing { fold: Fold { axis: :x, from: 5, to: 3 }, closed: 0.6 }

  <main>
    <h1>"The Folding Town Delivery"</h1>
    <svg viewBox="-200 -50 1100 500" role="img" aria-label="The folded town">
      <FoldedTown town={town} pose={Pose { paper: town.sheet, swing }}/>
    </svg>
  </main>
}
