// How far a check has got. The bar has a part for each number of moves.
import ../rules/search { Headway, max_par }

pub view HeadwayBar(headway: Headway) {
  moves = max(headway.moves, 1)

  <div class="headway">
    <p>
      <span class="spinner" aria-hidden="true"></span>
      "Trying plans of {moves.with_noun("move", "moves")}… {(headway.share * 100.0).floor().to_fixed(0)}%"
    </p>
    <progress aria-label="Checking" max={max_par} value={F64(moves - 1) + headway.share}></progress>
  </div>
}
