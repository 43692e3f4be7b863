// The paper as it lies on the mat.
import ../drawing/pose { Pose }
import ../rules/town { Town }
import ./scenery { Square }

pub view FoldedTown(town: Town, pose: Pose) {
  for depth, panel in pose.panels() key depth {
    <path class="shadow" d={panel.shadow}/>
    <path class="cut-edge" d={panel.outline}/>
    for piece in panel.pieces key piece.face {
      <g transform={piece.frame.matrix()}><Square town={town} face={piece.face}/></g>
    }
    <path class="shade" d={panel.outline} opacity={panel.tilt}/>
  }
}
