import ./carpet { bounds }
import ./dye { dye_of }
import ./game { Game }
import ./relief { finished_top }
import ./shapes { filled, unit }

// Unrolls a carpet from left to right, once, when this is first drawn. The floor clips that carpet
// to "#unrolled", which widens just as fast as the roll travels.
pub view Unroll(game: Game, carpet: Int) {
  cells = game.cells_of(carpet)
  box = bounds(cells)
  (x, y, width, height) = (box.left * unit, box.top * unit, box.width * unit, box.height * unit)

  <clipPath id="unrolled">
    <rect class="opening" x={x} y={y} width={width} height={height}/>
  </clipPath>
  <clipPath id="footprint"><path d={filled(cells)}/></clipPath>
  <g class="dye-{dye_of(carpet).name}" transform="translate(0 {-finished_top(game.room)})">
    <g clip-path="url(#footprint)">
      <svg x={x} y={y} width={width} height={height}>
        <g class="roll">
          <rect class="back" x="-20" width="40" height="100%"/>
          <rect x="-20" width="40" height="100%" fill="url(#round)"/>
        </g>
      </svg>
    </g>
  </g>
}
