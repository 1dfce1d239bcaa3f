// Draws a room and the carpets in it. Whatever lies higher is drawn farther up the page.
import ./carpet { bounds }
import ./dye { dye_of }
import ./game { Game }
import ./plan { Square }
import ./relief { Patch, far_edge, patches, thickness }
import ./room { Room }
import ./rug { Rug }
import ./shapes { far_faces, filled, unit }

const wall_height = 46
const wall_width = 22
const dot_spacing = 15

// The rectangle that a room's drawing fills, walls and all.
pub data Frame { x: Int, y: Int, width: Int, height: Int }

pub fn frame(room: Room) -> Frame {
  box = bounds(room.plan.cells())
  Frame {
    x: box.left * unit - wall_width,
    y: box.top * unit - wall_width - wall_height,
    width: box.width * unit + 2 * wall_width,
    height: box.height * unit + 2 * wall_width + wall_height,
  }
}

pub fn Frame.view_box(self) -> Text { "{@x} {@y} {@width} {@height}" }

// `children` are drawn above the carpets, and below the gauges.
pub view Floor(game: Game, unrolling: Int?, children: view()) {
  <Walls room={game.room}/>

  all = patches(game)

  for height in Set.of(all.map(patch => patch.height)) {
    <Layer
      height={height}
      patches={all.filter(it => it.height == height)}
      level={game.room.depth()}
      unrolling={unrolling}
    />
  }

  children()
  <g>
    for index, square in game.room.plan.squares key index { <Top game={game} square={square}/> }
  </g>
}

pub view Walls(room: Room) {
  outer = frame(room)
  cells = room.plan.cells()

  <rect
    class="walls"
    x={outer.x}
    y={outer.y}
    width={outer.width}
    height={outer.height}
    rx="12"
    fill="url(#bricks)"
  />
  <path d={far_faces(cells, 0, wall_height)} fill="url(#wallpaper)"/>
  <path
    class="skirting"
    d={far_faces(cells, 0, 9) + far_faces(cells, wall_height - 3, wall_height)}
  />
  <path class="subfloor" d={filled(cells)}/>
}

// Everything at one height. The carpets' edges are drawn first, so that a level top hides them.
// Whatever is still below the finished level lies in shade, and deeper shade the lower it is.
view Layer(height: Int, patches: [Patch], level: Int, unrolling: Int?) {
  <g transform="translate(0 {-height * thickness})">
    <g class="sides" transform="translate(0 {thickness})">
      for patch in patches key patch.carpet else -1 {
        carpet = patch.carpet else continue
        <path
          class="dye-{dye_of(carpet).name}"
          class.unrolling={carpet == unrolling}
          d={filled(patch.cells)}
        />
      }
    </g>
    for patch in patches key patch.carpet else -1 {
      shape = filled(patch.cells)
      if patch.carpet is some(carpet) {
        <g class.unrolling={carpet == unrolling}>
          <Rug carpet={carpet} cells={patch.cells} whole={patch.whole}/>
          <path class="shade" d={shape} opacity={shade(level - height)}/>
        </g>
      } else {
        <path d={shape} fill="url(#parquet)"/>
        <path class="shade" d={shape} opacity={shade(-height)}/>
      }
    }
  </g>
}

table shade(layers_short: Int) -> F64 {
  1     => 0.3
  2     => 0.48
  3..=9 => 0.58
  else  => 0.0
}

// What's on top of a square: a swelling if it's too thick, and a gauge of its layers.
view Top(game: Game, square: Square) {
  y = far_edge(game, square)
  excess = game.excess(square)

  <g
    class="square"
    class.level={excess == 0}
    class.bump={excess > 0}
    transform="translate({square.cell.x * unit} {y})"
  >
    if excess > 0 { <rect width={unit} height={unit} fill="url(#swell)"/> }
    <Gauge pile={game.pile(square.cell)} depth={square.depth}/>
  </g>
}

// A dot for each layer that the square needs, in the color of the carpet that supplies it.
view Gauge(pile: [Int], depth: Int) {
  // The gauge of a thin square floats at the finished level, where no neighbor can overlap it.
  <g class="gauge" style.translate="50px {78 - max(depth - pile.size, 0) * thickness}px">
    if pile.size > depth {
      <rect x="-19" y="-11" width="38" height="22" rx="11"/>
      <text y="6">"+{pile.size - depth}"</text>
    } else {
      width = depth * dot_spacing + 5
      <rect x={F64(-width) / 2.0} y="-10" width={width} height="20" rx="10"/>
      for layer in 0..depth {
        x = F64((2 * layer + 1 - depth) * dot_spacing) / 2.0
        if pile.get(layer) is some(carpet) {
          <circle class="dye-{dye_of(carpet).name}" cx={x} r="5.5"/>
        } else {
          <circle class="missing" cx={x} r="4.5"/>
        }
      }
    }
  </g>
}
