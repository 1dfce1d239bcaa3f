import ./carpet { Cell }
import ./dye { dye_of }
import ./shapes { inset, stamped }

// Draws the `cells` of a carpet that covers `whole`, from its bound edge in to its motifs.
pub view Rug(carpet: Int, cells: [Cell], whole: [Cell]) {
  dye = dye_of(carpet)
  border = inset(cells, whole, 3)
  body = shapes.filled(cells)

  <g class="rug dye-{dye.name}">
    <path class="binding" d={body}/>
    <path class="border" d={border}/>
    <path d={border} fill="url(#trim)"/>
    <path class="binding" d={inset(cells, whole, 14)}/>
    <path class="field" d={inset(cells, whole, 17)}/>
    <path class="motif" d={stamped(cells, dye.motif)}/>
    <path d={body} fill="url(#pile)"/>
  </g>
}

// The patterns and gradients that all the drawings share.
pub view Textures() {
  <svg class="textures" aria-hidden="true">
    <defs>
      <pattern id="trim" width="16.667" height="16.667" patternUnits="userSpaceOnUse">
        <path d="M8.33 4l4.33 4.33-4.33 4.33-4.33-4.33z" fill="#2a1008" opacity="0.45"/>
      </pattern>
      <pattern id="pile" width="4" height="4" patternUnits="userSpaceOnUse">
        <path d="M0 0h2v2h-2zM2 2h2v2h-2z" fill="#000" opacity="0.07"/>
      </pattern>
      <pattern id="parquet" width="200" height="200" patternUnits="userSpaceOnUse">
        <path d="M0 0h200v200h-200z" fill="#8f6a48"/>
        <path d="M100 0h100v100h-100zM0 100h100v100h-100z" fill="#846040"/>
        <path
          d="M0 25h100M0 50h100M0 75h100M100 125h100M100 150h100M100 175h100M125 0v100M150 0v100M175 0v100M25 100v100M50 100v100M75 100v100"
          stroke="#5b3d24"
          opacity="0.4"
        />
        <path
          d="M0 0h200M0 100h200M0 200h200M0 0v200M100 0v200M200 0v200"
          stroke="#4d321c"
          stroke-width="2"
        />
      </pattern>
      <pattern id="bricks" width="50" height="40" patternUnits="userSpaceOnUse">
        <path d="M0 0h50v40h-50z" fill="#3b2c35"/>
        <path d="M0 1h50M0 21h50M12 1v20M37 21v20" stroke="#2c2028" stroke-width="2"/>
      </pattern>
      <pattern id="wallpaper" width="20" height="20" patternUnits="userSpaceOnUse">
        <path d="M0 0h20v20h-20z" fill="#40605c"/>
        <path d="M6 0h8v20h-8z" fill="#4b6e69"/>
      </pattern>
      <pattern id="hatch" width="20" height="20" patternUnits="userSpaceOnUse">
        <path d="M0 0h20v20h-20z" fill="#1a0508" opacity="0.45"/>
        <path d="M-5 5l10-10M0 20l20-20M15 25l10-10" stroke="#ff5a4a" stroke-width="2.5"/>
      </pattern>
      <linearGradient id="round">
        <stop offset="0" stop-color="#000" stop-opacity="0.65"/>
        <stop offset="0.4" stop-color="#fff" stop-opacity="0.45"/>
        <stop offset="1" stop-color="#000" stop-opacity="0.6"/>
      </linearGradient>
      <radialGradient id="swell" cx="0.42" cy="0.32" r="0.78">
        <stop offset="0" stop-color="#fff" stop-opacity="0.7"/>
        <stop offset="0.5" stop-color="#fff" stop-opacity="0.1"/>
        <stop offset="0.62" stop-color="#000" stop-opacity="0.05"/>
        <stop offset="1" stop-color="#000" stop-opacity="0.6"/>
      </radialGradient>
    </defs>
  </svg>
}
