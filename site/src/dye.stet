// Each carpet in a room has a color and a motif of its own, so neither has to be told apart alone.
// A motif is a path of relative steps from the middle of a square, and looks the same when turned.
pub table Dye | label: Str | motif: Str {
  crimson     | "Crimson"  | "m0-24l24 24-24 24-24-24zm0 13l11 11-11 11-11-11z"
  indigo      | "Indigo"   | "m0-24l7 8h9v9l8 7-8 7v9h-9l-7 8-7-8h-9v-9l-8-7 8-7v-9h9zm0 17l7 7-7 7-7-7z"
  saffron     | "Saffron"  | "m-9-9a10 10 0 1 1 18 0a10 10 0 1 1 0 18a10 10 0 1 1-18 0a10 10 0 1 1 0-18zm9 3l6 6-6 6-6-6z"
  teal        | "Teal"     | "m-5-23h10v9h9v9h9v10h-9v9h-9v9h-10v-9h-9v-9h-9v-10h9v-9h9zm0 18h10v10h-10z"
  plum        | "Plum"     | "m0-25q3 22 25 25q-22 3-25 25q-3-22-25-25q22-3 25-25z"
  ivory       | "Ivory"    | "m0-20a20 20 0 1 0 .1 0zm0 7a13 13 0 1 0 .1 0zm0 7a6 6 0 1 0 .1 0z"
  moss        | "Moss"     | "m0 0q0-19 19-19q0 19-19 19q19 0 19 19q-19 0-19-19q0 19-19 19q0-19 19-19q-19 0-19-19q19 0 19 19z"
  coral       | "Coral"    | "m0 0v-22l16 6zh22l-6 16zv22l-16-6zh-22l6-16z"
  sky         | "Sky"      | "m-17-17h34v34h-34zm17 3l14 14-14 14-14-14z"
}

pub fn dye_of(carpet: Int) -> Dye { Dye.all[carpet] }
