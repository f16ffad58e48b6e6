// The stones. Their characters show in how they play, as well as in what they say.
import ./canvas { Color }
import ./sheet { StoneId }

// The teams' brackets differ, so that they can be told apart without color.
pub table Team | title: Str | ink: Color | paper: Color | left: Str | right: Str {
  red          | "Red"      | :white     | :red         | "("       | ")"
  yellow       | "Yellow"   | :black     | :yellow      | "["       | "]"
}

// `speed` is how hard the stone is thrown, `flourish` the radius of the swerves that it prefers,
// and `temper` its chance in 100 of going for another stone when it could be drawing.
pub table Player | title: Str | team: Team | eyes: Str | speed: Size | flourish: F64 | temper: Int {
  agnes          | "Agnes"    | :red       | "-o"      | 1200        | 7.0           | 15
  brutus         | "Brutus"   | :yellow    | "><"      | 1300        | 6.0           | 85
  fenella        | "Fenella"  | :red       | "^^"      | 1250        | 14.0          | 25
  dougal         | "Dougal"   | :yellow    | "OO"      | 1150        | 6.0           | 20
  pebble         | "Pebble"   | :red       | ".."      | 1200        | 5.0           | 50
  gneiss         | "Gneiss"   | :yellow    | "oo"      | 1150        | 10.0          | 5
  morag          | "Morag"    | :red       | "--"      | 1000        | 9.0           | 10
  rocco          | "Rocco"    | :yellow    | "=="      | 1250        | 8.0           | 60
}

pub fn player(id: StoneId) -> Player { Player.all[id] }
