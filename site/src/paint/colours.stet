// style.css repeats the colours that the page around the canvas shares.
import ../island/cast { Team }

pub const ocean = "#123f8c"
pub const reef = "#1f66bd"
pub const sand = "#f6e7c1"
pub const grass = "#55a56b"
pub const leaf = "#1d7052"
pub const tarmac = "#25283d"
pub const road = "#c9bc9d"
pub const shallows = "#a5efdc"
pub const lagoon = "#5fd6c8"
pub const cream = "#fbf5e6"
pub const paper = "#fffdf7"
pub const night = "#14162a"
pub const graphite = "#5d6078"
pub const shadow = "rgb(8 10 30 / 0.3)"
pub const coral = "#ff5d6c"
pub const gold = "#ffd23f"
pub const sky = "#62e6ff"
pub const lilac = "#d7a6ff"
pub const lime = "#a8ff4d"
pub const orange = "#ff7a00"

pub table shirt(team: Team) -> Str {
  :hibiscus   => coral
  :frangipani => gold
}

// What a memory is drawn in. `first` and `second` are for its two things, and `edge` goes round a
// name.
pub table Ground | first: Str | second: Str | plain: Str | landmark: Str | edge: Str {
  island         | sky        | lilac       | "white"    | shallows      | night
  print          | "#0873b8"  | "#8a2fd0"   | night      | leaf          | paper
}
