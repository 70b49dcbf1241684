// The colors of the picture.
import colors { ColorSupport }
import extra/tui

// What a paint stands for. A terminal with 16 or 256 colors shows it in one of that stuff's own
// shades, since the nearest of all its colors is often one that means something else.
pub type Stuff =
  | sky
  | dark
  | grass
  | bedrock
  | rubble
  | dripstone
  | water
  | light
  | mark
  | arrow
  | label
  | white

// Each part runs from 0 to 255.
pub data Paint { stuff: Stuff, red: F64, green: F64, blue: F64 }

fn rgb(stuff: Stuff, red: Int, green: Int, blue: Int) -> Paint {
  Paint { stuff, red: F64(red), green: F64(green), blue: F64(blue) }
}

pub const high_sky = rgb(:sky, 104, 160, 218)
pub const low_sky = rgb(:sky, 196, 220, 232)
pub const storm = rgb(:sky, 88, 98, 118)
pub const raindrop = rgb(:white, 190, 208, 232)
pub const grass = rgb(:grass, 92, 146, 66)
pub const hard_rock = rgb(:bedrock, 140, 130, 116)
pub const soft_rock = rgb(:bedrock, 184, 166, 134)
pub const dry_crack = rgb(:dark, 92, 82, 72)
pub const darkness = rgb(:dark, 22, 18, 24)
pub const rubble = rgb(:rubble, 178, 118, 78)
pub const calcite = rgb(:dripstone, 255, 244, 214)
const dusk = rgb(:dark, 20, 20, 44)
pub const lamplight = rgb(:light, 255, 214, 102)
pub const mark = rgb(:mark, 255, 64, 208)
pub const arrow = rgb(:arrow, 16, 76, 190)
pub const label = Paint { ..arrow, stuff: :label }
pub const chosen_label = Paint { ..lamplight, stuff: :white }
pub const still_water = rgb(:water, 26, 72, 150)
pub const fresh_water = rgb(:water, 30, 170, 255)
pub const saturated_water = rgb(:water, 70, 140, 120)
pub const foam = rgb(:white, 240, 250, 255)

// Returns this color at an `amount` of 0 or less, and the other at 1 or more. It's the same stuff.
pub fn Paint.toward(self, other: Paint, amount: F64) -> Paint {
  share = amount.clamp(0.0, 1.0)
  Paint {
    stuff: @stuff,
    red: @red + (other.red - @red) * share,
    green: @green + (other.green - @green) * share,
    blue: @blue + (other.blue - @blue) * share,
  }
}

// This has the color that `toward` gives, but it's whichever stuff there's more of.
pub fn Paint.mixed_with(self, other: Paint, amount: F64) -> Paint {
  Paint { ..@toward(other, amount), stuff: if amount > 0.5 { other.stuff } else { @stuff } }
}

pub fn Paint.at_dusk(self) -> Paint { @toward(dusk, 0.45) }

pub fn has_color(palette: ColorSupport) -> Bool { palette is not :plain | :no_color }
pub fn has_few_colors(palette: ColorSupport) -> Bool { palette is :ansi16 | :ansi256 }

pub fn Paint.color(self, palette: ColorSupport) -> tui.Color {
  match palette {
    :ansi16 => :numbered(@shade().of_16)
    :ansi256 => :numbered(@shade().of_256)
    :true_color | :no_color | :plain => :rgb(level(@red), level(@green), level(@blue))
  }
}

pub fn style(ink: Paint, paper: Paint, palette: ColorSupport) -> tui.Style {
  tui.Style { color: ink.color(palette), background: paper.color(palette) }
}

// Coarse steps keep a slowly changing cell from being sent to the terminal in every frame.
fn level(part: F64) -> u8 { u8((part / 4.0).to_int_clamped(0, 63) * 4) }

// The terminal's colors for the paints that are near this one.
data Shade { near: Paint, of_256: u8, of_16: u8 }

fn shade(near: Paint, of_256: u8, of_16: u8) -> Shade { Shade { near, of_256, of_16 } }

const shades: List<Shade> = [
  // Blues.
  shade(high_sky, 111, 4),
  shade(high_sky.toward(storm, 0.7), 68, 4),

  // Grays, since no other color has enough shades of one hue.
  shade(soft_rock, 246, 8),
  shade(hard_rock.toward(soft_rock, 0.5), 245, 8),
  shade(hard_rock, 244, 8),
  shade(soft_rock.at_dusk(), 242, 8),
  shade(hard_rock.at_dusk(), 240, 8),
  shade(hard_rock.toward(darkness, 0.7), 239, 8),

  // Cyan, sea green and navy, which all keep clear of the sky's blues.
  shade(fresh_water.toward(foam, 0.35), 51, 14),
  shade(fresh_water, 45, 14),
  shade(fresh_water.at_dusk(), 38, 14),
  shade(saturated_water, 36, 6),
  shade(saturated_water.at_dusk(), 30, 6),
  shade(still_water, 19, 6),
  shade(still_water.at_dusk(), 18, 6),

  shade(grass, 70, 2),
  shade(grass.at_dusk(), 28, 2),
  shade(rubble, 130, 1),
  shade(rubble.at_dusk(), 94, 1),
  shade(calcite, 230, 15),
  shade(calcite.at_dusk(), 187, 15),
  shade(dry_crack, 235, 0),
  shade(darkness, 233, 0),
  shade(lamplight, 221, 11),
  shade(mark, 206, 13),
  shade(arrow, 17, 15),
  shade(label, 17, 4),
  shade(chosen_label, 231, 15),
  shade(foam, 231, 15),
  shade(raindrop, 153, 7),
]

const shades_by_stuff: List<List<Shade>> =
  Stuff.all.map(stuff => shades.filter(other => other.near.stuff == stuff))

fn Paint.shade(self) -> Shade {
  nearest = shades_by_stuff[Int(@stuff)].min_by(other => @squared_distance(other.near))
  nearest else panic("every stuff has a shade")
}

fn Paint.squared_distance(self, other: Paint) -> F64 {
  (@red - other.red).powi(2) + (@green - other.green).powi(2) + (@blue - other.blue).powi(2)
}

test "any paint is shown in a shade of its own stuff" (stuff: Stuff, parts: (u8, u8, u8)) {
  expect rgb(stuff, parts.0, parts.1, parts.2).shade().near.stuff == stuff
}
