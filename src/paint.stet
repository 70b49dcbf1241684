// The colors of the picture.
import extra/tui

// Each part runs from 0 to 255.
pub data Paint { red: F64, green: F64, blue: F64 }

fn rgb(red: Int, green: Int, blue: Int) -> Paint {
  Paint { red: F64(red), green: F64(green), blue: F64(blue) }
}

pub const high_sky = rgb(104, 160, 218)
pub const low_sky = rgb(196, 220, 232)
pub const storm = rgb(88, 98, 118)
pub const raindrop = rgb(190, 208, 232)
pub const grass = rgb(92, 146, 66)
pub const hard_rock = rgb(140, 130, 116)
pub const soft_rock = rgb(184, 166, 134)
pub const dry_crack = rgb(92, 82, 72)
pub const darkness = rgb(22, 18, 24)
pub const rubble = rgb(178, 118, 78)
pub const calcite = rgb(255, 244, 214)
pub const dusk = rgb(20, 20, 44)
pub const lamplight = rgb(255, 214, 102)
pub const mark = rgb(255, 64, 208)
pub const stream = rgb(16, 76, 190)
pub const still_water = rgb(26, 72, 150)
pub const fresh_water = rgb(30, 170, 255)
pub const saturated_water = rgb(70, 140, 120)
pub const foam = rgb(240, 250, 255)

// Returns this color at an `amount` of 0 or less, and the other at 1 or more.
pub fn Paint.toward(self, other: Paint, amount: F64) -> Paint {
  share = amount.clamp(0.0, 1.0)
  Paint {
    red: @red + (other.red - @red) * share,
    green: @green + (other.green - @green) * share,
    blue: @blue + (other.blue - @blue) * share,
  }
}

pub fn Paint.color(self) -> tui.Color { :rgb(level(@red), level(@green), level(@blue)) }

// Coarse steps keep a slowly changing cell from being sent to the terminal in every frame.
fn level(part: F64) -> u8 { u8((part / 4.0).to_int_clamped(0, 63) * 4) }
