// One square metre of the cross-section.

// Stone and widths are measured in micrometres, so this much stone fills a cell.
pub const metre = 1_000_000

// The width of the narrowest crack.
pub const hairline = 8000

pub type Stone = Int where 0 <= it <= metre

pub type Kind =
  | outdoors
  | rock  // It lets no water through until it has worn away altogether.
  | crack
  | hollow  // All of its stone has gone.

pub data Cell { kind: Kind, stone: Stone }

pub const outdoors = Cell { kind: :outdoors, stone: 0 }
pub const rock = Cell { kind: :rock, stone: metre }
pub const hollow = Cell { kind: :hollow, stone: 0 }

pub fn crack(width: Stone) -> Cell { Cell { kind: :crack, stone: metre - width } }

// The width of the way that water has through this cell, which is 0 if it has none.
pub fn Cell.width(self) -> Stone {
  match @kind {
    :rock => 0
    :outdoors | :crack | :hollow => metre - @stone
  }
}

// Whether this is open space inside the hill.
pub fn Cell.is_open(self) -> Bool { @kind is :hollow }

pub fn Cell.wear_away(edit self, lost: Stone) {
  @stone -= lost
  if @stone == 0 { @kind = :hollow }
}

expect crack(hairline).width() == hairline and rock.width() == 0 and hollow.width() == metre
