// One square metre of the cross-section.

// Stone and widths are measured in micrometres, so this much stone fills a cell.
pub const metre = 1_000_000

// The width of the narrowest crack.
pub const hairline = 8000

// Water gets through a heap of rubble as it would through a crack this wide.
const rubble_gaps = metre / 4

// Dripstone never quite seals a passage, so water always keeps its way to the river.
pub const most_dripstone = metre - hairline

// Less than this is only a stain.
pub const visible_dripstone = metre / 10

pub type Stone = Int where 0 <= it <= metre

pub type Kind =
  | outdoors
  | rock  // It lets no water through until it has worn away altogether.
  | crack
  | hollow  // All of its stone has gone.
  | rubble
  | stalactite
  | stalagmite

pub data Cell { kind: Kind, stone: Stone }

pub const outdoors = Cell { kind: :outdoors, stone: 0 }
pub const rock = Cell { kind: :rock, stone: metre }
pub const hollow = Cell { kind: :hollow, stone: 0 }

pub fn crack(width: Stone) -> Cell { Cell { kind: :crack, stone: metre - width } }

// The width of the way that water has through this cell, which is 0 if it has none.
pub fn Cell.width(self) -> Stone {
  match @kind {
    :rock => 0
    :rubble => max(metre - @stone, rubble_gaps)
    :outdoors | :crack | :hollow | :stalactite | :stalagmite => metre - @stone
  }
}

pub fn Cell.is_bedrock(self) -> Bool { @kind is :rock | :crack }
pub fn Cell.is_dripstone(self) -> Bool { @kind is :stalactite | :stalagmite }
pub fn Cell.is_decorated(self) -> Bool { @is_dripstone() and @stone >= visible_dripstone }
pub fn Cell.is_filled(self) -> Bool { @is_dripstone() and @stone >= most_dripstone }

// All of its stone has gone, and dripstone hasn't filled it.
pub spec fn is_open_space(here: Cell) -> Bool {
  here.kind is :hollow or (here.kind is :stalactite | :stalagmite and here.stone < 992_000)
}

// Whether this is open space inside the hill. A person can get past dripstone until it fills the
// cell.
pub fn Cell.is_open(self) -> Bool { @kind is :hollow or (@is_dripstone() and not @is_filled()) }

pub fn Cell.wear_away(edit self, lost: Stone) {
  @stone -= lost
  if @stone == 0 { @kind = :hollow }
}

expect crack(hairline).width() == hairline and rock.width() == 0 and hollow.width() == metre
