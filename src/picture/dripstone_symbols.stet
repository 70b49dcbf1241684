// The symbol for the dripstone in a character.
import ../cell { Cell }
import ../grid { Spot }
import ../hill { Hill }

// Only its color tells ┃ from a wide crack, so a pillar has another shape without color.
pub table Symbol   | in_color: Char | colorless: Char {
  small_stalactite | '▾'            | '▾'
  small_stalagmite | '▴'            | '▴'
  stalactite       | '▼'            | '▼'
  stalagmite       | '▲'            | '▲'
  pillar           | '┃'            | '║'
}

// It's none if there's too little dripstone in this character to see.
pub fn symbol_in(land: Hill, top: Spot, bottom: Spot) -> Symbol? {
  if top != bottom { return symbol_for([land.cell(top), land.cell(bottom)]) }

  // A stretched cell counts once, so that its dripstone looks no larger. But a pillar takes two
  // cells, so it's found with the one that shares its character at the hill's own size.
  partner = if top.y % 2 == 0 { top.below() } else { top.above() }
  if symbol_for([land.cell(top), land.cell(partner)]) is some(:pillar) { return :pillar }
  symbol_for([land.cell(top)])
}

fn symbol_for(cells: [Cell]) -> Symbol? {
  hanging = cells.sum(part => if part.kind is :stalactite { Int(part.stone) } else { 0 })
  standing = cells.sum(part => if part.kind is :stalagmite { Int(part.stone) } else { 0 })
  match (hanging + standing) / cell.visible_dripstone {
    0 => none
    1..=4 => if hanging > standing { :small_stalactite } else { :small_stalagmite }
    5..=16 => if hanging > standing { :stalactite } else { :stalagmite }
    else => :pillar
  }
}
