// The two laws of the water: how it divides, and how much it dissolves.
import ./cell { Stone }

pub type Amount = Int where 0 <= it <= 1_000_000_000

// `hunger` is how much more stone the water can hold, so it's 0 once the water is saturated.
pub data Water { volume: Amount = 0, hunger: Amount = 0 }

// The stone that one unit of fresh water can hold.
pub const solubility = 14

pub fn fresh(volume: Amount) -> Water { Water { volume, hunger: volume * solubility } }

pub fn Water.mix(edit self, other: Water) {
  claim @volume == old @volume + other.volume and @hunger == old @hunger + other.hunger

  @volume += other.volume
  @hunger += other.hunger
}

// A way out of a cell. Its drop is how far the water level falls along it, in micrometres, and is
// negative if it leads uphill.
pub data Way { width: Width, drop: Drop }

// In hundredths of a millimetre.
pub type Width = Int where 0 <= it <= 100_000

// The levels of two neighbors never differ by much more than a metre.
pub type Drop = Int where it.abs() <= 100_000_000

pub type Weight = Int where 0 <= it <= 1_000_000_000_000_000_000

// How strongly a way draws water. It goes by the square of the width, which is what lets a wide
// crack steal from a narrow one.
pub fn Way.pull(self) -> Weight {
  claim result == if @drop > 0 { @width * @width * @drop } else { 0 }

  @width * @width * max(@drop, 0)
}

// Whether `share` is `total * part / whole`, rounded up or down.
pub spec fn is_in_proportion(share: Int, total: Int, part: Int, whole: Int) -> Bool {
  (share - 1) * whole < total * part < (share + 1) * whole
}

// Rounds the running total and not each share, so that the shares add up.
fn apportion(total: Amount, weights: [Weight; 4]) -> [Amount; 4] {
  require weights.sum() > 0
  claim result.sum() == total
  claim every i in 0..4 {
    is_in_proportion(result[i], total, weights[i], weights.sum())
  }

  [a, b, c, d] = weights
  whole = a + b + c + d
  first = total.mul_div(a, whole, :floor) else never
  second = total.mul_div(a + b, whole, :floor) else never
  third = total.mul_div(a + b + c, whole, :floor) else never
  [first, second - first, third - second, total - third]
}

// Returns the water that leaves by each way.
pub fn Water.divide(self, ways: [Way; 4]) -> [Water; 4] {
  require @volume > 0
  require ways.any(way => way.width > 0 and way.drop > 0)

  // Nothing is lost or made, and the water gets no fresher.
  claim result.sum(part => part.volume) == @volume
  claim result.sum(part => part.hunger) == @hunger

  // Each way gets its due, and every part is as fresh as the whole.
  claim every i in 0..4 {
    is_in_proportion(result[i].volume, @volume, ways[i].pull(), ways.sum(way => way.pull()))
  }

  claim every i in 0..4 {
    is_in_proportion(result[i].hunger, @hunger, result[i].volume, @volume)
  }

  // None goes uphill, along the level or through solid rock.
  claim every i in 0..4 {
    if ways[i].drop <= 0 or ways[i].width == 0 { result[i] == Water {} }
  }

  volumes = apportion(@volume, [ways[0].pull(), ways[1].pull(), ways[2].pull(), ways[3].pull()])
  hungers = apportion(@hunger, [volumes[0], volumes[1], volumes[2], volumes[3]])
  [
    Water { volume: volumes[0], hunger: hungers[0] },
    Water { volume: volumes[1], hunger: hungers[1] },
    Water { volume: volumes[2], hunger: hungers[2] },
    Water { volume: volumes[3], hunger: hungers[3] },
  ]
}

// Returns how much of this stone dissolves. `contact` is the volume of water that touches it, so a
// trickle is soon saturated, while a torrent stays fresh for a long way.
pub fn Water.dissolve(edit self, stone: Stone, contact: Amount) -> Stone {
  // Saturated water dissolves nothing, and other water always dissolves some of what it touches.
  claim (result > 0) == (old @hunger > 0 and stone > 0 and contact > 0)

  // It takes no more than it can hold or than there is, and carries all that it takes.
  claim result <= old @hunger and result <= stone
  claim @hunger == old @hunger - result and @volume == old @volume

  if contact == 0 { return 0 }
  taken = min((@hunger * contact).ceil_div(@volume + contact), stone)
  @hunger -= taken
  taken
}
