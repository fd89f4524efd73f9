import random
import ../brief { Loom }
import ../floats { FloatLimits }
import ../samples { random_grid, twill_cloth, unprotected }

fn every_twill(brief: Brief) -> List<Grid> {
  Brief { design, max_float, loom, .. } = brief
  var cloths = List<Grid>()
  for over in 1..=min(max_float.warp, max_float.weft) {
    for under in 1..=min(max_float.warp, max_float.weft) {
      if over + under > loom.shafts or over + under > loom.pedals { continue }
      for start in 0..over + under {
        for is_left in [true, false] {
          cloths.push(twill_cloth(design.height(), design.width, (over, under), start, is_left))
        }
      }
    }
  }

  cloths
}

test "the nearest twill is as good as weaving every one" (seed: u32) {
  var rng = random.new(seed)
  (height, width, density) = (rng.between(1, 9), rng.between(1, 9), rng.float())
  brief = Brief {
    design: random_grid(edit rng, height, width, density),
    protected: random_grid(edit rng, height, width, 0.1),
    max_float: FloatLimits { warp: rng.between(1, 6), weft: rng.between(1, 6) },
    loom: Loom { shafts: rng.between(1, 9), pedals: rng.between(1, 9) },
  }

  cloths = every_twill(brief)
  found = nearest(brief) else {
    expect cloths.is_empty()
    return
  }

  expect cloths.has(found)
  changes = brief.design.differences(found)
  for other in cloths.map(cloth => brief.design.differences(cloth)) {
    if other.overlaps(brief.protected) { continue }
    expect not changes.overlaps(brief.protected) and changes.marked_count() <= other.marked_count()
  }
}

test "a twill may take all of the largest loom" {
  cloth = twill_cloth(70, 70, each((1, 63), (32, 32), (63, 1)), 63, each(true, false))
  expect nearest(unprotected(cloth, 64, 64, Int.max_value())) == cloth
}
