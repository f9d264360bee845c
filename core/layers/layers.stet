// Checks a groom's layers, and applies them in order.
import parallel
import random
import splitmix
import ../guides/guides { Guides }
import ../partings/ground { Ground }
import ../problem { Problem }
import ../roots/roots { Roots }
import ../surface/walk { Site }
import ./clumping { Clump, Clumps }
import ./curling { Curl }
import ./hair { Hair }
import ./leading { Leader }
import ./trimming { Trim }
import ./windings { drawn_into }

pub type Layer = clump(Clump) | curl(Curl) | trim(Trim)

// One thing that's done to each strand. Most are layers that are ready to apply, and the numbers
// are their seeds.
type Stage = find_drawn_curl | clump(Clumps) | curl(Curl, u64) | trim(Trim, u64)

pub type Layers { stages: List<Stage> }

// A trim, and the seed from which it draws each strand's luck.
pub spec data Cut { trim: Trim, seed: u64 }

pub spec fn Layers.cuts(self) -> [Cut] { cuts_in(@stages) }

spec fn cuts_in(stages: [Stage]) -> [Cut] {
  last = stages.last() else return []
  earlier = cuts_in(stages[..stages.size - 1])
  if last is :trim(trim, seed) { earlier + [Cut { trim, seed }] } else { earlier }
}

// A groom's trims in order, without its other layers.
pub spec fn trims_in(layers: [Layer]) -> [Trim] {
  last = layers.last() else return []
  earlier = trims_in(layers[..layers.size - 1])
  if last is :trim(trim) { earlier + [trim] } else { earlier }
}

// Each trim's seed depends only on how many trims come before it.
pub spec fn seeded(trims: [Trim], seed: Int) -> [Cut] {
  trim = trims.last() else return []
  earlier = trims[..trims.size - 1]
  seeded(earlier, seed) + [Cut { trim, seed: draw(trim_state(seed, earlier.size)).value }]
}

spec fn trim_state(seed: Int, draws: Int) -> u64 {
  if draws <= 0 {
    draw(draw(u64.wrap(seed)).state).value
  } else {
    draw(trim_state(seed, draws - 1)).state
  }
}

spec data Draw { value: u64, state: u64 }

spec fn draw(before: u64) -> Draw {
  var state = before
  value = splitmix.next(edit state)
  Draw { value, state }
}

// What the trims leave of one strand's segments.
pub spec fn after_cuts(lengths: [F64], cuts: [Cut], rank: Size) -> [F64] {
  last = cuts.last() else return lengths
  last.trim.leaves(
    after_cuts(lengths, cuts[..cuts.size - 1], rank),
    random_fraction(last.seed, rank),
  )
}

pub fn Layers.new(
  layers: [Layer],
  seed: Int,
  ground: Ground,
  roots: Roots,
  guides: Guides,
) -> Layers {
  proved require guides.suit(ground)

  claim if succeeds { identical(result.cuts(), seeded(trims_in(layers), seed)) }

  // Each kind draws its own seeds, so that adding a curl doesn't change how a trim falls.
  var state = u64.wrap(seed)
  var curl_seeds = splitmix.next(edit state), trim_seeds = splitmix.next(edit state)

  // Only clumps need to know of a curl that was drawn into the guides. It's looked for first, since
  // a trim could leave too little to find it by.
  var ready = Layers { stages: [] }
  if layers.any(layer => layer is :clump(_)) { ready.stages.push(:find_drawn_curl) }

  for i, layer in layers {
    invariant identical(ready.cuts(), seeded(trims_in(layers[..i]), seed))
    invariant trim_seeds == trim_state(seed, trims_in(layers[..i]).size)

    stage: Stage = match layer {
      :clump(clump) if clump.is_valid() => {
        :clump(Clumps.new(clump, ready.leaders(clump.count, ground, roots, guides)))
      }
      :curl(curl) if curl.is_valid() => :curl(curl, splitmix.next(edit curl_seeds))
      :trim(trim) if trim.is_valid() => :trim(trim, splitmix.next(edit trim_seeds))
      :clump(_) | :curl(_) | :trim(_) => fail Problem.bad_layer(i)
    }

    ready.stages.push(stage)
  }

  ready
}

// How much of a strand goes into one turn of each curl, widest first.
pub fn turn_lengths(layers: [Layer]) -> List<F64> {
  curls =
    layers.filter_map(layer => if layer is :curl(curl) and curl.radius > 0.0 { curl } else { none })
  curls.sorted_by(curl => -curl.radius).map(curl => curl.turn_length())
}

// Grows the first strands through the layers so far. One that no guide reaches leads no clump.
fn Layers.leaders(self, count: Size, ground: Ground, roots: Roots, guides: Guides) -> List<Leader> {
  proved require guides.suit(ground)

  grown = parallel.filled_by(count, rank => @leader(rank, ground, roots, guides))
  grown.filter_map(leader => leader)
}

fn Layers.leader(self, rank: Size, ground: Ground, roots: Roots, guides: Guides) -> Leader? {
  proved require guides.suit(ground)

  root = Site.new(ground.surface, roots.spot(ground.surface, rank))
  var hair = Hair.new(try guides.blend(ground, root))
  @apply(edit hair, rank, root, ground, guides)
  Leader.new(root, hair)
}

pub fn Layers.apply(self, edit hair: Hair, rank: Size, root: Site, ground: Ground, guides: Guides) {
  claim identical(hair.curve.root, old hair.curve.root)
  claim identical(hair.curve.lengths(), after_cuts((old hair.curve).lengths(), @cuts(), rank))
  claim if guides.allow(old hair.influences, ground, root) {
    guides.allow(hair.influences, ground, root)
  }

  for i, stage in @stages {
    invariant identical(
      hair.curve.lengths(),
      after_cuts((old hair.curve).lengths(), cuts_in(@stages[..i]), rank),
    )

    match stage {
      :find_drawn_curl => hair.windings = drawn_into(hair.curve)
      :clump(clumps) => clumps.apply(edit hair, root, ground, guides)
      :curl(curl, seed) => curl.apply(edit hair, random_fraction(seed, rank))
      :trim(trim, seed) => trim.apply(edit hair, random_fraction(seed, rank))
    }
  }
}

fn random_fraction(seed: u64, rank: Size) -> F64 {
  var rng = random.stream(seed, rank)
  rng.float()
}
