// Checks a groom's layers, and applies them in order.
import parallel
import random
import splitmix
import ../guides/guides { Blend, Guides }
import ../partings/ground { Ground }
import ../problem { Problem }
import ../roots/roots { Roots }
import ../surface/walk { Site }
import ./clumping { Clump, Clumps }
import ./curling { Curl }
import ./leading { Leader }
import ./trimming { Trim }
import ./windings { drawn_into }

pub type Layer = clump(Clump) | curl(Curl) | trim(Trim)

// A layer that's ready to apply. The numbers are seeds.
type Stage = clump(Clumps) | curl(Curl, u64) | trim(Trim, u64)

// `has_clump` is of all the groom's layers, even while leaders are grown through the first few.
pub type Layers { stages: List<Stage>, has_clump: Bool }

// A trim, and the seed from which it draws each strand's luck.
pub spec data Cut { trim: Trim, seed: u64 }

pub spec fn Layers.cuts(self) -> [Cut] { cuts_in(@stages) }

spec fn cuts_in(stages: [Stage]) -> [Cut] {
  last = stages.last() else return []
  earlier = cuts_in(stages[..stages.size - 1])
  if last is :trim(trim, seed) { earlier + [Cut { trim, seed }] } else { earlier }
}

// A groom's trims in order, without its other layers.
pub spec fn trims_in(layers: [Layer]) -> [Trim] {
  last = layers.last() else return []
  earlier = trims_in(layers[..layers.size - 1])
  if last is :trim(trim) { earlier + [trim] } else { earlier }
}

// Each trim's seed depends only on how many trims come before it.
pub spec fn seeded(trims: [Trim], seed: Int) -> [Cut] {
  trim = trims.last() else return []
  earlier = trims[..trims.size - 1]
  seeded(earlier, seed) + [Cut { trim, seed: draw(trim_state(seed, earlier.size)).value }]
}

spec fn trim_state(seed: Int, draws: Int) -> u64 {
  if draws <= 0 {
    draw(draw(u64.wrap(seed)).state).value
  } else {
    draw(trim_state(seed, draws - 1)).state
  }
}

spec data Draw { value: u64, state: u64 }

spec fn draw(before: u64) -> Draw {
  var state = before
  value = splitmix.next(edit state)
  Draw { value, state }
}

// What the trims leave of one strand's segments.
pub spec fn after_cuts(lengths: [F64], cuts: [Cut], rank: Size) -> [F64] {
  last = cuts.last() else return lengths
  last.trim.leaves(
    after_cuts(lengths, cuts[..cuts.size - 1], rank),
    random_fraction(last.seed, rank),
  )
}

pub fn Layers.new(
  layers: [Layer],
  seed: Int,
  ground: Ground,
  roots: Roots,
  guides: Guides,
) -> Layers {
  proved require guides.suit(ground)

  claim if succeeds { identical(result.cuts(), seeded(trims_in(layers), seed)) }

  // Each kind draws its own seeds, so that adding a curl doesn't change how a trim falls.
  var state = u64.wrap(seed)
  var curl_seeds = splitmix.next(edit state), trim_seeds = splitmix.next(edit state)
  var ready = Layers { stages: [], has_clump: layers.any(layer => layer is :clump(_)) }
  for i, layer in layers {
    invariant identical(ready.cuts(), seeded(trims_in(layers[..i]), seed))
    invariant trim_seeds == trim_state(seed, trims_in(layers[..i]).size)

    stage: Stage = match layer {
      :clump(clump) if clump.is_valid() => {
        :clump(Clumps.new(clump, ready.leaders(clump.count, ground, roots, guides)))
      }
      :curl(curl) if curl.is_valid() => :curl(curl, splitmix.next(edit curl_seeds))
      :trim(trim) if trim.is_valid() => :trim(trim, splitmix.next(edit trim_seeds))
      :clump(_) | :curl(_) | :trim(_) => fail Problem.bad_layer(i)
    }

    ready.stages.push(stage)
  }

  ready
}

// How much of a strand goes into one turn of each curl, widest first.
pub fn turn_lengths(layers: [Layer]) -> List<F64> {
  curls =
    layers.filter_map(layer => if layer is :curl(curl) and curl.radius > 0.0 { curl } else { none })
  curls.sorted_by(curl => -curl.radius).map(curl => curl.turn_length())
}

// Grows the first strands through the layers so far. One that no guide reaches leads no clump.
fn Layers.leaders(self, count: Size, ground: Ground, roots: Roots, guides: Guides) -> List<Leader> {
  proved require guides.suit(ground)

  grown = parallel.filled_by(count, rank => @leader(rank, ground, roots, guides))
  grown.filter_map(leader => leader)
}

fn Layers.leader(self, rank: Size, ground: Ground, roots: Roots, guides: Guides) -> Leader? {
  proved require guides.suit(ground)

  root = Site.new(ground.surface, roots.spot(ground.surface, rank))
  var blend = try guides.blend(ground, root)
  @apply(edit blend, rank, root, ground, guides)
  Leader.new(root, blend)
}

pub fn Layers.apply(
  self,
  edit blend: Blend,
  rank: Size,
  root: Site,
  ground: Ground,
  guides: Guides,
) {
  claim identical(blend.curve.root, old blend.curve.root)
  claim identical(blend.curve.lengths(), after_cuts((old blend.curve).lengths(), @cuts(), rank))
  claim if guides.allow(old blend.influences, ground, root) {
    guides.allow(blend.influences, ground, root)
  }

  // Only a clump needs this, but a trim could leave too little of the curl to find it by.
  if @has_clump { blend.windings = drawn_into(blend.curve) }

  for i, stage in @stages {
    invariant identical(
      blend.curve.lengths(),
      after_cuts((old blend.curve).lengths(), cuts_in(@stages[..i]), rank),
    )

    match stage {
      :clump(clumps) => clumps.apply(edit blend, root, ground, guides)
      :curl(curl, seed) =>
        curl.apply(edit blend.curve, edit blend.windings, random_fraction(seed, rank))
      :trim(trim, seed) => {
        trim.apply(edit blend.curve, random_fraction(seed, rank))
        blend.windings.truncate(blend.curve.segments.size)
      }
    }
  }
}

fn random_fraction(seed: u64, rank: Size) -> F64 {
  var rng = random.stream(seed, rank)
  rng.float()
}
