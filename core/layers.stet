// Checks a groom's layers, and applies them in order.
import parallel
import random
import splitmix
import ./clumping { Clump, Clumps, Leader }
import ./curling { Curl }
import ./curve { is_only_bent }
import ./ground { Ground }
import ./guides { Blend, Guides }
import ./problem { Problem }
import ./roots { Roots }
import ./trimming { Trim }
import ./walk { Site }

pub type Layer = clump(Clump) | curl(Curl) | trim(Trim)

// A layer that's ready to apply. The numbers are seeds.
type Stage = clump(Clumps) | curl(Curl, u64) | trim(Trim, u64)

pub type Layers { stages: List<Stage> }

pub fn Layers.new(
  layers: [Layer],
  seed: Int,
  ground: Ground,
  roots: Roots,
  guides: Guides,
) -> Layers {
  proved require guides.suit(ground)

  // Each kind draws its own seeds, so that adding a curl doesn't change how a trim falls.
  var state = u64.wrap(seed)
  var curl_seeds = splitmix.next(edit state), trim_seeds = splitmix.next(edit state)
  var ready = Layers { stages: [] }
  for i, layer in layers {
    stage: Stage = match layer {
      :clump(clump) if clump.is_valid() => {
        :clump(Clumps.new(clump, ready.leaders(clump.count, ground, roots, guides)))
      }
      :curl(curl) if curl.is_valid() => :curl(curl, splitmix.next(edit curl_seeds))
      :trim(trim) if trim.is_valid() => :trim(trim, splitmix.next(edit trim_seeds))
      :clump(_) | :curl(_) | :trim(_) => fail Problem.bad_layer(i)
    }

    ready.stages.push(stage)
  }

  ready
}

// Grows the first strands through the layers so far. One that no guide reaches leads no clump.
fn Layers.leaders(self, count: Size, ground: Ground, roots: Roots, guides: Guides) -> List<Leader> {
  proved require guides.suit(ground)

  grown = parallel.filled_by(count, rank => @leader(rank, ground, roots, guides))
  grown.filter_map(leader => leader)
}

fn Layers.leader(self, rank: Size, ground: Ground, roots: Roots, guides: Guides) -> Leader? {
  proved require guides.suit(ground)

  root = Site.new(ground.surface, roots.spot(ground.surface, rank))
  var blend = try guides.blend(ground, root)
  @apply(edit blend, rank, root, ground, guides)
  Leader { root, blend }
}

pub fn Layers.apply(
  self,
  edit blend: Blend,
  rank: Size,
  root: Site,
  ground: Ground,
  guides: Guides,
) {
  claim identical(blend.curve.root, old blend.curve.root)
  claim if not @stages.any(stage => stage is :trim(_, _)) {
    is_only_bent(old blend.curve, blend.curve)
  }

  claim if guides.allow(old blend.influences, ground, root) {
    guides.allow(blend.influences, ground, root)
  }

  for stage in @stages {
    match stage {
      :clump(clumps) => clumps.apply(edit blend, root, ground, guides)
      :curl(curl, seed) => curl.apply(edit blend.curve, random_fraction(seed, rank))
      :trim(trim, seed) => trim.apply(edit blend.curve, random_fraction(seed, rank))
    }
  }
}

fn random_fraction(seed: u64, rank: Size) -> F64 {
  var rng = random.stream(seed, rank)
  rng.float()
}
