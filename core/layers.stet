// Checks a groom's layers, and applies them in order.
import random
import splitmix
import ./curling { Curl }
import ./guides { Blend }
import ./problem { Problem }
import ./trimming { Trim }

pub type Layer = curl(Curl) | trim(Trim)

// A layer that's ready to apply. The numbers are seeds.
type Stage = curl(Curl, u64) | trim(Trim, u64)

pub type Layers { stages: List<Stage> }

pub fn Layers.new(layers: [Layer], seed: Int) -> Layers {
  // Each kind draws its own seeds, so that adding a curl doesn't change how a trim falls.
  var state = u64.wrap(seed)
  var curl_seeds = splitmix.next(edit state), trim_seeds = splitmix.next(edit state)
  var stages = List<Stage>()
  for i, layer in layers {
    stages.push(match layer {
      :curl(curl) if curl.is_valid() => :curl(curl, splitmix.next(edit curl_seeds))
      :trim(trim) if trim.is_valid() => :trim(trim, splitmix.next(edit trim_seeds))
      :curl(_) | :trim(_) => fail Problem.bad_layer(i)
    })
  }

  Layers { stages }
}

pub fn Layers.apply(self, edit blend: Blend, rank: Size) {
  for stage in @stages {
    match stage {
      :curl(curl, seed) => curl.apply(edit blend.curve, random_fraction(seed, rank))
      :trim(trim, seed) => trim.apply(edit blend.curve, random_fraction(seed, rank))
    }
  }
}

fn random_fraction(seed: u64, rank: Size) -> F64 {
  var rng = random.stream(seed, rank)
  rng.float()
}
