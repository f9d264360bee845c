// A strand on its way through the layers.
import ../curves/curve { Curve }
import ../curves/ruler { Ruler }
import ../guides/guides { Blend, Influence }
import ./windings { Winding }

pub data Hair {
  curve: Curve,
  influences: List<Influence>,
  // Its curl, if it has one, as a winding for each segment.
  windings: List<Winding>? = none,
  // The curve that all of its clump follows, if it has joined one.
  clump_path: Frozen<Ruler>? = none,
}

pub fn Hair.new(take blend: Blend) -> Hair {
  Hair { curve: blend.curve, influences: blend.influences }
}
