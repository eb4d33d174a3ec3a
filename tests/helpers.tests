import lattice { Code, Codec }
import ./model { Model }

pub fn codec_of(model: Model) -> Codec {
  Codec.new(Code.new(model.dimension, model.generators), model.levels)
}
