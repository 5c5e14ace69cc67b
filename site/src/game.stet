// The dive that's being played.
import ./rules/depths { Dive }
import ./rules/generator { generate }

pub var dive = Dive {}
pub live puzzle = generate(@dive)
