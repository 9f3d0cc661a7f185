// The one way that tests make a tremor, or any other movement to and fro.
import math { tau }

// `amplitude` is how far it strays to either side.
pub data Rhythm { amplitude: Int, hertz: F64, phase: F64 }

pub fn Rhythm.new(amplitude: Int, hertz: F64, phase: F64 = 0.0) -> Rhythm {
  Rhythm { amplitude, hertz, phase }
}

pub fn Rhythm.at(self, seconds: F64) -> F64 {
  F64(@amplitude) * (tau * @hertz * seconds + @phase).sin()
}
