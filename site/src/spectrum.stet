// Light is sampled every 5 nanometers, from violet to the edge of the infrared.
pub const shortest = 380.0
pub const longest = 780.0
pub const sample_count = 81

// One value for each sample.
pub type Spectrum = List<F64>

pub fn wavelength(sample: Int) -> F64 {
  shortest + (longest - shortest) * F64(sample) / F64(sample_count - 1)
}

pub fn sampled(value_at: fn(F64) -> F64) -> Spectrum {
  List.filled_by(sample_count, sample => value_at(wavelength(sample)))
}

// A bell curve of height 1, which may be wider on one side than on the other.
pub fn bell(nanometers: F64, peak: F64, width_below: F64, width_above: F64) -> F64 {
  width = if nanometers < peak { width_below } else { width_above }
  (-0.5 * ((nanometers - peak) / width).powi(2)).exp()
}

expect wavelength(0) == 380.0 and wavelength(1) == 385.0 and wavelength(80) == 780.0
