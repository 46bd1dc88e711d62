// How much light a shell reflects, by the transfer-matrix method for thin films.
//
// Each layer is a dense film on an airy film of the same thickness. The stacks lie in clear chitin,
// whose surface bends light without reflecting any, and what passes through them is lost.
import math { tau }
import ./layers { GrownStack, LayerCount, Shell }
import ./spectrum { Spectrum }

// These are refractive indexes.
const dense = 1.58
const airy = 1.42
const chitin = 1.5

type Polarization = across | along

// A material, and the cosine of the angle at which light crosses it.
data Medium { index: F64, cosine: F64 }

// `degrees` is the angle in the air, from which Snell's law gives the angle inside.
fn Medium.new(index: F64, degrees: F64) -> Medium {
  Medium { index, cosine: (1.0 - (degrees.to_radians().sin() / index).powi(2)).sqrt() }
}

fn Medium.admittance(self, polarization: Polarization) -> F64 {
  match polarization {
    :across => @index * @cosine
    :along => @index / @cosine
  }
}

// The sine and cosine are of the phase that a wave gains in the film, however it's polarized.
data Film { medium: Medium, sine: F64, cosine: F64 }

fn Medium.film(self, stack: GrownStack, wavelength: F64) -> Film {
  phase = tau * @index * (stack.nanometers() / 2.0) * @cosine / wavelength
  Film { medium: self, sine: phase.sin(), cosine: phase.cos() }
}

// The matrix [a, ib; ic, d]. Films that absorb nothing keep that form, so four reals are enough.
data Transfer { a: F64, b: F64, c: F64, d: F64 }

fn Transfer.over(self, below: Transfer) -> Transfer {
  Transfer {
    a: @a * below.a - @b * below.c,
    b: @a * below.b + @b * below.d,
    c: @c * below.a + @d * below.c,
    d: @d * below.d - @c * below.b,
  }
}

fn through_film(film: Film, polarization: Polarization) -> Transfer {
  admittance = film.medium.admittance(polarization)
  Transfer { a: film.cosine, b: film.sine / admittance, c: film.sine * admittance, d: film.cosine }
}

fn through_stack(films: (Film, Film), count: LayerCount, polarization: Polarization) -> Transfer {
  layer = through_film(films.0, polarization).over(through_film(films.1, polarization))

  // By Abelès' formula, a power of the layer's matrix needs only two Chebyshev polynomials.
  var previous = 0.0, latest = 1.0
  for _ in 1..count {
    next = (layer.a + layer.d) * latest - previous
    previous = latest
    latest = next
  }

  Transfer {
    a: layer.a * latest - previous,
    b: layer.b * latest,
    c: layer.c * latest,
    d: layer.d * latest - previous,
  }
}

// `around` is the admittance of what lies above and below.
fn Transfer.reflected_share(self, around: F64) -> F64 {
  reflected = (@a - @d).powi(2) + (@b * around - @c / around).powi(2)
  arriving = (@a + @d).powi(2) + (@b * around + @c / around).powi(2)
  reflected / arriving
}

// The share of unpolarized light that's reflected, for a view that's `degrees` from face on.
pub fn reflectance(shell: Shell, degrees: F64) -> Spectrum {
  (upper, lower, around) = (Medium(dense, degrees), Medium(airy, degrees), Medium(chitin, degrees))
  spectrum.sampled(wavelength => {
    outer = (upper.film(shell.outer, wavelength), lower.film(shell.outer, wavelength))
    inner = (upper.film(shell.inner, wavelength), lower.film(shell.inner, wavelength))
    var total = 0.0
    for polarization in Polarization.all {
      total += through_stack(outer, shell.outer.count, polarization)
        .over(through_stack(inner, shell.inner.count, polarization))
        .reflected_share(around.admittance(polarization))
    }

    total / 2.0
  })
}

// The wavelength that a stack reflects best when it's seen face on.
pub fn peak(stack: GrownStack) -> F64 { (dense + airy) * stack.nanometers() }
