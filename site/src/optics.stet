// How much light a shell reflects, by the transfer-matrix method for thin films.
//
// Each layer is a dense film on an airy film of the same thickness. The stacks lie in clear chitin,
// whose surface bends light without reflecting any, and what passes through them is lost.
import math { tau }
import ./layers { GrownStack, Shell }
import ./spectrum { Spectrum }

// These are refractive indexes.
const dense = 1.58
const airy = 1.42
const chitin = 1.5

type Polarization = across | along

// `sine` is that of the angle in the air, from which Snell's law gives the angle in each film.
data Ray { wavelength: F64, sine: F64, polarization: Polarization }

fn Ray.cosine_in(self, index: F64) -> F64 { (1.0 - (@sine / index).powi(2)).sqrt() }

fn Ray.admittance_in(self, index: F64) -> F64 {
  match @polarization {
    :across => index * @cosine_in(index)
    :along => index / @cosine_in(index)
  }
}

// The matrix [a, ib; ic, d]. Films that absorb nothing keep that form, so four reals are enough.
data Transfer { a: F64 = 1.0, b: F64 = 0.0, c: F64 = 0.0, d: F64 = 1.0 }

fn Transfer.over(self, below: Transfer) -> Transfer {
  Transfer {
    a: @a * below.a - @b * below.c,
    b: @a * below.b + @b * below.d,
    c: @c * below.a + @d * below.c,
    d: @d * below.d - @c * below.b,
  }
}

fn through_film(ray: Ray, index: F64, thickness: F64) -> Transfer {
  phase = tau * index * thickness * ray.cosine_in(index) / ray.wavelength
  admittance = ray.admittance_in(index)
  (sine, cosine) = (phase.sin(), phase.cos())
  Transfer { a: cosine, b: sine / admittance, c: sine * admittance, d: cosine }
}

fn through_stack(ray: Ray, stack: GrownStack) -> Transfer {
  half = stack.nanometers() / 2.0
  layer = through_film(ray, dense, half).over(through_film(ray, airy, half))
  var whole = Transfer {}
  for _ in 0..stack.count { whole = whole.over(layer) }
  whole
}

fn reflected_share(shell: Shell, ray: Ray) -> F64 {
  Transfer { a, b, c, d } = through_stack(ray, shell.outer).over(through_stack(ray, shell.inner))
  around = ray.admittance_in(chitin)
  reflected = (a - d).powi(2) + (b * around - c / around).powi(2)
  arriving = (a + d).powi(2) + (b * around + c / around).powi(2)
  reflected / arriving
}

// The share of unpolarized light that's reflected, for a view that's `degrees` from face on.
pub fn reflectance(shell: Shell, degrees: F64) -> Spectrum {
  sine = degrees.to_radians().sin()
  spectrum.sampled(wavelength => {
    across = reflected_share(shell, Ray { wavelength, sine, polarization: :across })
    along = reflected_share(shell, Ray { wavelength, sine, polarization: :along })
    (across + along) / 2.0
  })
}

// The wavelength that a stack reflects best when it's seen face on.
pub fn peak(stack: GrownStack) -> F64 { (dense + airy) * stack.nanometers() }
