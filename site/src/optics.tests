import ./layers { Diet, Record }

type Degrees = Int where 0 <= it <= 90

data Complex { re: F64, im: F64 = 0.0 }

fn Complex.times(self, other: Complex) -> Complex {
  Complex { re: @re * other.re - @im * other.im, im: @re * other.im + @im * other.re }
}

fn Complex.power(self) -> F64 { @re * @re + @im * @im }

// Airy's sum of the echoes between a boundary and all that lies below it.
fn echoes(boundary: F64, below: Complex) -> Complex {
  divisor = Complex { re: 1.0 + boundary * below.re, im: boundary * below.im }
  inverse = Complex { re: divisor.re / divisor.power(), im: -divisor.im / divisor.power() }
  Complex { re: boundary + below.re, im: below.im }.times(inverse)
}

// Rouard's method, which shares nothing with the matrices. It climbs from the deepest film to the
// surface, with Fresnel's equations at each boundary.
fn slow_share(shell: Shell, wavelength: F64, degrees: F64, is_across: Bool) -> F64 {
  var films: List<(F64, F64)> = [(1.5, 0.0)]
  for stack in [shell.outer, shell.inner] {
    half = F64(stack.picometers) / 2000.0
    for _ in 0..stack.count { films.extend([(1.58, half), (1.42, half)]) }
  }

  var amplitude = Complex { re: 0.0 }, lower = 1.5
  for (upper, thickness) in films.reversed() {
    upper_cosine = (degrees.to_radians().sin() / upper).asin().cos()
    lower_cosine = (degrees.to_radians().sin() / lower).asin().cos()
    near = upper * (if is_across { upper_cosine } else { lower_cosine })
    far = lower * (if is_across { lower_cosine } else { upper_cosine })
    delay = 2.0 * tau * upper * thickness * upper_cosine / wavelength
    turn = Complex { re: delay.cos(), im: delay.sin() }
    amplitude = echoes((near - far) / (near + far), amplitude).times(turn)
    lower = upper
  }

  amplitude.power()
}

test "the matrices agree with adding up every echo" (record: Record, diet: Diet, angle: Degrees) {
  shell = record.grow(diet)
  for sample, share in reflectance(shell, F64(angle)) {
    across = slow_share(shell, spectrum.wavelength(sample), F64(angle), true)
    along = slow_share(shell, spectrum.wavelength(sample), F64(angle), false)
    expect share.is_near((across + along) / 2.0, 1e-9)
    expect 0.0 <= share <= 1.0
  }
}

fn brightest(shell: Shell, degrees: F64) -> F64? {
  shares = reflectance(shell, degrees)
  spectrum.wavelength(try shares.find_where(share => shares.all(other => other <= share)))
}

test "a stack reflects three times its thickness, and a shorter wave when it's tilted" {
  shell = Record((10, 200), (10, 200)).grow(:oak)
  expect peak(shell.outer) == 600.0
  expect brightest(shell, 0.0) == 600.0

  // By Bragg's law, that's 600 * sqrt(1 - (sin 60° / 1.5)^2).
  expect brightest(shell, 60.0) == 490.0
}

test "more layers reflect more, as the formula for a quarter-wave mirror says" {
  count = each(2, 6, 12)
  at_600 = reflectance(Record((count, 200), (count, 200)).grow(:oak), 0.0)[44]
  expect at_600.is_near((F64(2 * count) * (1.58 / 1.42).ln()).tanh().powi(2), 0.005)
}
