// The equation of state for dry air, from Lemmon, Jacobsen, Penoncello and Friend, "Thermodynamic
// Properties of Air and Mixtures of Nitrogen, Argon, and Oxygen", J. Phys. Chem. Ref. Data 29
// (2000). Densities here are in mol/L, and pressures are absolute, in bar.

const gas_constant = 0.0831451  // L bar / (mol K)
const reducing_kelvin = 132.6312
const reducing_density = 10.4477

// One term of the residual Helmholtz energy, n δ^i τ^j exp(-δ^l), where δ is the reduced density
// and τ the inverse of the reduced temperature. A term whose l is 0 has no exponential.
data Term { n: F64, i: Int, j: F64, l: Int = 0 }

const terms: List<Term> = [
  Term { n: 0.118160747229, i: 1, j: 0.0 },
  Term { n: 0.713116392079, i: 1, j: 0.33 },
  Term { n: -1.61824192067, i: 1, j: 1.01 },
  Term { n: 0.0714140178971, i: 2, j: 0.0 },
  Term { n: -0.0865421396646, i: 3, j: 0.0 },
  Term { n: 0.134211176704, i: 3, j: 0.15 },
  Term { n: 0.0112626704218, i: 4, j: 0.0 },
  Term { n: -0.0420533228842, i: 4, j: 0.2 },
  Term { n: 0.0349008431982, i: 4, j: 0.35 },
  Term { n: 0.000164957183186, i: 6, j: 1.35 },
  Term { n: -0.101365037912, i: 1, j: 1.6, l: 1 },
  Term { n: -0.17381369097, i: 3, j: 0.8, l: 1 },
  Term { n: -0.0472103183731, i: 5, j: 0.95, l: 1 },
  Term { n: -0.0122523554253, i: 6, j: 1.25, l: 1 },
  Term { n: -0.146629609713, i: 1, j: 3.6, l: 2 },
  Term { n: -0.0316055879821, i: 3, j: 6.0, l: 2 },
  Term { n: 0.000233594806142, i: 11, j: 3.25, l: 2 },
  Term { n: 0.0148287891978, i: 1, j: 3.5, l: 3 },
  Term { n: -0.00938782884667, i: 3, j: 15.0, l: 3 },
]

// Air at one temperature. Each weight is a term's n τ^j.
pub type Air { kelvin: F64, weights: List<F64> }

pub fn Air.new(celsius: F64) -> Air {
  kelvin = celsius + 273.15
  Air { kelvin, weights: terms.map(term => term.n * (reducing_kelvin / kelvin).pow(term.j)) }
}

// The pressure, divided by what an ideal gas would have at this density.
fn Air.compressibility(self, density: F64) -> F64 {
  delta = density / reducing_density
  var z = 1.0
  for at, term in terms {
    decay = if term.l == 0 { 0.0 } else { delta.powi(term.l) }
    z += @weights[at] * delta.powi(term.i) * (-decay).exp() * (F64(term.i) - F64(term.l) * decay)
  }

  z
}

fn Air.pressure(self, density: F64) -> F64 {
  density * gas_constant * @kelvin * @compressibility(density)
}

// Solves the equation for the density by Newton's method, starting from `guess`.
pub fn Air.density(self, pressure: F64, guess: F64) -> F64 {
  require 0.0 <= pressure <= 1001.0

  nudge = 1e-6
  var density = guess
  for _ in 0..50 {
    reached = @pressure(density)
    if (reached - pressure).abs() < 1e-9 { return density }
    density -= (reached - pressure) * nudge / (@pressure(density + nudge) - reached)
  }

  panic("the pressure of air rises smoothly with its density, so Newton's method converges")
}
