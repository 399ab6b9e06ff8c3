// Student's t distribution, for any degrees of freedom from 1 up, whole or not.
import math

const confidence = 0.95

// Returns how many standard errors noise stays within, 19 times out of 20.
//
// With t = sqrt(freedom) * tan(angle), the density is a power of cos(angle). Its integral is
// concave, so Newton's method climbs to the answer from 0 without overshooting.
pub fn critical_value(freedom: F64) -> F64 {
  require freedom >= 1.0

  gamma_ratio = ((freedom / 2.0).ln_gamma() - ((freedom + 1.0) / 2.0).ln_gamma()).exp()
  wanted = confidence * math.pi.sqrt() * gamma_ratio / 2.0
  var angle = 0.0
  for _ in 0..12 {
    angle += (wanted - area_up_to(angle, freedom)) / density(angle, freedom)
  }

  freedom.sqrt() * angle.tan()
}

fn density(angle: F64, freedom: F64) -> F64 { angle.cos().pow(freedom - 1.0) }

// This is Simpson's rule.
fn area_up_to(angle: F64, freedom: F64) -> F64 {
  strips = 32
  width = angle / F64(strips)
  var area = 0.0
  for strip in 0..strips {
    left = F64(strip) * width
    ends = density(left, freedom) + density(left + width, freedom)
    area += (ends + 4.0 * density(left + width / 2.0, freedom)) * width / 6.0
  }

  area
}

test "the values agree with printed tables" {
  (freedom, printed) =
    each((1.0, 12.706), (2.0, 4.303), (5.0, 2.571), (30.0, 2.042), (120.0, 1.980))
  expect critical_value(freedom).is_near(printed, 0.0006)
}

// Lenth's paper of 1989 gives this one, for seven effects.
expect critical_value(7.0 / 3.0).is_near(3.76, 0.006)
