// Colors as a reader perceives them.
import colors

part proofs/shade

// A color written as 0xRRGGBB.
pub type Rgb = u32 where it <= 0xffffff

// A point in Oklab, a space where equal distances look about equally different. The unit is a
// thousandth of the distance from black to white.
pub data Shade { lightness: Coordinate, a: Coordinate, b: Coordinate }

type Coordinate = Int where -1000 <= it <= 1000

// Strokes of text are thin, so colors have to be much further apart than for two large patches.
const min_difference = 70
const min_contrast = 150

const min_vivid_chroma = 70

// A chroma of 40.5. That takes in most themes' tinted grays, and none of the colors in xterm's
// cube.
const max_gray_squared_chroma = 1640

pub fn Shade.of(rgb: Rgb) -> Shade {
  claim never panics

  (lightness, a, b) = colors.rgb(u8(rgb >> 16), u8.wrap(rgb >> 8), u8.wrap(rgb)).to_oklab()
  Shade { lightness: coordinate(on_screen(lightness)), a: coordinate(a), b: coordinate(b) }
}

// Oklab puts #080808 an eighth of the way from black to white, but on a screen the two look alike.
// This is the correction that Oklab's author gives for that, which is known as the toe.
fn on_screen(lightness: F64) -> F64 {
  k1 = 0.206
  k2 = 0.03
  scaled = lightness * (1.0 + k1) / (1.0 + k2)
  (scaled - k1 + ((scaled - k1).powi(2) + 4.0 * k2 * scaled).sqrt()) / 2.0
}

// sRGB lies within Oklab's unit cube, so nothing is clamped.
fn coordinate(value: F64) -> Coordinate { (value * 1000.0).round().to_int_clamped(-1000, 1000) }

pub fn Shade.squared_distance(self, other: Shade) -> Int {
  square(@lightness - other.lightness) + square(@a - other.a) + square(@b - other.b)
}

// Whether a reader can tell text in one of the two from text in the other.
pub fn Shade.differs_from(self, other: Shade) -> Bool {
  claim result == (other.squared_distance(self) >= square(min_difference))
  claim if self == other { not result }

  @squared_distance(other) >= square(min_difference)
}

pub fn Shade.is_legible_on(self, background: Shade) -> Bool {
  @squared_distance(background) >= square(min_contrast)
}

// Whether it's lighter or darker than the background by a third of the way from black to white.
pub fn Shade.is_far_in_lightness_from(self, background: Shade) -> Bool {
  3 * (@lightness - background.lightness).abs() >= 1000
}

// How the color is drawn when it's dim. Terminals keep from a half to two thirds of it.
pub fn Shade.faded(self, background: Shade) -> Shade {
  Shade {
    lightness: (3 * @lightness + 2 * background.lightness) / 5,
    a: (3 * @a + 2 * background.a) / 5,
    b: (3 * @b + 2 * background.b) / 5,
  }
}

// A color that's neither vivid nor a gray is muted.
pub fn Shade.is_vivid(self) -> Bool { square(@a) + square(@b) >= square(min_vivid_chroma) }
pub fn Shade.is_gray(self) -> Bool { square(@a) + square(@b) <= max_gray_squared_chroma }

// What a reader would call a color, given only the names that a terminal has.
pub type Hue = gray | red | yellow | green | cyan | blue | magenta

// The edges are uneven, so that most terminals' named colors fall under their own names.
pub fn Shade.hue(self) -> Hue {
  claim (result == :gray) == @is_gray()

  if @is_gray() { return :gray }

  angle = F64(@b).atan2(F64(@a)).to_degrees()
  degrees = if angle < 0.0 { angle + 360.0 } else { angle }
  if degrees < 50.0 { return :red }
  if degrees < 115.0 { return :yellow }
  if degrees < 170.0 { return :green }
  if degrees < 230.0 { return :cyan }
  if degrees < 295.0 { return :blue }
  :magenta
}

// All the shades whose coordinates lie between those of two corners.
pub data ShadeRange { least: Shade, most: Shade }

pub fn ShadeRange.of(shade: Shade) -> ShadeRange { ShadeRange { least: shade, most: shade } }

pub spec fn ShadeRange.has(self, shade: Shade) -> Bool {
  @least.lightness <= shade.lightness <= @most.lightness
    and @least.a <= shade.a <= @most.a
    and @least.b <= shade.b <= @most.b
}

pub fn ShadeRange.including(self, shade: Shade) -> ShadeRange {
  ShadeRange {
    least: Shade {
      lightness: min(@least.lightness, shade.lightness),
      a: min(@least.a, shade.a),
      b: min(@least.b, shade.b),
    },
    most: Shade {
      lightness: max(@most.lightness, shade.lightness),
      a: max(@most.a, shade.a),
      b: max(@most.b, shade.b),
    },
  }
}

// How the color may be drawn when it's dim on any of these backgrounds.
pub fn Shade.faded_on_any(self, backgrounds: ShadeRange) -> ShadeRange {
  claim every background: Shade {
    if backgrounds.has(background) { result.has(@faded(background)) }
  }

  ShadeRange { least: @faded(backgrounds.least), most: @faded(backgrounds.most) }
}

// Whether each shade in one range differs from each in the other.
pub fn ShadeRange.differs_from(self, other: ShadeRange) -> Bool {
  claim if result {
    every x: Shade {
      every y: Shade {
        if @has(x) and other.has(y) { x.differs_from(y) }
      }
    }
  }

  claim if @least == @most and other.least == other.most {
    result == @least.differs_from(other.least)
  }

  lightness = gap(@least.lightness - other.most.lightness, other.least.lightness - @most.lightness)
  a = gap(@least.a - other.most.a, other.least.a - @most.a)
  b = gap(@least.b - other.most.b, other.least.b - @most.b)
  prove every x: Shade {
    every y: Shade {
      if @has(x) and other.has(y) {
        square(lightness) + square(a) + square(b) <= x.squared_distance(y)
      }
    }
  } by {
    squares_grow(lightness, x.lightness - y.lightness)
    squares_grow(a, x.a - y.a)
    squares_grow(b, x.b - y.b)
  }

  square(lightness) + square(a) + square(b) >= square(min_difference)
}

// The space between two intervals, given how far each lies above the other.
fn gap(above: Int, below: Int) -> Int { max(0, max(above, below)) }

fn square(n: Int) -> Int { n * n }
