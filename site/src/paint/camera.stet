// Which part of the tunnel a canvas shows. notices.stet gives its style sheet these figures.

// The picture always covers these heights, from under the track to above the roof.
const lowest = -4.3
pub const highest = 7.9
pub const least_height: F64 = highest - lowest

// A tall screen shows more rock above and below, so that there's still this much room to look
// ahead.
pub const least_width = 15.0

// This share of that extra rock goes above.
pub const share_above = 0.35

// CSS pixels to a meter, which it's always safe to divide by.
pub type Scale = F64 where it > 0.0

// `width` and `height` are in meters.
pub data Camera { left: F64, top: F64, width: F64, height: F64, scale: Scale }

// A canvas that has no room has no scale.
pub fn scale_for(width: F64, height: F64) -> Scale? {
  Scale.of(min(width / least_width, height / least_height))
}

// A camera for a canvas of this many pixels, which has `x` at the share `across` of its width.
pub fn Camera.new(width: F64, height: F64, x: F64, across: F64) -> Camera {
  scale = scale_for(width, height) else panic("only a canvas that has room is painted")
  extra_height = height / scale - least_height
  Camera {
    left: x - across * width / scale,
    top: highest + extra_height * share_above,
    width: width / scale,
    height: height / scale,
    scale,
  }
}

pub fn Camera.right(self) -> F64 { @left + @width }
pub fn Camera.bottom(self) -> F64 { @top - @height }

pub fn Camera.sees(self, from: F64, to: F64) -> Bool { to > @left and from < @right() }

// Where to draw something that repeats along the tunnel, so that it covers the picture.
pub fn Camera.repeats(self, spacing: F64) -> List<F64> {
  first = (@left / spacing).floor()
  count = (@width / spacing).to_int_clamped(0, 10_000) + 2
  List.filled_by(count, i => (first + F64(i)) * spacing)
}

expect Camera(1220.0, 610.0, 10.0, 0.25).repeats(10.0) == [0.0, 10.0, 20.0, 30.0]
expect Camera(300.0, 800.0, 10.0, 0.2).left == 7.0
expect scale_for(568.0, 0.0) is none
