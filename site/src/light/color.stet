// A color that's quick to blend. Its red, green and blue have 20 bits each of one number, so a
// single multiplication scales all three.
import shading { Rgb, rgb }

// Shares of a color, and of a pixel, are counted in 256ths.
pub const whole = 256

// A channel is 255 at full brightness, and has room for 16 times that.
const channel: u64 = 0xfff
const channels = channel | (channel << 20) | (channel << 40)

pub type Color { bits: u64 }

pub fn Color.new(color: Rgb) -> Color {
  Color { bits: level(color.r) | (level(color.g) << 20) | (level(color.b) << 40) }
}

fn level(amount: F32) -> u64 { u64((amount * 255.0 + 0.5).to_int_clamped(0, 255)) }

pub fn Color.rgb(self) -> Rgb { rgb(F32(@byte(0)), F32(@byte(20)), F32(@byte(40))) / 255.0 }

inline fn Color.byte(self, shift: Int) -> u32 { u32(min((@bits >> shift) & channel, 255)) }

// As a canvas stores it, with red in the lowest byte.
pub inline fn Color.opaque(self) -> u32 {
  @byte(0) | (@byte(20) << 8) | (@byte(40) << 16) | 0xff000000
}

pub fn Color.from_opaque(bytes: u64) -> Color {
  Color { bits: (bytes & 0xff) | ((bytes & 0xff00) << 12) | ((bytes & 0xff0000) << 24) }
}

pub inline fn Color.plus(self, other: Color) -> Color { Color { bits: @bits +% other.bits } }

pub inline fn Color.scaled(self, share: Int) -> Color { rounded(@bits *% u64.wrap(share)) }

pub inline fn Color.mix(self, other: Color, share: Int) -> Color {
  rounded(@bits *% u64.wrap(whole - share) +% other.bits *% u64.wrap(share))
}

inline fn rounded(in_shares: u64) -> Color { Color { bits: (in_shares / whole) & channels } }
