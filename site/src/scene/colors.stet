// Each cause has one color, on the map and in the panels. style.css repeats them.
import shading { Rgb, srgb }
import ../rules/weather { Cause }

const pink: Rgb = srgb(0xff5c9e)
const cyan: Rgb = srgb(0x38d9ff)
const amber: Rgb = srgb(0xffa62b)
const lime: Rgb = srgb(0x9be85c)

pub const on_time: Rgb = srgb(0xdde5ee)
pub const ink: Rgb = srgb(0x0a111c)

pub table of(cause: Cause) -> Rgb {
  :storm(:ada)   => pink
  :storm(:bruno) => cyan
  :storm(:cleo)  => amber
  :baggage       => lime
}
