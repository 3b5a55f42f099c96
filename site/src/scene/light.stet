// Light, in four bands. A surface's color is a Light too: the share of each band that it reflects.

pub data Light { ultraviolet: F64 = 0.0, blue: F64 = 0.0, green: F64 = 0.0, red: F64 = 0.0 }
pub Light is vector

pub const darkness = Light {}

// The same amount in every band.
pub fn even(amount: F64) -> Light {
  Light { ultraviolet: amount, blue: amount, green: amount, red: amount }
}

// The color that a person would write as 0xrrggbb, and the ultraviolet that they couldn't see.
pub fn color(hex: Int, ultraviolet: F64 = 0.03) -> Light {
  Light { ultraviolet, blue: linear(hex), green: linear(hex >> 8), red: linear(hex >> 16) }
}

fn linear(hex: Int) -> F64 { (F64(hex & 0xff) / 255.0).pow(2.2) }

// What's left of this light after it has bounced off `surface`.
pub fn Light.times(self, surface: Light) -> Light {
  Light {
    ultraviolet: @ultraviolet * surface.ultraviolet,
    blue: @blue * surface.blue,
    green: @green * surface.green,
    red: @red * surface.red,
  }
}

pub fn Light.total(self) -> F64 { @ultraviolet + @blue + @green + @red }

pub fn Light.mix(self, other: Light, share: F64) -> Light { self + (other - self) * share }
