// The lamp, which lights up when the pointer goes underground.
import shading { Vec2 }

const kindling_seconds: F32 = 0.25

// `glow` runs from 0 to 1.
pub data Lamp { at: Vec2 = Vec2.zero(), glow: F32 = 0 }

// With nowhere to be held, it fades where it was.
pub fn Lamp.follow(edit self, held_at: Vec2?, seconds: F32) {
  @at = held_at else @at
  @glow =
    (@glow + (if held_at is none { -seconds } else { seconds }) / kindling_seconds).clamp(0, 1)
}
