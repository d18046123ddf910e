// Boxes on the page, in whole CSS pixels from a top left corner.
import page { Rect }

pub data Area { x: Int = 0, y: Int = 0, width: Int = 0, height: Int = 0 }

pub fn Area.size_of(rect: Rect) -> Area {
  Area { width: pixels(rect.width), height: pixels(rect.height) }
}

pub fn Area.right(self) -> Int { @x + @width }

pub fn Area.bottom(self) -> Int { @y + @height }

pub fn Area.overlaps(self, other: Area) -> Bool {
  @x < other.right() and other.x < @right() and @y < other.bottom() and other.y < @bottom()
}

// A length that's rounded up, so that whatever was measured fits in it.
pub fn pixels(length: F64) -> Int { length.ceil().to_int_clamped() }
