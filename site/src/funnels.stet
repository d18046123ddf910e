// The hollows in the soil over the sinkholes, which take a moment to open or to fill in.
import ./cave { Cave }

pub const radius: F32 = 7
const opening_seconds: F32 = 0.5

// `openness` runs from 0 to 1.
pub data Funnel { junction: Size, openness: F32 = 0 }

pub fn follow(edit funnels: List<Funnel>, cave: Cave, seconds: F32) {
  for junction in cave.boundary.sinkholes {
    if not funnels.any(funnel => funnel.junction == junction) { funnels.push(Funnel { junction }) }
  }

  for edit funnel in funnels {
    change = if cave.boundary.sinkholes.has(funnel.junction) { seconds } else { -seconds }
    funnel.openness = (funnel.openness + change / opening_seconds).clamp(0, 1)
  }

  funnels.retain(funnel => funnel.openness > 0)
}
