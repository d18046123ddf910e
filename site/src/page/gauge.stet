// Measures the page, for what CSS can't lay out by itself.
import page { Rect }

// Keeps `rect` up to date with where an element is drawn, or with none if there's no such element.
pub view Gauge(selector: Str, edit rect: Rect?) {
  task watch { await page.watch_rect(selector, found => @rect = found) }
}
