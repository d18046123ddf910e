// The title, what's happening now, and the running totals.
import ../session/readings
import ../session/viewpoint

pub view Heading() {
  <header class.backed={viewpoint.camera.zoom.scale > 1.0}>
    <h1>"Caves Along the Joints"</h1>
    <p role="status">{readings.report.chapter.caption}</p>
    <Key/>
  </header>
}

view Key() {
  <ul class="key" aria-label="Key">
    <li>"acid water"<i class="acidity"></i>"spent"</li>
    <li><i class="dry"></i>"dry limestone"</li>
    <li><i class="soaked"></i>"waterlogged"</li>
    <li><i class="shale"></i>"shale, which won’t dissolve"</li>
  </ul>
}

pub view Totals() {
  live report = readings.report

  <dl class="totals">
    <div><dt>"Years"</dt><dd>{@report.years.with_commas()}</dd></div>
    <div><dt>"Passage"</dt><dd>"{@report.passage_length.with_commas()} m"</dd></div>
    <div><dt>"Rock removed"</dt><dd>"{@report.rock_removed.with_commas()} m³"</dd></div>
    <div><dt>"Acid spent"</dt><dd>"{@report.acid_spent.with_commas()} m³ worth"</dd></div>
  </dl>
}
