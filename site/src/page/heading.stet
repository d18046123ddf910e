// The title, what's happening now, and the running totals.
import ../session

pub view Heading() {
  <header>
    <h1>"Caves Along the Joints"</h1>
    <p role="status">{session.report.chapter.caption}</p>
  </header>
}

pub view Totals() {
  live report = session.report

  <dl class="totals">
    <div><dt>"Years"</dt><dd>{@report.years.with_commas()}</dd></div>
    <div><dt>"Passage"</dt><dd>"{@report.passage_length.with_commas()} m"</dd></div>
    <div><dt>"Rock removed"</dt><dd>"{@report.rock_removed.with_commas()} m³"</dd></div>
    <div><dt>"Acid spent"</dt><dd>"{@report.acid_spent.with_commas()} m³ worth"</dd></div>
    <div class="key"><dt>"Water"</dt><dd>"acid"<i></i>"spent"</dd></div>
    <div class="key">
      <dt>"Rock"</dt>
      <dd>
        <b class="dry"></b>"dry"<b class="soaked"></b>"waterlogged"<b class="shale"></b>"shale"
      </dd>
    </div>
  </dl>
}
