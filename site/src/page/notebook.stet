// A page from the caver's notebook: the passage at the lamp, seen end on.
import ../survey { Survey }

pub view Notebook(survey: Survey) {
  <aside class="notebook" aria-label="The passage at the lamp">
    <Section survey={survey}/>
    <div>
      <h2>{survey.kind.title}</h2>
      <p class="size">{survey.size()}</p>
      <p>{survey.kind.origin}</p>
      <p class="condition" class.wet={survey.abandoned_since is none}>{survey.condition()}</p>
      for line in survey.dates() { <p class="date">{line}</p> }
      if survey.stalactites() is some(line) { <p class="dripstone">{line}</p> }
    </div>
  </aside>
}

// The drawing is in meters, with the passage's floor at `floor`. A caver stands by for scale.
view Section(survey: Survey) {
  live floor = survey.shape.height() / 2.0
  live center = survey.shape.radius - @floor

  <svg viewBox="-4.2 -4.2 8.4 8.4" role="img" aria-label="A cross section, with a caver for scale">
    <clipPath id="passage">
      <circle cy={@center} r={survey.shape.radius}/>
      <rect
        x={-survey.shape.slot_width / 2.0}
        y={@center}
        width={survey.shape.slot_width}
        height={@floor - @center}
        rx="0.3"
      />
    </clipPath>
    <g clip-path="url(#passage)">
      <rect class="air" x="-4" y="-4" width="8" height="8"/>
      <rect class="water" x="-4" y={@floor - survey.water_depth} width="8" height="8"/>
    </g>
    <g class="caver" transform="translate(3.2 {max(@floor, 0.9)})">
      <circle cy="-1.58" r="0.17"/>
      <path d="M0 -1.3V-0.75L-0.17 0M0 -0.75L0.17 0M-0.27 -0.75L0 -1.3L0.27 -0.75"/>
    </g>
  </svg>
}
