// The podium at the end of a tour. A shared place shares a step, which leaves the next one empty.
import icons { Icon }
import ../rules/scoring { place_label }
import ../rules/tour { Tour }

const confetti_count = 28

pub view Podium(circuit: Tour) {
  live rows = circuit.standings().rows

  <div class="ceremony">
    <div class="confetti" aria-hidden="true">
      for i in 0..confetti_count {
        <i
          style.left="{i * 37 % 100}%"
          style.animation-delay="{i * 113 % 1700}ms"
          style.background-color={@rows[i % @rows.size].jumper.color}
        ></i>
      }
    </div>
    <ol class="podium" aria-label="The podium">
      for place in 1..=3 {
        standing = @rows.filter(row => row.place == place)
        <li class="place-{place}">
          <b class="step">{place_label(place)}</b>
          <div class="winners">
            for row in standing key row.jumper {
              <div class="winner" style.color={row.jumper.color}>
                if place == 1 { <Icon name={icons.trophy}/> }
                <svg class="figure" viewBox="0 0 40 56" aria-hidden="true">
                  <circle cx="20" cy="10" r="6.5"/>
                  <path d="M6 6l8 16h12l8-16M20 23v12M16 24v29M24 24v29"/>
                </svg>
                <span>{row.jumper.label}</span>
              </div>
            }
            if standing.is_empty() { <span class="sr-only">"Nobody"</span> }
          </div>
        </li>
      }
    </ol>
  </div>
}
