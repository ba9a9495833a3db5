// One person's floe.
import ../rules/standings { Standing }
import ../state/newcomer
import ../state/odds
import ../state/saved
import ../words
import ./banners { Banner }
import ./breadth { Fit }
import ./flag { Flag }
import ./layout { Scale, points_text }
import ./outline { Slab }

const figure_width = 54.0

// The paints that every floe uses, and the part of the river where the ice is still sound.
pub view IcePaints(sound_from: F64) {
  <clipPath id="ahead"><rect x={sound_from} width="100%" height="100%"/></clipPath>
  <linearGradient id="ice" x2="0.6" y2="1">
    <stop offset="0.2" stop-color="#ffffff"/>
    <stop offset="1" stop-color="#d3ebf6"/>
  </linearGradient>
  <pattern id="frost" width="230" height="150" patternUnits="userSpaceOnUse">
    <path
      class="drift"
      d="M20 40l38-14 41 9-17 15-44 4ZM130 112l30-13 47 6-12 14-41 5ZM150 30l24-7 22 8-25 7Z"
    />
    <path class="hairline" d="M40 96l17 7 6 14 19 5M57 103l16-6M112 8l7 17-6 12M186 58l14 9 18-2"/>
  </pattern>
}

pub view Floe(standing: Standing, banner: Banner, scale: Scale) {
  live slab = slab_of(standing, scale)
  live fit = breadth.fit(standing.remaining)

  <g
    class="floe"
    class.winner={saved.pool.is_over() and standing.is_afloat()}
    class.gone={not standing.is_afloat()}
    style.--drift={@slab.right + 160.0}
    data-owner={standing.guess.id}
  >
    <Ice slab={@slab} fit={@fit} scale={scale}/>
    <Flag
      guess={standing.guess}
      banner={banner}
      foot={@slab.y(0.25, breadth.at(standing.guess.minute, @fit))}
    />
    if standing.is_afloat() {
      <Chance chance={odds.chance_of(standing)} slab={@slab} fit={@fit} scale={scale}/>
    }
  </g>
}

view Ice(slab: Slab, fit: Fit, scale: Scale) {
  live points = points_text(slab.outline(x => breadth.at(scale.minute_at(x), fit)))

  <polygon class="side" points={@points}/>
  <polygon class="slush" points={@points}/>
  <polygon class="ice" clip-path="url(#ahead)" points={@points}/>
  <polygon fill="url(#frost)" points={@points}/>
}

// The figure goes on the ice if it fits, or else in any open water beside a thin floe. It's hidden
// while a newcomer's ice lies across it.
view Chance(chance: F64, slab: Slab, fit: Fit, scale: Scale) {
  live x = (slab.left + slab.right) / 2.0
  live ice = breadth.at(scale.minute_at(@x), fit)
  live is_thin = slab.y(1.0, @ice) - slab.y(0.0, @ice) < 32.0
  live is_covered = newcomer.prospect?.remaining is some(span)
    and scale.x(span.first) - figure_width / 2.0 < @x < scale.x(span.last) + figure_width / 2.0
  live y: F64? = if not @is_thin {
    slab.y(0.55, @ice)
  } else if slab.strip == slab.strips - 1 {
    slab.y(1.0, @ice) + 28.0
  } else if slab.strip == 0 {
    slab.y(0.0, @ice) - 20.0
  } else {
    none
  }

  if slab.right - slab.left > figure_width and @y is some(y) {
    <text class="chance" class.in-water={@is_thin} class.covered={@is_covered} x={@x} y={y}>
      {words.percent(chance)}
    </text>
  }
}

fn slab_of(standing: Standing, scale: Scale) -> Slab {
  sharers = odds.sharers_of(standing.guess.minute)
  Slab {
    left: scale.x(standing.territory.first),
    right: scale.x(standing.territory.last + 1),
    strip: sharers.count(other => other.id < standing.guess.id),
    strips: max(sharers.size, 1),
  }
}

// Until someone guesses, the ice is in one piece.
pub view UnbrokenIce(scale: Scale) {
  live slab = Slab { left: scale.x(scale.season.first), right: scale.x(scale.season.last + 1) }

  <g class="unbroken">
    <Ice slab={@slab} fit={breadth.fit(saved.pool.open_minutes())} scale={scale}/>
  </g>
}
