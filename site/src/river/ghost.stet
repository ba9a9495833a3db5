// The ice that a newcomer's guess would take, drawn over the floes that have it now.
import ../rules/suggestion { Prospect }
import ../state/newcomer
import ../words
import ./breadth
import ./layout { Scale, midstream, near_shore, points_text }
import ./outline { Slab }

pub view Ghost(prospect: Prospect, scale: Scale) {
  live x = scale.x(prospect.minute)
  live condition = if newcomer.is_supposing { " if the ice holds" } else { "" }

  // The wider tag just fits the narrowest picture.
  live tag_width = if newcomer.is_supposing { 276.0 } else { 180.0 }
  live tag_left = (@x - @tag_width / 2.0).clamp(2.0, scale.width - @tag_width - 2.0)
  live title = if newcomer.wants_best { "Best open guess" } else { "Your guess" }

  <g class="prospect">
    if prospect.remaining is some(span) {
      slab = Slab { left: scale.x(span.first), right: scale.x(span.last + 1) }
      fit = breadth.fit(span)
      <polygon points={points_text(slab.outline(at => breadth.at(scale.minute_at(at), fit)))}/>
    }
    <line x1={@x} x2={@x} y1={midstream} y2={near_shore}/>
    <circle cx={@x} cy={midstream} r="4"/>
    <rect x={@tag_left} y={near_shore - 14.0} width={@tag_width} height="24" rx="12"/>
    <text x={@tag_left + @tag_width / 2.0} y={near_shore - 2.0}>
      "{@title}: {words.percent(prospect.chance)}{@condition}"
    </text>
  </g>
}
