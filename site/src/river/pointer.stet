// Pointing at the river tells who would win at that minute, and a click tries it as a guess.
import ../rules/minutes { Minute }
import ../state/newcomer
import ../state/odds
import ../state/saved
import ../words
import ./layout { Scale, far_shore, near_shore }

// A caption this near a side of the picture is written away from it.
const caption_room = 170.0

pub view Pointer(scale: Scale) {
  var x: F64? = none

  <rect
    class="water"
    role="presentation"
    y={far_shore}
    width={scale.width}
    height={near_shore - far_shore}
    on.pointermove={if not event.touch { @x = across(event, scale) }}
    on.pointerleave={@x = none}
    on.click={newcomer.pick(scale.minute_at(across(event, scale)))}
  />
  if @x is some(x) {
    <g
      class="pointer"
      class.at-left={x < caption_room}
      class.at-right={x > scale.width - caption_room}
    >
      <line x1={x} x2={x} y1={far_shore + 4.0} y2={near_shore}/>
      <text x={x} y={near_shore + 24.0}>{caption(scale.minute_at(x))}</text>
    </g>
  }
}

fn across(event: PointerEvent, scale: Scale) -> F64 { event.x * scale.width / event.width }

fn caption(minute: Minute) -> Text {
  owners = odds.everyone.filter(standing => standing.territory.has(minute))
  if owners.is_empty() { return words.minute(minute) }

  outcome = if not saved.pool.open_minutes().has(minute) {
    "would have won"
  } else if owners.size == 1 {
    "wins"
  } else {
    "share the win"
  }

  "{words.minute(minute)}: {words.names(owners)} {outcome}"
}
