// The picture of the river.
import icons
import page
import ../icon_button { IconButton }
import ../state/clock
import ../state/newcomer
import ../state/odds
import ../state/saved
import ../words
import ./axis { Axis }
import ./banners
import ./floe { Floe, IcePaints, UnbrokenIce }
import ./ghost { Ghost }
import ./layout { Scale }
import ./pointer { Pointer }
import ./scenery { Scenery }
import ./stones { Stones }
import ./tripod { Tripod }

// The picture is drawn at the window's own width, so that its words are the same size on any
// screen.
var window_width = Window.size().0

task follow_window {
  loop {
    await Window.wait_for(["resize"])
    @window_width = Window.size().0
  }
}

const max_zoom = 8

// Zooming stretches time, and leaves the height and the words as they are.
pub view River() {
  var zoom = 1

  // The minute in the middle of the window stays there.
  fn zoom_to(next: Int) {
    half = F64(@window_width) / 2.0
    scrolled = -(page.rect("#reach")?.x else 0.0)
    middle = (scrolled + half) * F64(next) / F64(@zoom)
    @zoom = next
    await next_draw()
    Window.scroll("scroller", (middle - half).to_int_clamped(0, @window_width * next), 0)
  }

  <div class="river">
    // The slider inside takes the arrow keys, so to be scrolled by them, this needs the focus
    // itself.
    <div
      id="scroller"
      class="scroller"
      role="group"
      aria-label="Along the river"
      tabindex={if @zoom > 1 { 0 } else { none }}
    >
      <div id="reach" style.width="{@zoom * 100}%">
        <Picture width={F64(max(@window_width, 280) * @zoom)}/>
        <Slider/>
      </div>
    </div>
    <div class="row zoom">
      <IconButton
        class="ghost"
        label="Zoom out"
        icon={icons.zoom_out}
        disabled={@zoom == 1}
        on.click={await zoom_to(@zoom / 2)}
      />
      <IconButton
        class="ghost"
        label="Zoom in"
        icon={icons.zoom_in}
        disabled={@zoom == max_zoom}
        on.click={await zoom_to(@zoom * 2)}
      />
    </div>
  </div>
}

view Picture(width: F64) {
  live scale = Scale { season: saved.pool.season, width }
  live guesses = saved.pool.guesses
  live flags = banners.place(@guesses, @scale)

  // Those afloat take the room of those who have gone, who drift off as they stood. That only
  // matters at the finish, since until then floes leave from the left, whose flags were placed
  // last.
  live winners_flags = banners.place(
    if saved.pool.is_over() { odds.afloat.map(standing => standing.guess) } else { [] },
    @scale,
  )

  // Each flag flies over the poles to its right.
  live right_to_left = odds.everyone.sorted_by(standing => -standing.guess.minute)

  <svg
    viewBox="0 0 {@scale.width} {layout.height}"
    role="img"
    aria-label="The river, with a floe for each guess"
  >
    <IcePaints
      sound_from={
        if clock.is_at_start or saved.pool.is_over() { 0.0 } else { @scale.x(saved.pool.clock) }
      }
    />
    <Scenery width={@scale.width}/>
    <Axis scale={@scale}/>
    <Stones past={saved.pool.past} scale={@scale} are_counted={odds.weighting == :history}/>
    if @guesses.is_empty() { <UnbrokenIce scale={@scale}/> }
    for standing in @right_to_left key standing.guess.id {
      id = standing.guess.id
      banner = (@winners_flags.get(id) else @flags.get(id)) else continue
      <Floe standing={standing} banner={banner} scale={@scale}/>
    }
    <Tripod x={@scale.x(saved.pool.clock)} has_fallen={saved.pool.is_over()}/>
    if newcomer.prospect is some(prospect) {
      <Ghost prospect={prospect} scale={@scale}/>
    }
    <Pointer scale={@scale}/>
  </svg>
}

// Its value is the number of minutes since the season began.
view Slider() {
  live season = saved.pool.season
  live elapsed: Int = saved.pool.clock - @season.first

  <input
    type="range"
    class="slider"
    style.--passed={F64(@elapsed) / F64(@season.size())}
    aria-label="Clock"
    aria-valuetext={words.minute(saved.pool.clock)}
    min="0"
    max={@season.size() - 1}
    value={@elapsed}
    on.input={clock.go_to(@season.first + value)}
  />
}
