// The finish, announced over the river: the winners, and whoever places second or third.
import icons { Icon }
import ../state/odds { Finishers }
import ../words

// Winners whose names are longer than this get smaller type.
const headline_chars = 28

const confetti_pieces = 48

pub view Announcement(winners: Finishers) {
  live names = words.names(winners.people)

  // On a phone, the buttons that bring the finish are below the first screen.
  task come_into_view {
    await next_draw()
    Window.scroll_into_view("announcement")
  }

  <Confetti/>
  <section id="announcement" class="announcement" aria-label="The finish">
    <div class="winners">
      <Icon name={icons.trophy} class="trophy"/>
      <h2 class="names" class.long={@names.char_count() > headline_chars}>
        "{@names} " if winners.people.size == 1 { "wins!" } else { "win!" }
      </h2>
      <p class="margin">{words.accuracy(winners.miss)}</p>
    </div>
    <RunnersUp title="Second" placed={odds.in_place(2)}/>
    <RunnersUp title="Third" placed={odds.in_place(3)}/>
  </section>
}

view RunnersUp(title: Str, placed: Finishers?) {
  finishers = placed else return

  <p class="runners-up">
    <span class="rank">"{title}: "</span>
    <b class="names">{words.names(finishers.people)}</b>
    <span class="margin">" off by {words.length(finishers.miss)}"</span>
  </p>
}

// The steps are chosen only to scatter the pieces.
view Confetti() {
  <div class="confetti" aria-hidden="true">
    for piece in 0..confetti_pieces {
      <span
        style.left="{piece * 37 % 100}%"
        style.background-color="oklch(0.82 0.16 {piece * 67 % 360})"
        style.animation-delay="{piece * 53 % 160 * 10}ms"
      ></span>
    }
  </div>
}
