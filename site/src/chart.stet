// The dialog for choosing a reef.
import icons { Icon }
import router
import widgets/dialog { Dialog }
import ./game
import ./pictures { FishPicture }
import ./rules/depths { Depth, Dive, last_number }

const listed = 7

pub view Chart(on.close) {
  <Dialog aria-label="Choose a reef" on.close={on.close()}>
    <header>
      <h2>"Choose a reef"</h2>
      <button class="ghost icon" aria-label="Close" on.click={on.close()}>
        <Icon name={icons.x}/>
      </button>
    </header>
    for depth in Depth.all { <Series depth={depth} on.pick={on.close()}/> }
    <p class="muted">
      "A star means that you solved it without hints. To share a reef, send its address."
    </p>
  </Dialog>
}

view Series(depth: Depth, on.pick) {
  fn surprise() {
    dive = Dive { depth, number: listed + 1 + Random.below(last_number - listed) }
    router.push("?reef={dive.code()}")
    on.pick()
  }

  <section>
    <h3>
      {depth.title}
      <small class="muted">"{depth.fish_count} fish"</small>
      for fish in 0..depth.fish_count { <FishPicture fish={fish}/> }
    </h3>
    <div class="dives">
      for number in 1..=listed {
        <DiveLink dive={Dive { depth, number }} on.pick={on.pick()}/>
      }
      <button class="plain dive" aria-label="A random {depth.title}" on.click={surprise()}>
        <Icon name={icons.dices}/>
      </button>
    </div>
  </section>
}

view DiveLink(dive: Dive, on.pick) {
  standing = game.book.entry(dive).standing

  <a
    class="dive {standing.name}"
    href="?reef={dive.code()}"
    aria-label="{dive.title()}, {standing.label}"
    aria-current={if dive == game.dive { "page" }}
    on.click={on.pick()}
  >
    "{dive.number}"
    if standing == :unaided { <Icon name={icons.star}/> }
    if standing == :solved { <Icon name={icons.check}/> }
  </a>
}
