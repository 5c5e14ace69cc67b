// The key to the clues, and the dialog that explains the game.
import icons { Icon }
import widgets/dialog { Dialog }
import widgets/shortcuts
import ./draw/example
import ./keyboard
import ./pictures { CluePicture, ExamplePicture }
import ./rules/clues { Clue }

pub view Legend() {
  <ul class="legend" aria-label="Kinds of clue">
    <Kind clue={example.border} title="Border">
      "Two gardens meet. Both fish are equally far from their own sides."
    </Kind>
    <Kind clue={:dispute(0, 0, 1)} title="Disputed cell">
      "These two fish tie as the nearest, so nobody owns it."
    </Kind>
    <Kind clue={example.garden} title="Garden size">
      "This fish owns the cell, and this many in all, counting its home."
    </Kind>
  </ul>
}

view Kind(clue: Clue, title: Str, children: view()) {
  <li><CluePicture clue={clue}/><div><strong>{title}</strong>children()</div></li>
}

pub view Guide(on.close) {
  <Dialog aria-label="How to play" on.close={on.close()}>
    <header>
      <h2>"How to play"</h2>
      <button class="ghost icon" aria-label="Close" on.click={on.close()}>
        <Icon name={icons.x}/>
      </button>
    </header>
    <p>
      "Each cell belongs to the fish that can swim there in the fewest steps, around the coral. If the nearest fish tie, it’s disputed. You see only a few clues, and have to work out where each fish lives."
    </p>
    <ExamplePicture/>
    <ul class="tips">
      <li>
        <strong>"Start at a border. "</strong>
        "A fish is always nearer to its own side than to the other, which rules out much of the reef."
      </li>
      <li>
        <strong>"Pencil out "</strong>
        "one fish’s impossible homes at a time. Colored dots show what each has left, and a fish appears when there’s only one."
      </li>
      <li><strong>"Measure "</strong>"from a clue to count steps, and compare the two fish."</li>
      <li>
        <strong>"Both sides "</strong>
        "is offered when you measure from a border. Each cell shows its steps to each side, in that fish’s color. Press it again for the cell’s next border."
      </li>
      <li>
        <strong>"Cross out a group. "</strong>
        "While you measure, a table lists how far each fish can still be. Pick the chosen fish’s homes by their steps, or by the side that they’re nearer to. They turn pale, and one press crosses them all out. That costs no star, and nothing checks that you’re right."
      </li>
      <li>
        <strong>"Place "</strong>
        "a fish, or right-click, to try an idea. You never need to guess, since every reef has one answer that can be reasoned out."
      </li>
      <li>
        <strong>"A red mark "</strong>
        "shows on a clue once the fish that it names are on the reef, and the fish so far break it. Any of them can be the cause, and it costs no star. Green ticks wait for the last fish. So does a garden that’s too large, since a hidden fish may still shrink it."
      </li>
    </ul>
    <details>
      <summary>"Keyboard"</summary>
      <p>"On the reef, the arrows move the cursor and Space uses the tool."</p>
      <shortcuts.Sheet commands={keyboard.commands}/>
    </details>
  </Dialog>
}
