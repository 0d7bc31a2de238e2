import widgets/dialog
import widgets/shortcuts
import ../state/keys

pub view Help(on.close) {
  <dialog.Dialog aria-label="How to play" class="help" on.close={on.close()}>
    <header>
      <h2>"How to mail a house"</h2>
      <button class="primary" on.click={on.close()}>"Got it"</button>
    </header>
    <ol>
      <li>
        <b>"Break it. "</b>
        "The saw follows the mortar straight through a chunk, and the chisel takes out any bricks "
        "that you choose. Two bricks that lie face to face share one joint, and each joint that "
        "you break has to be paid for. Doors, windows and roof tiles all count as bricks. "
        "Before you cut, you're told each piece that it would make, and its cheapest box."
      </li>
      <li>
        <b>"Pack it. "</b>
        "Choose a box, pick up a chunk, and turn and drag it until it fits. Chunks can share a box, "
        "up to its weight limit. Straw holds them in place, and a sloping tile takes up as much "
        "room as a square one."
      </li>
      <li>
        <b>"Mail it. "</b>
        "Your bill is the postage plus the mortar. Small chunks pack tightly, and large ones need "
        "less mending. The postmaster has packed the same house by the same rules, and he can "
        "always be beaten."
      </li>
    </ol>
    <h3>"Nearly fits? Trim and pack"</h3>
    <p class="advice">
      "Bricks that stick out or run into another chunk are tinted pink. Trim and pack breaks off "
      "just those, at the price that it gives, and packs the rest where you hold it. What comes off "
      "stays on the plot. Slide, raise and lower a chunk that's too large to choose which bricks "
      "those are. A trim is your own move, and one Undo takes it back."
    </p>
    <h3>"Stuck? Ask the postmaster"</h3>
    <p class="advice">
      "He quotes the whole bill for which he can finish your work. He takes nothing back, and he "
      "may not find the cheapest way. Show a move lights his next cut or holds his next chunk, Do "
      "it makes that move, and Finish for me makes all the rest. The quote stands while you make "
      "his moves, even by hand, and any other change withdraws it."
    </p>
    <p class="advice">
      "A quote isn't help. But once he has shown or made a move, your bill says “With help”, and "
      "can't become your best or earn the star. Start over and Reopen each begin a new attempt."
    </p>
    <div class="columns">
      <section>
        <h3>"Keys"</h3>
        <shortcuts.Sheet commands={keys.in_the_workshop}/>
        <p class="muted">
          "Tab to the house, aim a tool with the arrow keys, and press Enter. "
          "Tab to a box to walk round that, or to take a chunk out."
        </p>
      </section>
      <section>
        <h3>"While you hold a chunk"</h3><shortcuts.Sheet commands={keys.while_holding}/>
        <h3>"The postmaster"</h3><shortcuts.Sheet commands={keys.at_the_counter}/>
      </section>
    </div>
  </dialog.Dialog>
}
