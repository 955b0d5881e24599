import widgets/dialog
import widgets/shortcuts
import ../rules/cutlery { Utensil }
import ./commands { commands }
import ./dialog_header { DialogHeader }
import ./figure { Mood, Portrait }
import ./token { InlineToken }

pub view Help(on.close) {
  <dialog.Dialog class="help" aria-label="How to play" on.close={on.close()}>
    <DialogHeader title="How to play" on.close={on.close()}/>
    <p>
      "A move slides one row or column as far as you like, and it wraps at the ends. Then everyone "
      "in the drawer talks to those above, below and beside them. Nobody ever forgets."
    </p>
    <p>
      <b>"Sliding the same line again is a nudge,"</b>
      " and it’s still the same move. It’s a new move if the line goes back to where that move found "
      "it, or if the stop on the way made a difference to who heard what from whom."
    </p>
    <ul class="cast">
      <Role utensil={:pip} mood={:dreamy} title="Pip mustn’t find out.">
        "It’s her party. She’s a spoon like any other, so keep her away from those who know."
      </Role>
      <Role utensil={:bea} mood={:sly} title="Spoons share everything.">
        "Spoons that touch are nestled, and the whole group pools its rumors. While they’re "
        "nestled, they don’t listen to forks."
      </Role>
      <Role utensil={:fitz} mood={:sly} title="Forks pass on only their newest rumor.">
        "It’s the one on their tines when the move begins. Of several that they learn at once, "
        "it’s the last on the plan."
      </Role>
      <Role utensil={:kit} mood={:sealed} title="Knives pass on nothing.">
        "They do listen, though."
      </Role>
    </ul>
    <ul class="legend">
      <li><InlineToken rumor={:party}/>"Knows it"</li>
      <li><InlineToken rumor={:party} standing={:wanted}/>"Must learn it"</li>
      <li><InlineToken rumor={:party} standing={:banned}/>"Must never hear it"</li>
      <li><InlineToken rumor={:party} standing={:out_of_reach}/>"Out of reach"</li>
    </ul>
    <p>
      <b>"A dead end is a game that can’t be won."</b>
      " A rumor is buried when no spoon knows it and it’s no fork’s newest. It’s tangled when no "
      "fork can ever pass it on, and each spoon who knows it would also let slip something that the "
      "listener must never hear. And you’re cornered when every move leaks. A card then says why, "
      "and offers a way back. Not every lost game is spotted, so you may have to go back further."
    </p>
    <p>
      "Drag a line, or tap a spot and then where it should go. With keys, the arrows move, Space "
      "picks up and lets go, and Escape puts back. A win earns a star, beating the count earns "
      "two, and the fewest possible moves earn three."
    </p>
    <shortcuts.Sheet class="keys" commands={commands}/>
  </dialog.Dialog>
}

view Role(utensil: Utensil, mood: Mood, title: Str, children: view()) {
  <li><Portrait utensil={utensil} mood={mood}/><p><b>{title}</b>" " children()</p></li>
}
