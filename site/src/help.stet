// What the page takes for granted, and its keys.
import widgets/dialog
import widgets/shortcuts
import ./keys { commands }

pub view Help(on.close) {
  <dialog.Dialog class="help" aria-label="How it works" on.close={on.close()}>
    <h2 tabindex="-1" autofocus>"How it works"</h2>
    <p>
      "Draw your complex on the map, where the dots are 5 m apart. The plan follows every change."
    </p>
    <ul>
      <li>
        <strong>"Everyone uses the nearest site"</strong>
        " by footpath, even if another has more room. In a tie, they use the one with the earlier letter."
      </li>
      <li>
        <strong>"Sites keep away from windows, and near the truck."</strong>
        " Both are measured in a straight line, and the truck can't reach through a building."
      </li>
      <li>
        <strong>"The truck only uses roads that join a gate."</strong>
        " If you've marked no gate, it uses the largest piece of road. A road or a gate under a building doesn't count."
      </li>
      <li>
        <strong>"The truck empties everything in the morning."</strong>
        " Each bar shows a site on that day's evening, when it's fullest."
      </li>
      <li>
        <strong>"Overflow matters most."</strong>
        " Next comes your walking goal, then having few sites, and then the average walk."
      </li>
      <li>
        <strong>"Pinned bins never move."</strong>
        " If a pin breaks a rule, you're told, and it gets no more bins."
      </li>
      <li>
        <strong>"Kept sites stay as you edit."</strong>
        " Their bins are still worked out afresh. If one breaks a rule and isn't pinned, you're told, and it's left out until that's put right."
      </li>
    </ul>
    <h3>"Keys"</h3>
    <p>
      "On the map, the arrows move a cursor, faster with Shift. Enter marks a spot, or each end of a line or a box. On a chart or a period's calendar, the arrows go from day to day. On the calendar, Enter offers that date's marks."
    </p>
    <shortcuts.Sheet commands={commands}/>
    <button on.click={on.close()}>"Close"</button>
  </dialog.Dialog>
}
