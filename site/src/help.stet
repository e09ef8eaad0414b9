import widgets/dialog
import widgets/shortcuts
import ./commands

pub view Help() {
  <dialog.Dialog aria-label="The rules of the hunt" on.close={commands.close_help()}>
    // The focus starts here, so that a short screen isn't scrolled down to the button.
    <h2 tabindex="-1" autofocus>"Feed every snake before the cave empties"</h2>
    <ul>
      <li>
        <b>"One button."</b>
        " The snake with the solid ring lunges, and bites one bat inside it. If it misses, it has to"
        " climb back, and each miss makes the climb longer."
      </li>
      <li>
        <b>"Dark bats dodge."</b>
        " Those above the ring swerve up, those below it swerve down, and their neighbors follow."
        " The arrow shows which way most will go."
      </li>
      <li>
        <b>"Gold bats can't dodge twice."</b>
        " So miss on purpose, and fold the stream into another snake's ring."
      </li>
      <li>
        <b>"Pale pups are too slow to dodge."</b>
        " Strike just before one enters the ring. That's how a snake eats when nobody's left to"
        " feint for it."
      </li>
      <li><b>"Be quick."</b>" The more bats are still inside at the end, the more stars."</li>
    </ul>
    <h2>"Make one colony last a season"</h2>
    <ul>
      <li>
        <b>"Ten new caves."</b>
        " The Season button opens one of 9,999 seasons. A number always gives the same caves, so type"
        " one beside it and press Enter, to replay it or race a friend."
      </li>
      <li>
        <b>"Waiting costs bats."</b>
        " You start with 900. Each later night has those that were still inside at your last bite,"
        " and 300 newcomers. Watching its demonstration costs none, and shows a way to win."
      </li>
      <li>
        <b>"One try."</b>
        " A lost night ends the season, and Restart goes back to its first night. Your score is the"
        " nights won, and then the bats to spare on the last of them."
      </li>
      <li>
        <b>"Carry on another day."</b>
        " Once you've won a night, you can close the page, and it will open on the next one. Closing"
        " it in the middle of a hunt ends the run."
      </li>
    </ul>
    <shortcuts.Sheet commands={commands.all}/>
    <footer>
      <button class="primary" on.click={commands.close_help()}>"Back to the cave"</button>
    </footer>
  </dialog.Dialog>
}
