// The dialog that explains the job.
import widgets/dialog
import widgets/shortcuts
import ../commands
import ../rules/running { change_minutes }

pub view Help(on.close) {
  <dialog.Dialog class="help" aria-labelledby="help-title" on.close={on.close()}>
    <h2 id="help-title" tabindex="-1" autofocus>"The dispatcher's job"</h2>
    <p>
      "Expresses (Ex) run late into Jasenec, where stopping trains (Os) set out along single-track "
      "branches. Passengers need {change_minutes} minutes to change. Whenever they won't have them, "
      "the clock stops and you decide."
    </p>
    <p>
      <span class="stamp hold">"Hold"</span>
      " keeps the connection, and makes everyone on the train late. The opposing train has to wait "
      "for it at the passing loop, and its own next trip may start late. Any connections that those "
      "would miss join your queue."
    </p>
    <p>
      <span class="stamp go">"Go"</span>
      " leaves the changing passengers to wait for the next train. After the last one of the day, "
      "they're stranded."
    </p>
    <p>
      "Strand nobody, and then lose as few passenger minutes as you can. Ten people who arrive six "
      "minutes late lose 60. The figures assume that you hold nothing else, unless you tick it."
    </p>
    <p>
      <b>"Chains."</b>
      " The connections that a hold threatens are listed above the cards. Tick any that you'd "
      "hold too, and the cards weigh the whole chain against Go. A tick can threaten or save the "
      "connections below it, and “Tick the best” picks the best chain for the delays heard so far. "
      "Nothing is ordered until you press Hold, which gives them all at once. Go ignores the ticks, "
      "and one Undo takes back a whole chain."
    </p>
    <p>
      <b>"How late people were."</b>
      " This panel of the report sorts everyone who travelled by how late they arrived, under your "
      "orders and under the best plan found. Up to 5 minutes late is on time, and compensation is "
      "owed from 60. The stranded have a line of their own, and the average delay is for those who "
      "got home."
    </p>
    <p>
      "On the map, late trains are amber and an occupied single track is red. On the train graph, "
      "time runs to the right, and branch trains only cross at a loop."
    </p>
    <shortcuts.Sheet commands={commands.all}/>
    <footer><button class="primary" on.click={on.close()}>"Back to the desk"</button></footer>
  </dialog.Dialog>
}
