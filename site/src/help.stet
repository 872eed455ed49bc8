// How to play.
import widgets/dialog { Dialog }
import widgets/shortcuts
import ./button { Button }
import ./keys

pub view Help(on.close) {
  <Dialog class="help" aria-label="How to play" on.close={on.close()}>
    <h2>"How to play"</h2>
    <p>"Snow melts in his warm fur. Wet fur sticks together in locks, and the locks freeze."</p>
    <ul>
      <li><b>"Ruffle"</b> " him. His fur stays the way you stroke it."</li>
      <li><b>"Comb"</b> " the dark, wet locks to split them."</li>
      <li><b>"Bounce"</b> " him to crack the ice. Bounce again in the air to go higher."</li>
      <li><b>"Snowballs"</b> " make him shake, starting with his snowiest part."</li>
      <li><b>"Wishes"</b> " win bows. Do what the picture in his speech shows."</li>
      <li><b>"Bows"</b> " clip on to loose fur. Tap one to put it back in the box."</li>
    </ul>
    <p>"Everything that you get off him brings spring nearer."</p>
    <shortcuts.Sheet commands={keys.commands}/>
    <Button class="wide-button" on.press={on.close()}>"Let’s play"</Button>
  </Dialog>
}
