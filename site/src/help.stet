// How to play.
import widgets/dialog { AlertDialog, Dialog }
import widgets/shortcuts
import ./button { Button }
import ./keys
import ./play

pub view Help(on.close) {
  var is_asking = false

  <Dialog class="help" aria-label="How to play" on.close={on.close()}>
    <h2>"How to play"</h2>
    <p>"Snow melts in his warm fur. Wet fur sticks together in locks, and the locks freeze."</p>
    <ul>
      <li><b>"Ruffle"</b> " him. His fur stays the way you stroke it."</li>
      <li><b>"Comb"</b> " the dark, wet locks to split them."</li>
      <li><b>"Bounce"</b> " him to crack the ice. Bounce again in the air to go higher."</li>
      <li><b>"Snowballs"</b> " make him shake, starting with his snowiest part."</li>
      <li><b>"Wishes"</b> " win bows. Do what the picture in his speech shows."</li>
      <li><b>"Bows"</b> " clip on to loose fur. Tap one to put it back in the box."</li>
      <li><b>"Oops"</b> ", the backward arrow, takes back your last stroke."</li>
    </ul>
    <p>"Everything that you get off him brings spring nearer."</p>
    <shortcuts.Sheet commands={keys.commands}/>
    <div class="choices">
      <Button class="wide-button go-on" on.press={on.close()}>"Let’s play"</Button>
      <Button class="wide-button" on.press={@is_asking = true}>"New monster"</Button>
    </div>
  </Dialog>
  if @is_asking {
    <Question on.keep={@is_asking = false} on.replace={on.close()}/>
  }
}

// `dialog.confirm` has plain buttons, which would ignore a second finger.
pub view Question(on.keep, on.replace) {
  <AlertDialog class="help" aria-label="Get a new monster?" on.close={on.keep()}>
    <h2>"Get a new monster?"</h2>
    <p>"This one’s hairstyle and bows will be gone for good."</p>
    <div class="choices">
      <Button
        class="wide-button"
        on.press={
          play.start_over()
          on.replace()
        }
      >
        "Yes, start over"
      </Button>
      // This is on the same side as "New monster", so that a double tap loses nothing.
      <Button class="wide-button go-on" autofocus on.press={on.keep()}>"No, keep him"</Button>
    </div>
  </AlertDialog>
}
