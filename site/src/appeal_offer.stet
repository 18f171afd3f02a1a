// Tells an author how long they have to appeal a removal, and takes their grounds.
import locale
import time { Date }
import widgets/dialog
import ../../src/appeals
import ../../src/threads { ShownRemoval }
import ./wordings { CitedRule }

pub view AppealOffer(removal: ShownRemoval, today: Date) {
  var is_appealing = false

  last_day = removal.last_day_to_appeal else return

  <div class="row appeal-offer">
    if today <= last_day {
      <p>"Your last day to appeal is {locale.date(last_day, :long)}."</p>
      <button class="small" on.click={@is_appealing = true}>"Appeal"</button>
    } else {
      <p class="muted">"Your last day to appeal was {locale.date(last_day, :long)}."</p>
    }
  </div>

  // This stays open past the last midnight, so that they're told why it's refused.
  if @is_appealing {
    <AppealDialog removal={removal} on.close={@is_appealing = false}/>
  }
}

view AppealDialog(removal: ShownRemoval, on.close) {
  <dialog.AlertDialog class="roomy" aria-label="Appeal a removal" on.close={on.close()}>
    // allow(unchecked-edit): it starts empty, and a second appeal is refused.
    <form
      key={removal.id}
      on.submit={
        await Server.appeals.add(removal.id, form)
        await on.close()
      }
    >
      <h2>"Appeal {removal.moderator}'s removal"</h2>
      <div class="inset"><CitedRule cited={removal.cited}/></div>
      <p class="muted">
        "A moderator who has never removed this post will decide. Only you and the moderators can read your grounds, and you can't edit or withdraw them."
      </p>
      <div>
        <label>"Your grounds" <textarea name="grounds" required autofocus></textarea></label>
      </div>
      <footer>
        <button type="button" on.click={on.close()}>"Cancel"</button>
        <button class="primary">"Send appeal"</button>
      </footer>
    </form>
  </dialog.AlertDialog>
}
