// Asks a moderator to confirm a restore, and says why if it's refused.
import widgets/dialog
import ../../share/appeal_status
import ../../src/removals
import ../../src/threads { ShownRemoval }

// `asked` is the removal as it was when they pressed Restore. An appeal can take that button away,
// so the question is asked from here, where it outlasts that.
pub view RestoreQuestion(author: Text, edit asked: ShownRemoval?) {
  var refusal: Text? = none

  task ask {
    run while @asked is some(removal)

    @refusal = none
    await restore(author, removal) catch error { @refusal = error.message }
    @asked = none
  }

  if @refusal is some(message) { <p class="alert warning" role="alert">{message}</p> }
}

fn restore(author: Text, removal: ShownRemoval) {
  stage = appeal_status.stage_of(removal.appeal?.status)
  effect = if stage is :waiting {
    "This concedes the appeal, so nobody can remove it under rule {removal.cited.rule} again unless it's edited."
  } else {
    "The log will show the removal as overturned."
  }

  detail = "Everyone will be able to read it again. {effect}"
  if await dialog.confirm("Restore {author}'s post?", detail: detail, accept: "Restore it") {
    await Server.removals.overturn(removal.id, stage)
  }
}
