// The first screen has the threads, and beside them what's about to change in the rules.
import ../../src/account
import ../../src/changes
import ../../src/club
import ./coming_changes { ComingChanges }
import ./layout { NotOpenYet, Shell }
import ./opening_form { OpeningForm }

view HomeScreen() at "/" in Shell {
  live me = await Server.account.me()
  live about = await Server.club.about()
  live coming = await Server.changes.coming()

  if @about is some(about) {
    <div class="with-sidebar">
      <div class="stack">
        <h1>"Threads"</h1>
      </div>
      <aside class="stack"><ComingChanges coming={@coming} today={about.today}/></aside>
    </div>
  } else if @me.is_owner {
    <OpeningForm/>
  } else {
    <NotOpenYet/>
  }
}
