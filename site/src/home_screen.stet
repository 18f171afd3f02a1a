// The first screen has the threads, and beside them what's about to change in the rules.
import icons { Icon }
import ../../src/account
import ../../src/changes
import ../../src/club
import ../../src/removal_log
import ../../src/thread_list { ThreadList }
import ./coming_changes { ComingChanges, ComingChangesLink }
import ./layout { NotOpenYet, Shell }
import ./opening_form { OpeningForm }
import ./own_removals { OwnRemovals }
import ./search_screen { SearchForm }
import ./thread_rows { ThreadRows }

view HomeScreen(cursor: Text = "") at "/" in Shell {
  live me = await Server.account.me()
  live about = await Server.club.about()
  live coming = await Server.changes.coming()
  live list = await Server.thread_list.latest(cursor)
  live own_removals = await Server.removal_log.recent_own()

  if @about is some(about) {
    <div class="with-sidebar">
      <div class="stack">
        <header class="row">
          <h1>"Threads"</h1>
          <a class="button primary end" href="/threads/new">
            <Icon name={icons.plus}/>"Start a thread"
          </a>
        </header>
        if not @own_removals.is_empty() { <OwnRemovals removals={@own_removals}/> }
        <ComingChangesLink count={@coming.size}/>
        <Threads list={@list} cursor={cursor} time_zone={about.time_zone}/>
      </div>
      <aside class="stack"><ComingChanges coming={@coming} today={about.today}/></aside>
    </div>
  } else if @me.is_owner {
    <OpeningForm/>
  } else {
    <NotOpenYet/>
  }
}

view Threads(list: ThreadList, cursor: Str, time_zone: Str) {
  if list.threads.is_empty() {
    <div class="empty">
      <Icon name={icons.messages_square}/>
      <h2>"No threads yet"</h2>
      <p>"Be the first to say something."</p>
    </div>
  } else {
    <SearchForm/>
    <ThreadRows threads={list.threads} time_zone={time_zone}/>
  }
  <div class="row">
    if not cursor.is_empty() { <a href="/">"Newest threads"</a> }
    if list.next is some(next) { <a class="end" href="/?cursor={next}">"Older threads"</a> }
  </div>
}
