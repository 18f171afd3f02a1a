// One thread, and the form that starts a new one.
import icons { Icon }
import router
import extra/data_table/pagination { Pagination }
import ../../src/badges
import ../../src/changes
import ../../src/club
import ../../src/posts
import ../../src/threads
import ./coming_changes { ComingChanges }
import ./layout { Field, NotOpenYet, Shell }
import ./post_card { PostCard }
import ./reply_form { ChosenQuote, ReplyForm }

view ThreadScreen(id: Text, page: Int = 1) at "/threads/{id}" in Shell {
  live about = await Server.club.about()
  live thread = await Server.threads.read(id, page)
  live staff = await Server.badges.all()
  live coming = await Server.changes.coming()
  live last_shown = @thread.posts.last()?.number else 0

  // This lasts from one page of the thread to another, as the draft does.
  var chosen_quote: ChosenQuote? = none

  // If this is lost, the posts only stay marked as new, so it isn't worth a message.
  task mark_read {
    restart on @last_shown

    await Server.threads.mark_read(id, @last_shown) catch _ {}
  }

  <title>{@thread.title}</title>

  open_club = @about else return

  <div class="with-sidebar">
    <div class="stack">
      <a class="back" href="/"><Icon name={icons.arrow_left}/>"All threads"</a>
      <h1>{@thread.title}</h1>
      for post in @thread.posts {
        <PostCard
          post={post}
          about={open_club}
          staff={@staff}
          id="post-{post.number}"
          offers_quote={true}
          on.quote={
            @chosen_quote = reply_form.quote_of(post)
            reply_form.go_to_form()
          }
        />
      }
      if @thread.page_count > 1 {
        <Pagination
          page={@thread.page}
          page_count={@thread.page_count}
          on.change={router.push("/threads/{id}?page={value}")}
        />
      }
      <ReplyForm thread_id={id} chosen={edit @chosen_quote}/>
    </div>
    <aside><ComingChanges coming={@coming} today={open_club.today}/></aside>
  </div>
}

view NewThreadScreen() at "/threads/new" in Shell {
  live about = await Server.club.about()
  live coming = await Server.changes.coming()

  <title>"Start a thread"</title>
  if @about is some(about) {
    <div class="with-sidebar">
      <div class="stack">
        <h1>"Start a thread"</h1>
        <NewThreadForm/>
      </div>
      <aside><ComingChanges coming={@coming} today={about.today}/></aside>
    </div>
  } else {
    <NotOpenYet/>
  }
}

view NewThreadForm() {
  <form
    class="card"
    on.submit={
      id = await Server.posts.start_thread(form)
      router.replace("/threads/{id}")
    }
  >
    <Field label="Title" name="title" required autofocus autocomplete="off"/>
    <div>
      <label>"Your post" <textarea name="body" required style.min-height="12rem"></textarea></label>
    </div>
    <footer>
      <button type="button" on.click={router.push("/")}>"Cancel"</button>
      <button class="primary">"Post thread"</button>
    </footer>
  </form>
}
