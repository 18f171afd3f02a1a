// A moderator's queue of the appeals that they may decide.
import icons { Icon }
import router
import extra/data_table/pagination { Pagination }
import ../../share/paging
import ../../src/appeal_queue { AppealedPost }
import ../../src/badges
import ../../src/club
import ./decision_dialog { Choice, DecisionDialog }
import ./layout { Shell }
import ./post_card { PostCard }

view AppealsScreen(page: Int = 1) at "/appeals" in Shell {
  live about = await Server.club.about()
  live waiting = await Server.appeal_queue.waiting(page)
  live count = await Server.appeal_queue.waiting_count()
  live staff = await Server.badges.all()

  // This outlasts the appeal's place in the queue, so whoever decides second is told why not.
  var deciding: (AppealedPost, Choice)? = none

  <title>"Appeals"</title>
  <div class="stack reading">
    <hgroup>
      <h1>"Appeals"</h1>
      <p>
        "Appeals about posts that you didn't write and have never removed, with the longest wait first."
      </p>
    </hgroup>
    if @waiting.is_empty() {
      <div class="empty"><Icon name={icons.scale}/><h2>"Nothing is waiting"</h2></div>
    }
    for appealed in @waiting {
      open_club = @about else continue
      post = appealed.post
      <div class="stack appealed">
        <h2>
          <a href={post_card.address(post.thread_id, post.number)}>{appealed.thread_title}</a>
        </h2>
        <PostCard post={post} about={open_club} staff={@staff} shows_removed_text={true}/>
        <div class="actions">
          for choice in Choice.all {
            <button on.click={@deciding = (appealed, choice)}>{choice.verb}</button>
          }
        </div>
      </div>
    }
    if @count > paging.posts_per_page {
      <Pagination
        page={paging.nearest(page, @count).number}
        page_count={paging.page_of(@count)}
        on.change={router.push("/appeals?page={value}")}
      />
    }
  </div>
  if @deciding is some((appealed, choice)) {
    <DecisionDialog
      id={appealed.id}
      post={appealed.post}
      choice={choice}
      on.close={@deciding = none}
    />
  }
}
