// The moderators' queue of reported posts.
import calls
import icons { Icon }
import router
import extra/data_table/pagination { Pagination }
import ../../share/paging
import ../../src/badges
import ../../src/club
import ../../src/reports { Complaint }
import ./layout { Shell }
import ./post_card { PostCard }
import ./reported_copies { ReportedCopies }
import ./time_ago { TimeAgo }

view ReportsScreen(page: Int = 1) at "/reports" in Shell {
  live about = await Server.club.about()
  live waiting = await Server.reports.waiting(page)
  live count = await Server.reports.waiting_count()
  live staff = await Server.badges.all()

  <title>"Reports"</title>
  <header>
    <hgroup>
      <h1>"Reports"</h1>
      <p>"Posts that members have asked you to look at, with the longest wait first."</p>
    </hgroup>
  </header>
  if @waiting.is_empty() {
    <div class="empty"><Icon name={icons.flag}/><h2>"Nothing is waiting"</h2></div>
  }

  open_club = @about else return

  for reported in @waiting key "{reported.post.thread_id} {reported.post.number}" {
    post = reported.post
    <div class="stack reported">
      <h2><a href={post_card.address(post.thread_id, post.number)}>{reported.thread_title}</a></h2>
      <div class="with-sidebar">
        <div class="stack texts">
          <PostCard post={post} about={open_club} staff={@staff}/>
          <ReportedCopies post={post} first_page={reported.copies}/>
        </div>
        <ComplaintCard
          complaint={reported.complaint}
          is_removed={post.removal is not none}
          time_zone={open_club.time_zone}
        />
      </div>
    </div>
  }
  if @count > paging.posts_per_page {
    <Pagination
      page={paging.nearest(page, @count).number}
      page_count={paging.page_of(@count)}
      on.change={router.push("/reports?page={value}")}
    />
  }
}

view ComplaintCard(complaint: Complaint, is_removed: Bool, time_zone: Str) {
  live decision = calls.deciding_on(complaint)

  <div class="card stack">
    <h3><Icon name={icons.flag}/>{complaint.reports.size.with_noun("report", "reports")}</h3>
    for i, report in complaint.reports key i {
      <div class="report">
        <p class="post-body">{report.reason}</p>
        <small class="muted">
          "{report.reporter}, " <TimeAgo at={report.at} time_zone={time_zone}/>
        </small>
      </div>
    }
    <button on.click={await Server.reports.dismiss(@decision.seen)}>
      if is_removed { "Leave it removed" } else { "Keep the post" }
    </button>
  </div>
}
