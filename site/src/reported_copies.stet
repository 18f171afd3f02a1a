// What a post said when it was reported, if it has been edited since.
import extra/data_table/pagination { Pagination }
import ../../src/posts { Content }
import ../../src/reports { CopyPage }
import ../../src/threads { ShownPost }
import ./post_quote { PostQuote }

pub view ReportedCopies(post: ShownPost, first_page: CopyPage) {
  var chosen_page = 1
  live page = @chosen_page.clamp(1, first_page.page_count)

  if @page == 1 {
    <CopyList post={post} contents={first_page.contents}/>
  } else {
    <LaterCopies post={post} page={@page}/>
  }
  if first_page.page_count > 1 {
    <Pagination
      label="Pages of what was reported"
      page={@page}
      page_count={first_page.page_count}
      on.change={@chosen_page = value}
    />
  }
}

view LaterCopies(post: ShownPost, page: Int) {
  live copies = Server.reports.copies(post.thread_id, post.number, page)

  if @copies is some(copies) { <CopyList post={post} contents={copies.contents}/> }
}

// A reply's quote never changes, so each copy had the one that it has now.
view CopyList(post: ShownPost, contents: List<Content>) {
  for i, content in contents key i {
    <div class="inset reported-copy">
      <small>"What was reported"</small>
      <PostQuote thread_id={post.thread_id} quote={post.quote}/>
      if content.title is some(title) { <strong>{title}</strong> }
      <p class="post-body quoted-post" tabindex="0">{content.body}</p>
    </div>
  }
}
