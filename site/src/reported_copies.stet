// What a post said when it was reported, if it has been edited since.
import extra/data_table/pagination { Pagination }
import ../../src/posts { Content }
import ../../src/reports { CopyPage }

pub view ReportedCopies(thread_id: Text, number: Int, first_page: CopyPage) {
  var chosen_page = 1
  live page = @chosen_page.clamp(1, first_page.page_count)

  if @page == 1 {
    <CopyList contents={first_page.contents}/>
  } else {
    <LaterCopies thread_id={thread_id} number={number} page={@page}/>
  }
  if first_page.page_count > 1 {
    <Pagination
      label="Pages of what was reported"
      page={@page}
      page_count={first_page.page_count}
      on.change={@chosen_page = value}
    />
  }
}

view LaterCopies(thread_id: Text, number: Int, page: Int) {
  live copies = Server.reports.copies(thread_id, number, page)

  if @copies is some(copies) { <CopyList contents={copies.contents}/> }
}

view CopyList(contents: List<Content>) {
  for i, content in contents key i {
    <div class="inset reported-copy">
      <small>"What was reported"</small>
      if content.title is some(title) { <strong>{title}</strong> }
      <p class="post-body quoted-post" tabindex="0">{content.body}</p>
    </div>
  }
}
