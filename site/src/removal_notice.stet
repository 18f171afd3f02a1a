// What stands in a removed post's place.
import icons { Icon }
import locale
import ../../src/badges { Badge }
import ../../src/threads { ShownPost, ShownRemoval }
import ./appeal_notice { AppealNotice }
import ./post_quote { PostQuote }
import ./wordings { CitedRule }

pub view RemovalNotice(
  removal: ShownRemoval,
  post: read ShownPost?,
  staff: List<Badge>,
  time_zone: Str,
  is_open: Bool = false,
) {
  <div class="removal">
    <p class="verdict">
      <Icon name={icons.gavel}/>
      <span>
        "Removed by {removal.moderator} on {locale.moment_date(removal.removed_at, zone: time_zone)} under "
        <a href="/rules#rule-{removal.cited.rule}">"rule {removal.cited.rule}"</a>
      </span>
    </p>
    <CitedRule cited={removal.cited}/>
  </div>
  if not removal.note.is_blank() {
    <p class="note"><strong>"Note to the author: "</strong> {removal.note}</p>
  }
  if post is some(shown) and shown.content is some(removed) {
    <details open={is_open}>
      <summary>"What it said (only the author and moderators see this)"</summary>
      <div class="inset">
        <PostQuote thread_id={shown.thread_id} quote={shown.quote}/>
        if removed.title is some(title) { <strong>{title}</strong> }
        <p class="post-body">{removed.body}</p>
      </div>
    </details>
  }
  if removal.appeal is some(appeal) { <AppealNotice appeal={appeal} staff={staff}/> }
}
