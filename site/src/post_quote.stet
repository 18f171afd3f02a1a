// The quote that stands above a reply's words, if it has one.
import ../../src/quotes { ShownQuote }
import ./post_card

pub view PostQuote(thread_id: Str, quote: ShownQuote?) {
  shown = quote else return

  <figure class="quote">
    <figcaption>
      <strong>{shown.author}</strong>
      " wrote in "
      <a href={post_card.address(thread_id, shown.number)}>"post {shown.number}"</a>
      if shown.is_edited_since { " · " <em>"edited since"</em> }
    </figcaption>
    if shown.excerpt is some(excerpt) {
      <blockquote>
        {excerpt.words} if excerpt.has_more { "…" }
      </blockquote>
    }
    if shown.removed_under is some(rule) {
      <small class="muted">
        "That post was removed under rule {rule}, so only its author and the moderators see its words."
      </small>
    }
  </figure>
}
