// The form at the foot of a thread, and the quote that's attached to it.
import router
import ../../share/quoting { Excerpt }
import ../../src/posts
import ../../src/quotes { Answered, ShownQuote }
import ../../src/threads { ShownPost }
import ./post_card
import ./post_quote { PostQuote }

// This doesn't follow the post's edits, so the words that are sent are those that the writer saw.
pub data ChosenQuote { number: Int, author: Text, excerpt: Excerpt }

pub fn quote_of(post: ShownPost) -> ChosenQuote? {
  excerpt = quoting.excerpt_of(try post.content?.body)
  ChosenQuote { number: post.number, author: post.author, excerpt }
}

pub fn go_to_form() {
  Window.focus("reply-body")
  Window.scroll_into_view("reply-form")
}

pub view ReplyForm(thread_id: Text, edit chosen: ChosenQuote?) {
  fn take_new_words(number: Int) {
    current = await Server.quotes.preview(thread_id, number)
    if current.excerpt is some(excerpt) and @chosen?.number == number {
      @chosen = ChosenQuote { number, author: current.author, excerpt }
    }
  }

  // allow(unchecked-edit): it starts empty, and only adds a post.
  <form
    id="reply-form"
    class="card"
    on.submit={
      answered = @chosen.map(it => Answered { number: it.number, words: it.excerpt.words })
      number = await Server.posts.reply(thread_id, form, answering: answered) catch refusal {
        if refusal.code == quoting.words_changed and answered is some(stale) {
          await take_new_words(stale.number)
        }

        fail refusal
      }

      form.reset()
      @chosen = none
      router.replace(post_card.address(thread_id, number))
    }
  >
    if @chosen is some(quote) {
      <AttachedQuote thread_id={thread_id} chosen={quote} on.drop={@chosen = none}/>
    }
    <div>
      <label>"Your reply" <textarea id="reply-body" name="body" required></textarea></label>
    </div>
    <footer><button class="primary">"Post reply"</button></footer>
  </form>
}

// It does follow the author's name, and whether the post has been removed.
view AttachedQuote(thread_id: Text, chosen: ChosenQuote, on.drop) {
  live current = Server.quotes.preview(thread_id, chosen.number)
  live as_chosen = ShownQuote {
    number: chosen.number,
    author: @current?.author else chosen.author,
    excerpt: chosen.excerpt,
  }

  live shown = if @current?.removed_under is none { some(@as_chosen) } else { @current }

  <div class="attached">
    <PostQuote thread_id={thread_id} quote={@shown}/>
    <button type="button" class="small" on.click={on.drop()}>"Drop the quote"</button>
  </div>
}
