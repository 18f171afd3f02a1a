// Searching the posts.
import icons { Icon }
import router
import ../../src/badges { Badge }
import ../../src/club
import ../../src/search { Match }
import ./layout { Shell }
import ./post_card
import ./role_badge { RoleBadge }
import ./time_ago { TimeAgo }

pub view SearchForm(words: Str = "") {
  <form role="search" on.submit={show_results(form)}>
    <div class="input">
      <input
        enterkeyhint="search"
        name="words"
        aria-label="Search the posts"
        placeholder="Search the posts"
        value={words}
        required
      />
      <button class="ghost icon small" aria-label="Search"><Icon name={icons.search}/></button>
    </div>
  </form>
}

fn show_results(words: Text) { router.push("/threads/search?words={words}") }

view SearchScreen(words: Text = "") at "/threads/search" in Shell {
  live about = await Server.club.about()
  live results = await Server.search.find(words)
  live staff = await Server.badges.all()

  <title>"Search"</title>
  <div class="stack reading">
    <a class="back" href="/"><Icon name={icons.arrow_left}/>"All threads"</a>
    <h1>"Search"</h1>
    <SearchForm words={words} key={words}/>
    if @results.matches.is_empty() and not words.is_blank() {
      <p class="empty">"No post has all of those words."</p>
    }
    for found in @results.matches key "{found.thread_id} {found.number}" {
      if @about is some(about) {
        <MatchCard found={found} staff={@staff} time_zone={about.time_zone}/>
      }
    }
    if @results.has_more {
      <p class="muted">"There are more. Add a word to narrow the search."</p>
    }
  </div>
}

view MatchCard(found: Match, staff: List<Badge>, time_zone: Str) {
  <div class="card stack match" style.gap=".25rem">
    <a href={post_card.address(found.thread_id, found.number)}>
      <strong>{found.thread_title}</strong>
    </a>
    <p>{found.excerpt}</p>
    <small class="muted">
      "{found.author} " <RoleBadge author_id={found.author_id} staff={staff}/>
      " · " <TimeAgo at={found.written_at} time_zone={time_zone}/>
    </small>
  </div>
}
