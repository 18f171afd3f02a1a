import server/scenarios { TestClient }
import ./account { joined }
import ./appeals { removed }
import ./club { opened }
import ./main { play }
import ./people { invited }
import ./posts { PostBody, edit_first_post, post_in, started }
import ./threads
import ./removals

const in_march = "Sow them in March."
const in_may = "Sow them in May."

data Garden { owner: TestClient, mo: TestClient, ann: TestClient, bo: TestClient, thread: Text }

// It's March 1, and Ann has started the thread "Beans". Mo is a moderator.
fn beans() -> Garden {
  (owner, ann, bo) = (opened(), joined("ann"), joined("bo"))
  thread = ann.send(Server.posts.start_thread("Beans", in_march))
  Garden { owner, mo: invited("mo", :moderator).0, ann, bo, thread }
}

// The call that a page makes once it has shown `words` as the quote of that post.
pub fn answering(
  thread: Str,
  number: Int,
  words: Str,
  body: PostBody = "Too early.",
) -> calls.ExportCall<Int> {
  Server.posts.reply(thread, body, answering: Answered { number, words })
}

fn post_count(reader: TestClient, thread: Str) -> Int {
  reader.send(Server.threads.read(thread, 1)).posts.size
}

test "no request quotes a post that isn't in the thread, or words that weren't said"
    with scenarios {
  play(() => {
    Garden { ann, bo, thread, .. } = beans()
    other = started(ann, "I hate beans.")
    _ = ann.send(Server.posts.reply(other, "I hate beans."))
    for number in [99, 2, 0, -1, Int.max_value()] {
      expect bo.send(answering(thread, number, "I hate beans.", "I hate beans.")) fails e
        and e.kind is :not_found
    }

    for words in ["I hate beans.", "Sow them", "Beans", ""] {
      expect bo.send(answering(thread, 1, words)) fails e and e.kind is :invalid
    }

    expect post_count(bo, thread) == 1
    expect bo.send(answering(thread, 1, in_march)) == 2
  })
}

test "a reply is refused if an edit has changed the words that it answers" with scenarios {
  play(() => {
    Garden { ann, bo, thread, .. } = beans()
    edit_first_post(ann, thread, in_may)
    expect bo.send(answering(thread, 1, in_march)) fails e and e.message.contains("has been edited")
    expect bo.send(answering(thread, 1, in_may)) == 2
  })
}

test "nobody quotes a removed post, and a refusal doesn't confirm a guess at it" with scenarios {
  play(() => {
    Garden { mo, ann, bo, thread, .. } = beans()
    id = removed(mo, thread, 1)
    for writer in [mo, ann, bo] {
      for words in [in_march, in_may] {
        expect writer.send(answering(thread, 1, words)) fails e
          and e.message.starts_with("That post has been removed")
      }
    }

    mo.send(Server.removals.overturn(id))
    expect bo.send(answering(thread, 1, in_march)) == 2
  })
}
