// What the saved appeals mean: who may decide, and what a win protects.
part of state

pub fn State.has_waiting_appeal(self, removal_id: Str) -> Bool {
  @appeals.get(removal_id) is some(appeal) and appeal.closing is none
}

// Whether someone neither wrote a post nor has ever removed it.
pub fn State.is_impartial(self, user_id: Str, post: PostKey) -> Bool {
  claim result
    == (@posts.row(post)?.author_id != user_id and every id: Text {
      if @removals.row(id) is some(removal) and removal.post == post {
        removal.moderator_id != user_id
      }
    })

  @posts.get(post)?.author_id != user_id
    and @removals.all_with_key(it => it.post, post).values().all(it => it.moderator_id != user_id)
}

// Returns the ids of everyone who isn't impartial about a post.
pub fn State.involved_in(self, post: PostKey) -> List<Text> {
  claim every user_id: Text { result.has(user_id) != @is_impartial(user_id, post) }

  var ids = @removals.all_with_key(it => it.post, post).values().map(it => it.moderator_id)
  if @posts.get(post) is some(saved) { ids.push(saved.author_id) }
  ids
}

pub fn Appeal.is_won(self) -> Bool { @closing is some(closing) and closing.outcome is not :upheld }

// A post has won an appeal against a removal under `rule`, and hasn't been edited since.
pub spec fn State.is_protected(self, post: PostKey, rule: Int) -> Bool {
  any id: Text {
    @removals.row(id) is some(removal)
      and removal.post == post
      and removal.cites.0 == rule
      and @appeals.row(id)?.closing is some(closing)
      and closing.outcome is :allowed | :rule_changed | :conceded
      and closing.post_edited_at == @posts.row(post)?.edited_at
  }
}

// Returns the numbers of the rules that a post can't be removed under until it's edited.
pub fn State.ruled_out(self, post: PostKey) -> List<Int> {
  claim every rule: Int { result.has(rule) == @is_protected(post, rule) }

  edited_at = @posts.get(post)?.edited_at
  rows = @removals.all_with_key(it => it.post, post).to_list()
  prove every row in rows { @removals.row(row.0) == row.1 and row.1.post == post }
  prove every id: Text {
    if @removals.row(id) is some(removal) and removal.post == post { rows.has((id, removal)) }
  }

  beaten = rows.filter(row => {
    @appeals.get(row.0) is some(appeal)
      and appeal.is_won()
      and appeal.closing?.post_edited_at == edited_at
  })

  beaten.map(row => row.1.cites.0)
}
