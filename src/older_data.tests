// Starts the server on data from an older release, which lacks the tables that came later.
import calls { Edit }
import test_tabs { css }
import server/members
import server/private_rows { Private }
import server/rules
import server/saved_state { Tx }
import server/scenarios { main_host, start }
import server/store
import ./account { joined, signed_in }
import ./appeals
import ./characters { skin_tone }
import ./helpers/actions { deciding, enable_ann, expect_last_day, lines_in, post_in, removed }
import ./helpers/calendar { april, go_to, march }
import ./helpers/forum { spade }
import ./helpers/wordings { be_kind, no_selling }
import ./main { play }
import ./people { id_of, invited }
import ./posts
import ./removal_log
import ./reports
import ./roles { Role }
import ./state {
  Club, Content, Post, PostBody, PostKey, Removal, Report, ReportKey, Revision, RevisionKey, Thread,
}

// These tables are all from the first release, and have none of the guarantees. So there are no
// copies of what was reported, appeals, quotes, extensions or times of disabling.
type OlderState {
  club: Club? = none,
  names: store.Table<Text, Text> = store.Table(),
  revisions: store.Table<RevisionKey, Revision> = store.Table(),
  threads: store.Table<Text, Thread> = store.Table(),
  posts: store.Table<PostKey, Post> = store.Table(),
  contents: store.Table<PostKey, Private<Content>> = store.Table(),
  removals: store.Table<Text, Removal> = store.Table(),
  reports: store.Table<ReportKey, Private<Report>> = store.Table(),
}

OlderState is store.Tables

OlderState is saved_state.Stored {
  keeps_members = true
  keeps_jobs = true

  fn rules(_before: OlderState, _after: OlderState, edit _tx: Tx) {}
}

const older = saved_state.Database<OlderState>.new()

// A member can be `signed_in(login)` if they've joined, and haven't been disabled.
data Account { login: Text, name: Text, role: Role = :member, status: AccountStatus = :joined }
type AccountStatus = invited | joined | disabled

// Saves a forum that opened on March 1, and restarts the server on it. `fill` adds a test's own
// rows, and is given the accounts' ids by login.
fn start_on_older_data(accounts: [Account], fill: fn(edit OlderState, Map<Text, Text>)) {
  main_host().run_function(() => {
    with saved_state.Store = older.open_in("older", state.store_options) {
      password = members.hash_password("a-password", older)
      older.change(rules.no_caller(), (db, tx) => {
        db.club = Club { name: "Growers", time_zone: "UTC", opened_on: march(1) }
        for (rule, wording) in [(1, be_kind), (2, no_selling)] {
          db.revisions.put((rule, march(1)), Revision { wording, announced_on: march(1) })
        }

        var ids = Map<Text, Text>()
        for account in accounts {
          ids[account.login] = add_account(edit tx, account, password)
          db.names.put(ids[account.login], account.name)
        }

        fill(edit db, ids)
      })
    }
  })

  start(["DATA=older"])
}

fn add_account(edit tx: Tx, account: Account, password: members.PasswordHash) -> Text {
  email = "{account.login}@example.com"
  if account.status is :invited {
    return members.add_account(edit tx, email, members.no_password(), older).id
  }

  id = members.add_account(edit tx, email, password, older).id
  members.confirm_address(edit tx, id, email, members.allowed_by_app(), older)
  members.set_role(edit tx, id, account.role.rank(), members.allowed_by_app(), older)
  if account.status is :disabled {
    members.disable(edit tx, id, members.allowed_by_app(), older)
  }

  id
}

// It was written on March 1.
fn OlderState.add_post(edit self, key: PostKey, author_id: Text, content: Content) {
  written_at = march(1).start_of_day()
  @threads.put(key.0, Thread { last_post_at: written_at })
  @posts.put(key, Post { author_id, written_at, judged_on: march(1) })
  @contents.put(key, Private(author_id, content))
}

// The thread "spade" was removed on March 2, and that removal's id is "earlier".
fn OlderState.add_removed_spade(edit self, author_id: Text, moderator_id: Text, rule: Int) {
  @add_post(("spade", 1), author_id, Content { title: "Spade", body: spade })
  @removals.put("earlier", Removal {
    post: ("spade", 1),
    judged_on: march(1),
    cites: (rule, march(1)),
    note: "",
    moderator_id,
    removed_at: march(2).start_of_day(),
  })
}

test "a report from before there were copies has none, and can be cleared"
    with scenarios, test_tabs {
  play(() => {
    report = Report { reason: "Rude.", at: Clock.now() }
    start_on_older_data([], (db, _) => {
      db.add_post(("slugs", 1), "ann", Content { title: "Slugs", body: "Beans." })
      db.reports.put(("slugs", 1, "bo"), Private("bo", report))
    })

    tab = signed_in("owner").open_tab("/reports")
    expect tab.texts(css(".post-body")) == ["Beans.", "Rude."]
    tab.click("Keep the post")
    expect tab.is_visible("Nothing is waiting")
  })
}

test "a removal from before there were appeals can be appealed" with scenarios {
  play(() => {
    owner = Account { login: "owner", name: "Owner", role: :owner }
    start_on_older_data([owner], (db, ids) => db.add_removed_spade(ids["owner"], "mo", rule: 1))
    go_to(march(3))
    (author, (max, _)) = (signed_in("owner"), invited("max", :moderator))
    expect post_in(author, "spade").removal?.last_day_to_appeal == march(16)
    expect author.send(Server.removal_log.recent_own()).size == 1
    author.send(Server.appeals.add("earlier", "It was a gift."))
    max.send(deciding("earlier", :allow))
    expect post_in(max, "spade").ruled_out == [1]
  })
}

test "a post from before there were quotes can be quoted" with scenarios, test_tabs {
  play(() => {
    start_on_older_data([], (db, _) => {
      db.names.put("ann", "Ann")
      db.add_post(("beans", 1), "ann", Content { title: "Beans", body: "Sow them in March." })
    })

    tab = joined("bo").open_tab("/threads/beans")
    expect tab.texts(css("h1")) == ["Beans"] and lines_in(tab, ".post") == ["Sow them in March."]
    tab.click("Quote post 1")
    tab.type("Your reply", "Too early.")
    tab.click("Post reply")
    expect lines_in(tab, "#post-2") == ["Ann wrote in post 1", "Sow them in March.", "Too early."]
  })
}

// ## What today's checks would have refused or recorded

const freezing: PostBody = "a" + skin_tone.repeat(9_900)

// Ann offered her spade, and Bo replied with `freezing`. He began a thread with it too. Mo removed
// Ann's post, and has since disabled her. Three names only differ by spaces. It's now March 21.
fn play_after_upgrade(scene: fn()) {
  play(() => {
    accounts = [
      Account { login: "owner", name: "Owner", role: :owner },
      Account { login: "mo", name: "Mo", role: :moderator },
      Account { login: "ann", name: "Ann", status: :disabled },
      Account { login: "bo", name: "Bo Lee" },
      Account { login: "cy", name: "BoLee" },
      Account { login: "di", name: "B o Lee", status: :invited },
    ]
    start_on_older_data(accounts, (db, ids) => {
      db.add_removed_spade(ids["ann"], ids["mo"], rule: 2)
      db.add_post(("spade", 2), ids["bo"], Content { title: none, body: freezing })
      db.add_post(("tones", 1), ids["bo"], Content { title: "Tones", body: freezing })
    })

    go_to(march(21))
    scene()
  })
}

test "an older reply with too much in one character loads, and can be quoted, reported and removed"
    with scenarios, test_tabs {
  play_after_upgrade(() => {
    (mo, cy, bo) = (signed_in("mo"), signed_in("cy"), signed_in("bo"))
    tab = cy.open_tab("/threads/spade")
    expect tab.texts(css("#post-2 .post-body")) == [freezing]

    tab.click("Quote post 2")
    tab.type("Your reply", "What's this?")
    tab.click("Post reply")
    expect post_in(cy, "spade", 3).quote?.excerpt?.words == freezing.first_chars(300)

    cy.send(Server.reports.add("spade", 2, "It's slow."))
    _ = removed(mo, "spade", 1, number: 2)
    expect post_in(cy, "spade", 2).content is none
    expect post_in(bo, "spade", 2).content?.body == freezing
  })
}

test "an edit can leave such a text alone or mend it, but not save another" with scenarios {
  play_after_upgrade(() => {
    saved = Content { title: "Tones", body: freezing }
    (content, status) = each(
      (saved, 200),
      (Content { ..saved, title: "Shades" }, 200),
      (Content { ..saved, body: "Sorry." }, 200),
      (Content { ..saved, body: "{freezing}!" }, 400),
    )
    editing = Server.posts.update("tones", 1, Edit.of(saved, content))
    expect signed_in("bo").post_call(editing).status() == status
  })
}

test "someone who was already disabled counts as disabled since the forum opened" with scenarios {
  play_after_upgrade(() => {
    // Disabling her again mustn't make it seem recent.
    mo = signed_in("mo")
    if each(false, true) {
      _ = mo.send(Server.people.set_disabled(id_of(mo, "ann"), true))
    }

    enable_ann(april(10))
    expect_last_day("spade", april(24))
  })
}

test "members whose names only differ by a space keep them, but can't take another such"
    with scenarios {
  play_after_upgrade(() => {
    (owner, cy) = (signed_in("owner"), signed_in("cy"))
    expect cy.send(Server.account.rename(Edit.of("BoLee", "BoLee"))) == "BoLee"
    expect cy.send(Server.account.rename(Edit.of("BoLee", "Bo  Lee"))) fails e
      and e.message == state.name_taken.text()
    owner.send(Server.people.invite("B o Lee", "di@example.com", :member))
    expect owner.send(Server.people.list()).map(it => it.name).sorted()
      == ["Ann", "B o Lee", "Bo Lee", "BoLee", "Mo", "Owner"]
  })
}
