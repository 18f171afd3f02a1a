// The log of removals, and the record of one appeal.
import icons { Icon }
import locale
import extra/data_table { DataTable }
import ../../src/badges
import ../../src/club
import ../../src/removal_log { LogEntry }
import ./appeal_notice
import ./layout { Shell }
import ./post_card
import ./removal_notice { RemovalNotice }

view LogScreen() at "/removals" in Shell {
  live entries = await Server.removal_log.all()
  live columns = [
    data_table.column("thread_title", "Post", cell_class: "wrap", also_shows: ["author"]),
    data_table.column("rule_title", "Rule", filter: true, cell_class: "wrap"),
    data_table.column("removed_on", "Removed"),
    data_table.column("moderator", "Moderator", filter: true),
    data_table.column("outcome", "Outcome", filter: true),
    data_table.column("appeal", "Appeal", filter: true, cell_class: "wrap"),
  ]
  live table = data_table.table(@entries, entry => entry.id, @columns)

  <title>"Removals"</title>
  <header>
    <hgroup>
      <h1>"Removals"</h1>
      <p>"Every post that has been removed, who removed it, and the wording that they cited."</p>
    </hgroup>
  </header>
  <div class="card">
    <DataTable table={@table} label="Removals" empty="No post has been removed.">
      view cell(entry, field) {
        match field {
          "thread_title" => <PostCell entry={entry}/>
          "rule_title" => <RuleCell entry={entry}/>
          "removed_on" => "{locale.date(entry.removed_on)}"
          "outcome" => <OutcomeCell overturned_by={entry.overturned_by}/>
          "appeal" => <AppealCell entry={entry}/>
          else => "{@table.cell_text(entry, field)}"
        }
      }
    </DataTable>
  </div>
}

view PostCell(entry: LogEntry) {
  <div class="two-lines">
    <a href={post_card.address(entry.thread_id, entry.number)}>{entry.thread_title}</a>
    <small>"#{entry.number} by {entry.author}, {locale.date(entry.judged_on)}"</small>
  </div>
}

view RuleCell(entry: LogEntry) {
  <div class="two-lines">
    <a href="/rules#rule-{entry.rule}">"{entry.rule}. {entry.rule_title}"</a>
    <small>"As worded from {locale.date(entry.worded_from)}"</small>
  </div>
}

view OutcomeCell(overturned_by: Text?) {
  if overturned_by is some(name) {
    <span class="badge success">"Overturned by {name}"</span>
  } else {
    <span class="badge">"Stands"</span>
  }
}

view AppealCell(entry: LogEntry) {
  status = entry.appeal else return

  <div class="appeal-cell">
    match status {
      :waiting => <span>"Waiting"</span>
      :closed(outcome, moderator, day) => {
        <span>"{appeal_notice.outcome_label(outcome)} by {moderator}"</span>
        <small class="muted">{locale.date(day)}</small>
      }
    }
    if entry.may_read_appeal { <a href="/removals/{entry.id}">"Read the appeal"</a> }
  </div>
}

view AppealRecordScreen(id: Text) at "/removals/{id}" in Shell {
  live about = await Server.club.about()
  live record = await Server.removal_log.appeal_against(id)
  live staff = await Server.badges.all()
  live entry = @record.entry

  <title>"{@entry.author}'s appeal"</title>

  open_club = @about else return

  <div class="stack reading">
    <a class="back" href="/removals"><Icon name={icons.arrow_left}/>"All removals"</a>
    <h1>"{@entry.author}'s appeal"</h1>
    <article class="card stack">
      <header class="row">
        <PostCell entry={@entry}/>
        <div class="end"><OutcomeCell overturned_by={@entry.overturned_by}/></div>
      </header>
      <RemovalNotice
        removal={@record.removal}
        post={none}
        staff={@staff}
        time_zone={open_club.time_zone}
      />
    </article>
  </div>
}
