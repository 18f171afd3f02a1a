// The rulebook, with every rule's history, and the rules as they stood on one day.
import icons { Icon }
import locale
import router
import time { Date }
import ../../src/account
import ../../src/club
import ../../src/rulebook
import ./change_dialog { ChangeDialog, Plan }
import ./layout { NotOpenYet, Shell }
import ./rule_history { RuleHistory }
import ./wordings { CitedRule }

view RulebookScreen(edit marked: Bool = false) at "/rules" in Shell {
  live me = await Server.account.me()
  live about = await Server.club.about()
  live rules = await Server.rulebook.history()
  live most_removals = @rules.flat_map(rule => rule.versions.map(it => it.removals)).max() else 0
  var plan: Plan? = none

  <title>"Rulebook"</title>
  if @about is some(about) {
    <header>
      <hgroup>
        <h1>"Rulebook"</h1>
        <p>
          "Every wording that the house rules have had. Once one takes effect, nobody can alter it."
        </p>
      </hgroup>
      if @me.is_owner {
        <button class="primary" on.click={@plan = :add}>
          <Icon name={icons.plus}/>"Add a rule"
        </button>
      }
    </header>
    <div class="row">
      <DayPicker day={about.today}/>
      <label class="end">
        <input type="checkbox" role="switch" checked={edit @marked}/>
        "Mark what changed"
      </label>
    </div>
    for rule in @rules {
      <RuleHistory
        rule={rule}
        most_removals={@most_removals}
        is_marked={@marked}
        is_owner={@me.is_owner}
        today={about.today}
        on.plan={@plan = value}
      />
    }
    if @plan is some(plan) {
      <ChangeDialog plan={plan} rules={@rules} today={about.today} on.close={@plan = none}/>
    }
  } else {
    <NotOpenYet/>
  }
}

view RulesOnDayScreen(day: Date) at "/rules/on/{day}" in Shell {
  live about = await Server.club.about()
  live in_force = await Server.rulebook.on_day(day)
  live heading = "The rules on {locale.date(day, :long)}"

  <title>{@heading}</title>
  <div class="stack reading">
    <a class="back" href="/rules"><Icon name={icons.arrow_left}/>"The whole rulebook"</a>
    <hgroup>
      <h1>{@heading}</h1>
      if @about is some(about) and day > about.today {
        <p>"This is how they'll stand if what's scheduled now goes ahead."</p>
      } else {
        <p>"A post that was written or last edited on this day answers to these, and no others."</p>
      }
    </hgroup>
    <DayPicker day={day}/>
    if @in_force.is_empty() { <p class="empty">"No rule is in force on this day."</p> }
    for cited in @in_force { <div class="card"><CitedRule cited={cited}/></div> }
  </div>
}

view DayPicker(day: Date) {
  <form class="day-picker" on.submit={show_day(form)}>
    <label>"See the rules on" <input type="date" name="day" value={day} required/></label>
    <button>"Show"</button>
  </form>
}

fn show_day(day: Date) { router.push("/rules/on/{day}") }
