// What an owner sees until the forum is open.
import editing { Draft }
import icons { Icon }
import locale
import widgets/dialog
import ../../src/club { FoundingRule, Opening }
import ../../src/rulebook { Wording }
import ./layout { Field }

pub view OpeningForm() {
  live time_zones = Server.club.time_zones()

  <title>"Open your forum"</title>
  <div class="stack reading">
    <hgroup>
      <h1>"Open your forum"</h1>
      <p>
        "The founding rules apply from the first post. After that, every change takes a week's notice."
      </p>
    </hgroup>
    if @time_zones is some(names) { <OpeningFields time_zones={names}/> }
  </div>
}

view OpeningFields(time_zones: List<Text>) {
  var draft = Draft<Opening>.blank().preset((edit new) => {
    new.time_zone.set(time_zones.first_where(name => name == locale.zone_name()) else "UTC")
    new.rules.set(suggested_rules())
  })

  <form edits={edit @draft} key={1} on.submit={await confirm_and_open(form)}>
    <div class="card columns">
      <Field label="Club name" value={edit @draft.name} required autofocus/>
      <label>
        "Time zone"
        <select aria-label="Time zone" value={edit @draft.time_zone}>
          for name in time_zones { <option value={name}>{name.replace("_", " ")}</option> }
        </select>
        <small>"Rules change at midnight here. It can't be changed later."</small>
      </label>
    </div>
    <h2>"Founding rules"</h2>
    for i, rule in @draft.rules {
      <div class="card founding-rule">
        <span class="rule-number" aria-hidden="true">"{i + 1}"</span>
        <div class="stack">
          <input
            aria-label="Title of rule {i + 1}"
            placeholder="Title"
            value={edit @draft.rules[i].wording.title}
            required
          />
          <textarea
            aria-label="Wording of rule {i + 1}"
            placeholder="What the rule says"
            value={edit @draft.rules[i].wording.text}
            required
          ></textarea>
        </div>
        <button
          type="button"
          class="ghost icon"
          aria-label="Drop rule {i + 1}"
          on.click={_ = @draft.rules.remove(i)}
        >
          <Icon name={icons.x}/>
        </button>
      </div>
    }
    <div class="row">
      <button type="button" on.click={@draft.rules.add().id.set(Random.below(1 << 50))}>
        <Icon name={icons.plus}/>"Add a rule"
      </button>
      <button class="primary end">"Open the forum"</button>
    </div>
  </form>
}

fn confirm_and_open(opening: Opening) {
  detail = "These rules take effect now, and their wording stays on the record for good."
  if await dialog.confirm("Open {opening.name}?", detail: detail, accept: "Open it") {
    await Server.club.open(opening)
  }
}

fn suggested_rules() -> List<FoundingRule> {
  civility = Wording {
    title: "Be civil",
    text: "Disagree with what someone says, but don't insult or threaten them.",
  }

  advertising = Wording {
    title: "No advertising",
    text: "Don't use the forum to promote a business.",
  }

  [FoundingRule { id: 1, wording: civility }, FoundingRule { id: 2, wording: advertising }]
}
