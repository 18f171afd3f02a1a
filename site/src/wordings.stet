// How a rule and its wording are drawn, on whichever screen.
import locale
import time { Date }
import extra/diff_view
import extra/prose_diff
import ../../src/rulebook { Citation }

pub view RuleNumber(number: Int) {
  <span class="rule-number" role="img" aria-label="Rule {number}">"{number}"</span>
}

pub view CitedRule(cited: Citation) {
  <span class="cited-rule">
    <RuleNumber number={cited.rule}/>
    <strong>{cited.wording.title}</strong>
    <span class="wording">{cited.wording.text}</span>
    <small class="muted">"As worded from {locale.date(cited.starts_on)}"</small>
  </span>
}

// A form's field for choosing one of these rules. It gives the rule's number.
pub view RuleChoices(legend: Str, choices: List<Citation>, ruled_out: List<Int>) {
  <fieldset name="rule" class="rule-choices">
    <legend>{legend}</legend>
    if choices.is_empty() {
      <p class="alert">"No rule was in force that day, so it can't have broken one."</p>
    }
    for cited in choices {
      if ruled_out.has(cited.rule) {
        <div class="inset ruled-out">
          <strong>"Rule {cited.rule}, “{cited.wording.title}”, is unavailable."</strong>
          <small>"This post won an appeal under it, and hasn't been edited since."</small>
        </div>
      } else {
        <label>
          <input type="radio" name="rule" value={cited.rule} required/>
          <CitedRule cited={cited}/>
        </label>
      }
    }
  </fieldset>
}

// Strikes out the words that go, and underlines those that come.
pub view MarkedWording(before: Str, after: Str) {
  <diff_view.Prose
    class="wording marked"
    before={prose_diff.from_text(before)}
    after={prose_diff.from_text(after)}
    whole_text={true}
  />
}

pub fn date_range(first_day: Date, last_day: Date?) -> Text {
  last = last_day else return "From {locale.date(first_day)}"
  "{locale.date(first_day)} – {locale.date(last)}"
}
