// Tells members what's about to change in the house rules.
import icons { Icon }
import locale
import time { Date }
import ../../src/changes { Change }
import ./wordings { MarkedWording }

pub view ComingChanges(coming: List<Change>, today: Date) {
  <section id="coming" class="coming-changes" aria-label="About to change">
    <h2><Icon name={icons.calendar_clock}/>"About to change"</h2>
    if coming.is_empty() {
      <p class="muted">
        "Nothing is scheduled. Any change to the rules shows here at least a week ahead."
      </p>
    }
    for change in coming key "{change.rule} {change.starts_on}" {
      <ChangeCard change={change} today={today}/>
    }
    <a href="/rules/on/{today}">"Read today's rules"</a>
  </section>
}

// On a narrow screen the changes are below the threads, so this points to them from above.
pub view ComingChangesLink(count: Int) {
  if count > 0 {
    <a class="alert warning pointer" href="#coming">
      <Icon name={icons.calendar_clock}/>
      "{count.with_noun("change", "changes")} coming to the house rules"
    </a>
  }
}

view ChangeCard(change: Change, today: Date) {
  live days_left = time.days_between(today, change.starts_on)

  <article class="card change">
    <p class="starts">
      if @days_left == 1 { "Tomorrow" } else { "In {@days_left} days" }
      " · {locale.date(change.starts_on)}"
    </p>
    <h3><a href="/rules#rule-{change.rule}">{headline(change)}</a></h3>
    match (change.before, change.after) {
      (some(before), some(after)) => {
        if before.title != after.title {
          <small class="muted">"Until then it's “{before.title}”."</small>
        }
        <MarkedWording before={before.text} after={after.text}/>
      }
      (none, some(after)) => <p class="wording">{after.text}</p>
      (before, none) => <p class="wording muted"><s>{before?.text else ""}</s></p>
    }
  </article>
}

fn headline(change: Change) -> Text {
  match (change.before, change.after) {
    (some(_), some(after)) => "Rule {change.rule} is reworded: {after.title}"
    (none, some(after)) => "Rule {change.rule} comes in: {after.title}"
    (before, none) => "Rule {change.rule} is repealed: {before?.title else ""}"
  }
}
