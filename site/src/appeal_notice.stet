// An appeal, as its author and the moderators see it.
import locale
import ../../src/shown_appeals { ShownAppeal }

pub view AppealNotice(appeal: ShownAppeal) {
  <div class="inset appeal">
    <strong>"Appealed on {locale.date(appeal.made_on)}"</strong>
    <p class="post-body grounds">{appeal.grounds}</p>
    <small class="muted">"Only the author and moderators can read this."</small>
  </div>
}
