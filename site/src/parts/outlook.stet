import icons { Icon }
import ../rules/forecast { Outlook }
import ../rules/lengths { show }
import ../words

pub view OutlookBadge(outlook: Outlook) {
  match outlook {
    :dry => <span class="badge danger outlook">
      <Icon name={icons.circle_alert}/>"Out of hours"
    </span>
    :running_dry(event) => <span class="badge danger outlook">
      <Icon name={icons.trending_down}/>"Runs dry {words.day(event.day)}"
    </span>
    :going_unused(event) => <span class="badge warning outlook">
      <Icon name={icons.hourglass}/>"{show(event.minutes)} unused by {words.day(event.day)}"
    </span>
    :not_begun(start) => <span class="badge outlook">"Begins {words.day(start)}"</span>
    :on_track => <span class="badge success outlook"><Icon name={icons.check}/>"On track"</span>
  }
}
