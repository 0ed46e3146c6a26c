// How near the tests come to each limit.
import icons { Icon }
import ../rules/coverage { Reach }

pub view Reaches(reaches: List<Reach>) {
  <ul class="reaches">
    for index, reach in reaches key index {
      <li class.unreached={not reach.is_reached()}>
        <span class="limit">
          <Icon name={if reach.is_reached() { icons.circle_check } else { icons.triangle_alert }}/>
          {reach.limit}
        </span>
        <span class="track" aria-hidden="true">
          <span class="fill" style.width="{reach.percent() else 0}%"></span>
        </span>
        <small>{reach.describe()}</small>
      </li>
    }
  </ul>
}
