// An order's verdict, and a tick or a cross for each of its goals.
import icons { Icon }

pub view Checklist(is_filled: Bool, children: view()) {
  <div class="checklist" class.filled={is_filled}>
    <p role="status">
      if is_filled { "Ship it!" } else { "Not yet" }
    </p>
    <ul>children()</ul>
  </div>
}

pub view Check(is_met: Bool, children: view()) {
  <li class={if is_met { "met" } else { "unmet" }}>
    <span role="img" aria-label={if is_met { "Met:" } else { "Not met:" }}>
      <Icon name={if is_met { icons.circle_check } else { icons.circle_x }}/>
    </span>
    children()
  </li>
}
