import ../on_screen

pub view AlertList() {
  <ul role="log" aria-label="Alerts">
    for alert in on_screen.alerts key alert.title() {
      <li class="panel" class.in-danger={alert.is_alarm()}>
        <b>{alert.title()}</b>
        <small>{alert.advice(on_screen.flight.plumbing.tank.left > 0)}</small>
      </li>
    }
  </ul>
}
