// The gateways in service. src/horizons.stet has their rows.
part of state

pub fn State.horizon(self, now: Moment) -> Horizon {
  claim every time: Moment {
    result.has_passed(time)
      == (time < now
        and (any (_, gateway) in @gateways.entries() { has_reported_past(gateway, time) })
        and every (_, gateway) in @gateways.entries() { not may_owe(gateway, time) })
  }

  Horizon.of(@gateways.all().values(), now)
}

// ## Rules

fn new_gateways_are_unreported(before: State, after: State) -> Bool {
  after.gateways.all_changes(before.gateways, (_, earlier, later) => {
    earlier is not none or later?.reported_to is none
  })
}

fn starts_are_fixed(before: State, after: State) -> Bool {
  after.gateways.all_changes(before.gateways, (_, earlier, later) => {
    earlier is none or later is none or earlier?.starts_at == later?.starts_at
  })
}

fn early_starts_only_get_earlier(before: State, after: State) -> Bool {
  after.gateways.all_changes(before.gateways, (_, earlier, later) => {
    match (earlier?.started_early_at, later) {
      (some(began), some(gateway)) => gateway.started_early_at is some(time) and time <= began
      _ => true
    }
  })
}

fn progress_never_goes_back(before: State, after: State) -> Bool {
  after.gateways.all_changes(before.gateways, (_, earlier, later) => {
    match (earlier?.reported_to, later) {
      (some(reached), some(gateway)) => gateway.reported_to is some(time) and time >= reached
      _ => true
    }
  })
}

fn progress_is_not_ahead(before: State, after: State, now: Moment) -> Bool {
  after.gateways.all_new_values(
    before.gateways,
    gateway => gateway.reported_to,
    reached => not (reached is some(time) and time > now),
  )
}
