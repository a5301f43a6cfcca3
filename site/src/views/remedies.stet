// What the viewer can do about the delays, and what it has bought.
import icons { Icon }
import ../focus
import ../rules/airports { Airport }
import ../rules/duty { longest_limit, shortest_limit }
import ../world { Backup }
import ./slider { Slider }
import ./words

pub view Remedies() {
  swaps = world.day.rescues.count(rescue => rescue.lender is not none)

  <section class="stack">
    <h3>"Fight back"</h3>
    for kind in Backup.all { <Placer kind={kind}/> }
    <Slack label="Slack everywhere" airports={Airport.all}/>
    <Limit/>
    <label>
      <input
        type="checkbox"
        role="switch"
        checked={world.may_swap}
        on.change={world.allow_swaps(checked)}
      />
      "Dispatchers swap aircraft ({swaps} today)"
    </label>
    <Outcome/>
  </section>
}

view Placer(kind: Backup) {
  <button
    aria-pressed={focus.placing == kind}
    disabled={world.unplaced(kind) == 0}
    on.click={focus.toggle_placing(kind)}
  >
    <Icon name={if kind == :spare { icons.plane } else { icons.users }}/>
    if focus.placing == kind {
      "Now touch an airport"
    } else {
      "Place a {kind.singular} ({world.unplaced(kind)} left)"
    }
  </button>
}

pub view LocalRemedies(airport: Airport) {
  for kind in Backup.all { <Stock kind={kind} airport={airport}/> }
  <Slack label="Slack between flights here" airports={[airport]}/>
  <Outcome/>
}

view Stock(kind: Backup, airport: Airport) {
  count = world.placed_at(kind, airport)

  <div class="row">
    <span>{count.with_noun(kind.singular, kind.plural)}</span>
    <button
      class="icon small end"
      aria-label="Remove a {kind.name}"
      disabled={count == 0}
      on.click={world.remove_backup(kind, airport)}
    >
      <Icon name={icons.minus}/>
    </button>
    <button
      class="icon small"
      aria-label="Add a {kind.name}"
      disabled={world.unplaced(kind) == 0}
      on.click={world.add_backup(kind, airport)}
    >
      <Icon name={icons.plus}/>
    </button>
  </div>
}

view Slack(label: Str, airports: List<Airport>) {
  least: Size = airports.map(world.slack_at).min() else 0

  <Slider
    label={label}
    shown="{least} min"
    setting={least}
    min="0"
    max="45"
    step="5"
    on.set={world.set_slack(airports, value)}
  />
}

view Limit() {
  shown = words.length(world.duty_limit)

  <Slider
    label="Duty limit"
    shown={shown}
    aria-valuetext={shown}
    setting={world.duty_limit}
    min={shortest_limit}
    max={longest_limit}
    step="30"
    on.set={world.set_duty_limit(value)}
  />
  if world.crews_for_limit > 0 {
    <p class="staffing muted">
      "To fly the timetable within this limit takes {extra_crews(world.crews_for_limit)}."
    </p>
  }
}

fn extra_crews(count: Int) -> Text { count.with_noun("extra crew", "extra crews") }

fn slack_needs(crews: Int, crews_for_limit: Int) -> Text {
  if crews_for_limit == 0 { return extra_crews(crews) }
  "{extra_crews(crews.abs())} {if crews < 0 { "fewer" } else { "more" }} than the limit alone"
}

view Outcome() {
  saved = world.minutes_saved

  <p class="outcome muted" role="status">
    if world.has_remedies {
      "Your spares, reserves and slack " if saved >= 0 { "save " } else { "add " }
      <b>"{saved.abs().with_noun("late minute", "late minutes")}"</b>"."
      if world.minutes_postponed > 0 {
        " The slack puts departures back by {world.minutes_postponed.with_noun("minute", "minutes")} in all,"
        " and needs {slack_needs(world.crews_for_slack, world.crews_for_limit)}."
      }
    } else {
      "A spare replaces a late aircraft, and a reserve a late crew. Slack helps both, and lengthens the day."
    }
  </p>
}
