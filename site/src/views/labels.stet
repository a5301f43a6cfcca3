// Draws the words that lie over the map. label_layout.stet says where they go.
import shading { Vec2 }
import ../focus
import ../rules/airports { Airport }
import ../scene/lens { Lens }
import ../world { Backup }
import ./label_layout {
  Patch, badge_patch, city_place, city_text, notice_places, step_places, storm_places, storm_text,
}
import ./news
import ./words { tint }

pub view Labels(lens: Lens) {
  live storm_labels = storm_places(world.sky, lens, badges: badge_patches(lens))

  <div class="labels">
    for airport in Airport.all {
      <Label at={city_place(airport, lens)} class="city" class.hub={airport.is_hub}>
        {city_text(airport, lens)}
        <span class="backups">
          for (kind, text) in badges_at(airport) key kind {
            <span class="{kind.name}s">{text}</span>
          }
        </span>
      </Label>
    }
    // touch.stet finds these by their classes.
    for i, storm in world.sky {
      <Label
        at={@storm_labels[i]}
        class="storm {tint(:storm(storm.name))}"
        class.raging={storm.is_raging(world.minute)}
        class.faded={not focus.lit.is_empty() and not focus.lit_causes.has(:storm(storm.name))}
      >
        {storm_text(storm, lens)}
      </Label>
    }
    if focus.lit.is_empty() { <Notices lens={lens}/> }
    if focus.subject is :flight(_) {
      for step, at in step_places(focus.lit, world.day, lens) key step {
        <Label at={at} class="step">"{step + 1}"</Label>
      }
    }
  </div>
}

fn badges_at(airport: Airport) -> List<(Backup, Text)> {
  Backup.all.filter_map(kind => {
    count = world.placed_at(kind, airport)
    if count > 0 { (kind, "+{count.with_noun(kind.name, "{kind.name}s")}") } else { none }
  })
}

fn badge_patches(lens: Lens) -> List<Patch> {
  var found = List<Patch>()
  for airport in Airport.all {
    for row, (_, text) in badges_at(airport) { found.push(badge_patch(airport, row, text, lens)) }
  }

  found
}

view Notices(lens: Lens) {
  live all = news.notices(world.day)
  shown = news.recent(@all, world.minute)
  places = notice_places(shown, world.day, world.minute, lens)

  for i, notice in shown key (notice.flight, notice.at, notice.news) {
    <Label at={places[i]} class="notice {notice.news.name}">{notice.text}</Label>
  }
}

view Label(at: Vec2, children: view(), ...span) {
  <span style.left="{F64(at.x)}px" style.top="{F64(at.y)}px" ...>children()</span>
}
