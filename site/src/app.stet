// The page: a map, a timeline, and a panel that explains whatever has been touched.
import icons { Icon }
import widgets/tooltips
import ./focus
import ./views/board { Board }
import ./views/guide { Guide }
import ./views/keys
import ./views/map { RouteMap }
import ./views/overview { Overview }
import ./views/reach { Reach }
import ./views/story { Story }
import ./views/timeline { Timeline }

view Page() {
  <main class="world dark" on.keydown={keys.press(event)}>
    <Panel/>
    <RouteMap/>
    <Timeline/>
    <tooltips.Tooltips/>
  </main>
}

view Panel() {
  var shows_guide = false

  <aside tabindex="-1">
    <header>
      <h1>"Late from Somewhere Else"</h1>
      if focus.subject == :whole_day {
        <button
          class="icon ghost small"
          aria-label="How to read the map"
          data-tip="How to read the map"
          on.click={@shows_guide = true}
        >
          <Icon name={icons.info}/>
        </button>
      } else {
        <button
          class="icon small"
          aria-label="Back to the whole day"
          on.click={focus.show(:whole_day)}
        >
          <Icon name={icons.x}/>
        </button>
      }
    </header>
    // The key makes each new subject start from the top.
    <div class="subject" key={focus.subject}>
      match focus.subject {
        :whole_day => <Overview/>
        :flight(id) => <Story id={id}/>
        :cause(cause) => <Reach cause={cause}/>
        :airport(airport) => <Board airport={airport}/>
      }
    </div>
  </aside>
  if @shows_guide { <Guide on.close={@shows_guide = false}/> }
}
