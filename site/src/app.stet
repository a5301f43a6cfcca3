// The page: a map, a timeline, and a panel that explains whatever has been touched on it.
import icons { Icon }
import widgets/tooltips
import ./focus
import ./views/board { Board }
import ./views/map { RouteMap }
import ./views/overview { Overview }
import ./views/reach { Reach }
import ./views/story { Story }
import ./views/timeline { Timeline }

view Page() {
  <main class="world dark">
    <RouteMap/>
    <Timeline/>
    <aside>
      <header>
        <h1>"Late from Somewhere Else"</h1>
        if focus.subject != :whole_day {
          <button
            class="icon ghost small"
            aria-label="Back to the whole day"
            on.click={focus.show(:whole_day)}
          >
            <Icon name={icons.x}/>
          </button>
        }
      </header>
      match focus.subject {
        :whole_day => <Overview/>
        :flight(id) => <Story id={id}/>
        :cause(cause) => <Reach cause={cause}/>
        :airport(airport) => <Board airport={airport}/>
      }
    </aside>
    <tooltips.Tooltips/>
  </main>
}
