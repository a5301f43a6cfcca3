import ./views/map { RouteMap }

view Page() {
  <main class="world dark">
    <RouteMap/>
  </main>
}
