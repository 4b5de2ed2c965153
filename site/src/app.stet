// What to Adjust For: a causal diagram that says which variables a study should adjust for.
import icons { Icon }
import ./board/board { Board }

view Page() {
  <div class="app">
    <header>
      <h1><Icon name={icons.waypoints}/>"What to Adjust For"</h1>
    </header>
    <main><Board/></main>
  </div>
}
