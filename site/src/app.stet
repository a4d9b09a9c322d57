import ./painter
import ./views/mixing { Mixing }

view Page() {
  <div class="page">
    <header class="masthead"><h1>"Mixing to Match the Wall"</h1></header>
    <main><Mixing progress={painter.current}/></main>
  </div>
}
