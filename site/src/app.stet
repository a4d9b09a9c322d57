import ./drill/wall { Wall }
import ./views/picture { Picture }

view Page() {
  <main class="page">
    <h1>"Mixing to Match the Wall"</h1>
    <Picture wall={Wall {}}/>
  </main>
}
